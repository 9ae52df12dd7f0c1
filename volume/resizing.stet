// Adds drives to a volume that's in service, and retires them.
part of drives

// Adds a blank drive, and returns its number, which no drive has had before. Nothing moves to it.
// Each header grows, into the eighth that's kept back if its drive is full.
pub fn Volume.add_drive(edit self, capacity: Size) -> Int fails Error {
  @check_every_drive()
  number = @drives.size
  count = u32(number + 1)
  check_capacity(capacity, count)
  others = @present_drives()
  if not others.all(other => @drive(other).can_list(count)) { fail :no_room }

  for other in others { @drive(other).grow_header(count) }
  @drives.push(Drive(Label { volume: @id, number: u32(number), capacity }, count))
  @versions.push(Version { is_added: true })
  @choose_witnesses()
  @commit(@present_drives())
  number
}

// Takes a missing drive out of the volume for good, as by a replacement with no new drive. Once no
// drive is missing, it repairs the volume and says how that went. Until then it returns none.
pub fn Volume.retire(edit self, number: Int) -> Repair? fails Error {
  claim if succeeds and result is none { @knows_every_group == old @knows_every_group }
  claim if succeeds and result is some(repair) { repair.may_omit_losses or old @knows_every_group }

  @check_in_service(number)
  if @present_drives().all(other => other == number) { fail :no_drives }
  if @drives[number] is not none { fail :drive_present }

  @record_retirement(number, is_unsettled: true)
  if @has_every_drive() { @repair() } else { none }
}

// There's no new drive to carry the mark that a repair is owed, so those that stay are marked.
fn Volume.record_retirement(edit self, number: Int, is_unsettled: Bool) {
  @versions[number] = @versions[number].retired()
  others = @present_drives()
  if is_unsettled {
    for other in others { @drive(other).set_unsettled(true) }
  }

  @commit(others)
}
