// Adds drives to a volume that's in service, and retires them.
part of drives

// Adds a blank drive, and returns its number, which no drive has had before. Nothing moves to it.
// Each header grows, into the eighth that's kept back if its drive is full.
pub fn Volume.add_drive(edit self, capacity: Size) -> Int fails Error {
  claim if succeeds { (old self).has_every_drive() and result == old @drives.size }

  @check_every_drive()
  number = @drives.size
  count = u32(number + 1)
  check_capacity(capacity, count)
  others = @present_drives()
  if not others.all(other => @drive(other).can_list(count)) { fail :no_room }

  for other in others { @drive(other).grow_header(count) }
  @drives.push(Drive(Label { volume: @id, number: u32(number), capacity }, count))
  @versions.push(Version { is_added: true })
  @take_attendance()
  @commit(@present_drives())
  number
}

// Takes a drive out of the volume for good. If it's present, its copies move to the other drives,
// and there's no account to return. If it's missing, this is a replacement with no new drive: once
// no drive is missing, it repairs the volume and says how that went, and until then it returns
// none.
pub fn Volume.retire(edit self, number: Int) -> Repair? fails Error {
  claim if succeeds and result is none { @losses.may_omit == old @losses.may_omit }
  claim if succeeds and result is some(repair) {
    repair.may_omit_losses or not old @losses.may_omit
  }

  // A present drive goes only if none is missing, and without a repair.
  claim if succeeds and (old @drives).get(number) is some(some(_)) {
    (old self).has_every_drive() and result is none
  }

  @check_in_service(number)
  if @present_drives().all(other => other == number) { fail :no_drives }
  if @drives[number] is not none {
    @check_every_drive()
    @evacuate(number)
    retired = @take_out(number)
    @inherit_mark(retired)
    @record_retirement(number)
    return none
  }

  @owe_account(heirs: @present_drives())
  @record_retirement(number)
  if @has_every_drive() { @repair() } else { none }
}

fn Volume.record_retirement(edit self, number: Int) {
  @versions[number] = @versions[number].retired()
  @take_attendance()
  @commit(@present_drives())
}
