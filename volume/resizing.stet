// Adds drives to a volume that's in service.
part of drives

// Adds a blank drive, and returns its number, which no drive has had before. Nothing moves to it.
// Each header grows, into the eighth that's kept back if its drive is full.
pub fn Volume.add_drive(edit self, capacity: Size) -> Int fails Error {
  @check_every_drive()
  number = @drives.size
  count = u32(number + 1)
  check_capacity(capacity, count)
  others = @present_drives()
  if not others.all(other => @drive(other).can_list(count)) { fail :no_room }

  for other in others { @drive(other).grow_header(count) }
  @drives.push(Drive(Label { volume: @id, number: u32(number), capacity }, count))
  @versions.push(Version { is_added: true })
  @choose_witnesses()
  @commit(@present_drives())
  number
}
