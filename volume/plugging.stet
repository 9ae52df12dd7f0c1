// Takes a missing drive back into a volume that's in service.
part of drives

// The opposite of `unplug`. Makes a missing drive present again, and returns its number. Its files
// are checked as at a mount, and nothing is moved or repaired. A volume that was mounted without
// some drives stops warning once they're all back, unless a replacement or retirement is unsettled.
pub fn Volume.plug_in(edit self, take image: List<u8>) -> Int fails Error {
  (drive, versions) = drives.open(image) catch _ { fail :unreadable }
  @check_can_rejoin(drive.label, versions)
  survey = @survey(drive)

  number = drive.label.number
  for other, version in versions {
    if version > @versions[other] { @versions[other] = version }
  }

  @drives[number] = drive
  @note_missed_losses(number, versions)
  @take_attendance()
  @index_drive(number, survey)
  if @is_complete() { @knows_every_group = true }
  number
}

fn Volume.check_can_rejoin(self, label: Label, versions: [Version]) fails Error {
  if origin_of(label.volume, versions) != origin_of(@id, @versions) { fail :mixed_volumes }
  if @drives.get(label.number) is some(some(_)) { fail :drive_present }
  if versions.size > @versions.size { fail :outdates_drive }
  if @is_out_of_date(label.number, versions) { fail :out_of_date }

  // A mount would set that drive aside. Here its bytes would have nowhere to go.
  if @present_drives().any(other => versions[other] > @versions[other]) { fail :outdates_drive }
}
