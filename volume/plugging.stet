// Takes a missing drive back into a volume that's in service.
part of drives

// The opposite of `unplug`. Makes a missing drive present again, and returns its number. Its files
// are checked as at a mount, and nothing is moved or repaired. A volume that was mounted without
// some drives stops warning once they're all back, unless a replacement or retirement is unsettled.
pub fn Volume.plug_in(edit self, take image: List<u8>) -> Int fails Error {
  // The drive wasn't present, and now has the bytes that were given. No other drive's bytes change.
  claim if succeeds {
    (old @drives).get(result) is not some(some(_))
      and @drives.get(result) is some(some(drive))
      and drive.image == old image
  }

  claim if succeeds { @keeps_images_of(old self) }

  // It stops warning only if every drive is there and none is unsettled.
  claim if @knows_every_group and not old @knows_every_group {
    every number, slot in @drives {
      if slot is some(drive) {
        not drive.label.is_unsettled
      } else {
        @versions.get(number)?.is_retired == true
      }
    }
  }

  (drive, versions) = drives.open(image) catch _ { fail :unreadable }
  @check_can_rejoin(drive.label, versions)
  groups = drive.groups()
  admissions = groups.map(((path, copies)) => @admission(path, copies, [drive]))

  number = drive.label.number
  @learn_versions(versions)
  displaced = Set.of(admissions.flat_map(admission => copy admission.displaced))
  for id in displaced { @unindex(id) }
  if not displaced.is_empty() { @knows_every_group = false }

  @drives[number] = drive
  @note_missed_losses(number, versions)
  @take_attendance()
  for admission in admissions { @admit(admission, [number]) }

  if not @knows_every_group and @is_complete() {
    // If each drive has itself come back, a group that none has was renamed or removed elsewhere.
    if not @owes_account { @forget_absent_groups() }
    @knows_every_group = true
  }

  number
}

spec fn Volume.keeps_images_of(self, before: Volume) -> Bool {
  every number, slot in before.drives {
    if slot is some(was) {
      @drives.get(number) is some(some(drive)) and drive.image == was.image
    }
  }
}

fn Volume.check_can_rejoin(self, label: Label, versions: [Version]) fails Error {
  if origin_of(label.volume, versions) != origin_of(@id, @versions) { fail :mixed_volumes }
  if @drives.get(label.number) is some(some(_)) { fail :drive_present }
  if @is_out_of_date(label.number, versions) { fail :out_of_date }

  // A mount would set that drive aside. Here its bytes would have nowhere to go.
  for other in @present_drives() {
    if versions.size > @versions.size or versions[other] > @versions[other] { fail :outdates_drive }
  }
}

// Takes in what a returning drive has seen elsewhere. It may know of drives that were added there.
fn Volume.learn_versions(edit self, versions: [Version]) {
  before = copy @versions
  for number, version in versions {
    if number == @versions.size {
      @drives.push(none)
      @versions.push(Version {})
    }

    // A whole volume may have put a new group on any drive, and told only one other.
    if @has_missed(number, version) { @knows_every_group = false }
    if @versions[number].is_given_up_by(version) { @owes_account = true }
    if version > @versions[number] { @versions[number] = version }
  }

  for number in @present_drives() { @note_missed_losses(number, before) }
}

// Whether a version shows that, elsewhere, a drive was given up or changed with every drive
// present.
fn Volume.has_missed(self, number: Int, version: Version) -> Bool {
  if @versions[number].is_far_behind(version) { return true }

  // If this volume has since given the drive up, its version outranks such a change and hides it.
  last = @versions_when_whole.get(number) else return false
  last.is_far_behind(version) and not last.is_given_up_by(version)
}
