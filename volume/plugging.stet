// Takes a missing drive back into a volume that's in service.
part of drives

// The opposite of `unplug`. Makes a missing drive present again, and returns its number. Its files
// are checked as at a mount, and nothing is moved or repaired. A volume that was mounted without
// some drives stops warning once they're all back, unless a replacement or retirement is unsettled.
pub fn Volume.plug_in(edit self, take image: List<u8>) -> Int fails Error {
  // The drive wasn't present, and now has the bytes that were given. No other drive's bytes change.
  claim if succeeds {
    (old @drives).get(result) is not some(some(_))
      and @drives.get(result) is some(some(drive))
      and drive.image == old image
  }

  claim if succeeds { @keeps_images_of(old self) }

  claim if old @losses.may_omit and not @losses.may_omit { @is_whole_and_settled() }

  (drive, versions) = drives.open(image) catch _ { fail :unreadable }
  @check_can_rejoin(drive.label, versions)
  groups = drive.groups()
  admissions = groups.map(((path, copies)) => @admission(path, copies, [drive]))

  number = drive.label.number
  knew = copy @versions
  @learn_versions(versions)
  @note_news(knew, heard: versions)
  @displace(Set.of(admissions.flat_map(admission => copy admission.displaced)))

  @drives[number] = drive
  @unsettle_if_uninformed(number, knew: versions)
  @take_attendance()
  for admission in admissions { @admit(admission, [number]) }
  @stop_warning_if_complete()
  number
}

spec fn Volume.keeps_images_of(self, before: Volume) -> Bool {
  every number, slot in before.drives {
    if slot is some(was) {
      @drives.get(number) is some(some(drive)) and drive.image == was.image
    }
  }
}

fn Volume.check_can_rejoin(self, label: Label, versions: [Version]) fails Error {
  if origin_of(label.volume, versions) != origin_of(@id, @versions) { fail :mixed_volumes }
  if @drives.get(label.number) is some(some(_)) { fail :drive_present }
  if @is_out_of_date(label.number, versions) { fail :out_of_date }

  // A mount would set that drive aside. Here its bytes would have nowhere to go.
  for other in @present_drives() {
    if versions.size > @versions.size or versions[other] > @versions[other] { fail :outdates_drive }
  }
}

// Takes in how far a returning drive knows the others to have got, even those added elsewhere.
fn Volume.learn_versions(edit self, versions: [Version]) {
  for number, version in versions {
    if number == @versions.size {
      @drives.push(none)
      @versions.push(Version {})
    }

    if version > @versions[number] { @versions[number] = version }
  }
}
