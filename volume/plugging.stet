// Takes a missing drive back into a volume that's in service.
part of drives

// The opposite of `unplug`. Makes a missing drive present again, and returns its number. Its files
// are checked as at a mount, and nothing is moved or repaired. A volume that was mounted without
// some drives stops warning once they're all back, unless a replacement or retirement is unsettled.
pub fn Volume.plug_in(edit self, take image: List<u8>) -> Int fails Error {
  // The drive wasn't present, and now has the bytes that were given. No other drive's bytes change.
  claim if succeeds {
    (old @drives).get(result) is not some(some(_))
      and @drives.get(result) is some(some(drive))
      and drive.image == old image
  }

  claim if succeeds { @keeps_images_of(old self) }

  // It stops warning only if every drive is there and none is unsettled.
  claim if @knows_every_group and not old @knows_every_group {
    every number, slot in @drives {
      if slot is some(drive) {
        not drive.label.is_unsettled
      } else {
        @versions.get(number)?.is_retired == true
      }
    }
  }

  (drive, versions) = drives.open(image) catch _ { fail :unreadable }
  @check_can_rejoin(drive.label, versions)
  survey = @survey(drive)

  number = drive.label.number
  @learn_versions(versions)
  for id in survey.displaced { @unindex(id) }
  if not survey.displaced.is_empty() { @knows_every_group = false }

  @drives[number] = drive
  @note_missed_losses(number, versions)
  @take_attendance()
  @index_drive(number, survey.found)

  if not @knows_every_group and @is_complete() {
    // If each drive has itself come back, a group that none has was renamed or removed elsewhere.
    if not @owes_account { @forget_absent_groups() }
    @knows_every_group = true
  }

  number
}

spec fn Volume.keeps_images_of(self, before: Volume) -> Bool {
  every number, slot in before.drives {
    if slot is some(was) {
      @drives.get(number) is some(some(drive)) and drive.image == was.image
    }
  }
}

fn Volume.check_can_rejoin(self, label: Label, versions: [Version]) fails Error {
  if origin_of(label.volume, versions) != origin_of(@id, @versions) { fail :mixed_volumes }
  if @drives.get(label.number) is some(some(_)) { fail :drive_present }
  if @is_out_of_date(label.number, versions) { fail :out_of_date }

  // A mount would set that drive aside. Here its bytes would have nowhere to go.
  for other in @present_drives() {
    if versions.size > @versions.size or versions[other] > @versions[other] { fail :outdates_drive }
  }
}

// A drive's copy of a group. `known` is the group in the index, unless it's new there.
type FoundCopy { path: Text, copies: u32, known: Id?, is_intact: Bool }

// `displaced` are the groups that no present drive has, and that are above or inside a found one.
type Survey { found: List<FoundCopy> = [], displaced: Set<Id> = Set() }

// Checks the groups of a drive that isn't in the index yet, as a mount would, and changes nothing.
fn Volume.survey(self, drive: Drive) -> Survey fails Error {
  var survey = Survey {}
  for (path, copies) in take drive.groups() {
    known: Id? = match @place_of(path) {
      :nowhere => none
      :group(id) => {
        if @group(id).carriers().size == copies { fail :diverged }
        id
      }
      :ancestor(top) | :in_group(top) => {
        for id in @group_ids(top) {
          if not @group(id).is_absent() { fail :diverged }
          survey.displaced.add(id)
        }

        none
      }
    }

    is_intact = if known is some(id) { @check_copy(id, drive, path) } else { drive.is_intact(path) }
    survey.found.push(FoundCopy { path, copies, known, is_intact })
  }

  survey
}

// Fails if a drive's copy of a group differs from the volume's. Returns whether it's intact.
fn Volume.check_copy(self, id: Id, drive: Drive, path: Str) -> Bool fails Error {
  carriers = @group(id).carriers()
  first = @drive(carriers.first() else return drive.is_intact(path))
  is_first_intact = not @group(id).holders.is_empty()
  are_intact = drives.check_copies([first, drive], path, is_first_intact) else fail :diverged

  // The first copy speaks for the others, except for the files that are damaged in it.
  if not is_first_intact and carriers.size > 1 {
    for file in first.damaged_files(path) {
      other = carriers[1..].first_where(number => @drive(number).is_intact(file)) else continue
      if drive.is_intact(file) and drive.read(file) != @drive(other).read(file) { fail :diverged }
    }
  }

  are_intact[1]
}

fn Volume.index_drive(edit self, number: Int, copies: [FoundCopy]) {
  claim identical(@drives, old @drives) and @knows_every_group == old @knows_every_group

  for found in copies {
    // A group that's only remembered may have been changed in any way elsewhere.
    id = if found.known is some(known) and not @group(known).is_absent() {
      known
    } else {
      @index_group(found.path, found.copies, @drive(number).size_below(found.path), holders: [])
    }

    // allow(slow-guard): it looks only at the group's few copies.
    @group(id).add_mounted_copy(number, found.is_intact)
  }
}

// Takes in what a returning drive has seen elsewhere. It may know of drives that were added there.
fn Volume.learn_versions(edit self, versions: [Version]) {
  before = copy @versions
  for number, version in versions {
    if number == @versions.size {
      @drives.push(none)
      @versions.push(Version {})
    }

    // A whole volume may have put a new group on any drive, and told only one other.
    if @has_missed(number, version) { @knows_every_group = false }
    if @versions[number].is_given_up_by(version) { @owes_account = true }
    if version > @versions[number] { @versions[number] = version }
  }

  for number in @present_drives() { @note_missed_losses(number, before) }
}

// Whether a version shows that, elsewhere, a drive was given up or changed with every drive
// present.
fn Volume.has_missed(self, number: Int, version: Version) -> Bool {
  if @versions[number].is_far_behind(version) { return true }

  // If this volume has since given the drive up, its version outranks such a change and hides it.
  last = @versions_when_whole.get(number) else return false
  last.is_far_behind(version) and not last.is_given_up_by(version)
}
