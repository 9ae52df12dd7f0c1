// Makes a volume from the images of its drives, and gives the images back.
part of drives

// An image that wasn't used, by its position in the list that was mounted. One is out of date if it
// missed a change that another drive knows it had, or has been replaced or retired.
pub data SetAside { position: Int, reason: SetAsideReason }
pub type SetAsideReason = unreadable | out_of_date

// Mounts any of a volume's drives, in any order. An image that can't be trusted counts as a missing
// drive, and is listed in `set_aside`. Every file's checksum is tested here, and a damaged copy of
// a group counts as missing too.
pub fn Volume.mount(take images: List<List<u8>>) -> Volume fails Error {
  claim if succeeds and not result.losses.may_omit { result.is_whole_and_settled() }

  var opened = List<Opened>(), set_aside = List<SetAside>()
  for position, image in take images {
    (drive, versions) = drives.open(image) catch _ {
      set_aside.push(SetAside { position, reason: :unreadable })
      continue
    }

    opened.push(Opened { position, drive, versions })
  }

  versions = latest_versions(opened)
  id = opened[0].drive.label.volume
  var volume = Volume { id, drives: List.filled_by(versions.size, _ => none), versions, set_aside }
  for image in take opened { volume.mount_image(image) }
  if volume.present_drives().is_empty() { fail :no_drives }

  volume.take_attendance()
  volume.set_aside.sort_by(image => image.position)
  volume.warn_unless_complete()
  volume.admit_groups()
  volume
}

// Returns the images of the drives that are present, in order.
pub fn Volume.unmount(take self) -> List<List<u8>> {
  var images = List<List<u8>>()
  for slot in take @drives {
    if take slot is some(drive) { images.push(drive.into_image()) }
  }

  images
}

// Returns a drive's bytes as they are now, which are all that's needed to mount it.
pub fn Volume.image(self, number: Int) -> [u8] fails Error {
  @check_present(number)
  @drive(number).image
}

// Simulates the failure of a drive, and returns its image. The volume carries on without it.
pub fn Volume.unplug(edit self, number: Int) -> ignorable List<u8> fails Error {
  @check_present(number)
  @take_out(number).into_image()
}

// Returns a present drive, whose copies no longer count.
fn Volume.take_out(edit self, number: Int) -> Drive {
  @note_departure()
  for id in @group_ids() {
    edit group = @group(id)
    group.holders.retain(holder => holder != number)
    group.damaged.retain(holder => holder != number)
  }

  drive = @drives[number].take() else panic("the drive was present")
  @take_attendance()
  drive
}

type Opened { position: Int, drive: Drive, versions: List<Version> }

// The volume's id, and the number of drives that it was formatted with.
fn origin_of(id: u64, versions: [Version]) -> (u64, Int) {
  (id, versions.size - format.added_count(versions))
}

fn Opened.origin(self) -> (u64, Int) { origin_of(@drive.label.volume, @versions) }

// The furthest that any of the images knows each drive to have got.
fn latest_versions(opened: [Opened]) -> List<Version> fails Error {
  first = opened.first() else fail :no_drives
  var latest = copy first.versions
  for image in opened {
    if image.origin() != first.origin() { fail :mixed_volumes }
    if image.versions.size > latest.size { latest = image.versions }
  }

  for image in opened {
    for number, version in image.versions {
      // An image that missed an addition is old whatever it has done since, so its own version
      // mustn't outdate the real drive. What it knows of the others still counts.
      if image.versions.size < latest.size and number == image.drive.label.number { continue }
      if version > latest[number] { latest[number] = version }
    }
  }

  latest
}

fn Volume.mount_image(edit self, take image: Opened) fails Error {
  number = image.drive.label.number
  if @is_out_of_date(number, image.versions) {
    @set_aside.push(SetAside { position: image.position, reason: :out_of_date })
    return
  }

  if @drives[number] is not none { fail :duplicate_drive }
  @drives[number] = take image.drive
  @unsettle_if_uninformed(number, knew: image.versions)
}

// Whether a drive whose header has these versions is behind what the volume knows of it. Versions
// only count changes, so one that lacks a change can catch up by making others.
fn Volume.is_out_of_date(self, number: Int, versions: [Version]) -> Bool {
  versions.size < @versions.size
    or (@versions.get(number) is some(known) and versions[number] < known)
}

// Fills a new volume's index. A group's copies are checked together, so that each is read only
// once.
fn Volume.admit_groups(edit self) fails Error {
  claim identical(@drives, old @drives) and @versions == old @versions
  claim @losses.may_omit == old @losses.may_omit

  var carriers = Map<(Text, u32), List<Int>>()
  for number in @present_drives() {
    for group in take @drive(number).groups() { carriers.get_or_insert(group, []).push(number) }
  }

  for (path, copies), numbers in carriers {
    admission = @admission(path, copies, numbers.map(number => @drive(number)))
    @admit(admission, numbers)
  }
}
