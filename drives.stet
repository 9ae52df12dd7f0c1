// A file system over several simulated drives, in which each surviving drive stays useful.
//
// Files live in groups, which are declared folders. A drive holds a group whole, along with the
// directories above it, so it needs no other drive to open the group by its full path.
//
// A path starts with a slash, as in "/north/black-start/steps.txt". Drives are numbered from 0. A
// call that fails has changed nothing.

pub module

part volume/admitting
part volume/balancing
part volume/changing
part volume/copies
part volume/evacuating
part volume/indexing
part volume/losses
part volume/mounting
part volume/plugging
part volume/reading
part volume/removing
part volume/renaming
part volume/repairing
part volume/reporting
part volume/resizing

import ./src/comparison { Accepted }
import ./src/drive as drives { Drive }
import ./src/format { Company, Item, Label, Version }
import ./src/path as paths
import ./src/placement { Offer }
import ./src/tree { Id, Tree }

pub table Error   | message: Str {
  bad_path        | "a path starts with a slash, and has no name that's empty, . or .."
  not_found       | "there's nothing at that path"
  unavailable     | "that path is on a drive that's missing or damaged, or may be"
  already_exists  | "there's already something at that path"
  is_a_folder     | "that path is a folder, and not a file"
  not_a_folder    | "that path goes through a file"
  not_empty       | "that folder isn't empty"
  into_itself     | "a folder can't be moved into itself"
  outside_group   | "that path isn't inside a group"
  not_a_group     | "that path isn't a group"
  inside_group    | "a group can't be inside another group"
  bad_copies      | "a group needs at least one copy, and can have only one on each drive"
  no_room         | "too few drives have room"
  drive_missing   | "that needs a drive that's missing"
  needs_repair    | "a copy of that group is damaged, and has to be repaired first"
  drive_present   | "a drive has to be unplugged before it's replaced or plugged in"
  no_such_drive   | "the volume has no drive of that number"
  no_drives       | "a volume needs at least one usable drive"
  mixed_volumes   | "the drives are from different volumes"
  duplicate_drive | "two of the images are the same drive"
  diverged        | "the drives disagree, since copies of them were changed separately"
  drive_too_small | "a drive is too small for its own header"
  unreadable      | "the image isn't a drive's, or its header or its log is damaged"
  out_of_date     | "the image lacks a change to its drive, or that drive was replaced or retired"
  outdates_drive  | "the image shows that a drive that's present is out of date"
}

Error is Shown {
  fn text(self) -> Text { @message }
}

// It can't be copied, since two copies that were each changed would disagree about the same drives.
pub unique type Volume {
  pub readonly id: u64,

  // A drive that's missing or retired is none.
  drives: List<Drive?>,

  // How far each drive has got. A drive saves this list whenever it changes.
  versions: List<Version>,

  // The first two drives that are present, so that a change needn't search for one to tell.
  witnesses: List<Int> = [],

  // Whether every drive in service is present, so that a change needn't look at them all.
  company: Company = :together,

  // The groups, and the directories above them, which have no value. It's kept only in memory.
  index: Tree<Group?> = Tree.new(none),

  // Whether the index may lack some groups, and whether an account is owed.
  losses: Losses = Losses {},

  // The images that `mount` was given and couldn't use.
  pub readonly set_aside: List<SetAside> = [],
}
  // A call that fails has changed nothing, on any drive or in memory.
  claim every pub method {
    if fails { identical(self, old self) }
  }
  // Only a repair, or a drive's return, stops a volume from warning that it may omit losses.
  claim every pub method except [plug_in, repair, replace, retire] {
    @losses.may_omit == old @losses.may_omit
  }

// Makes an empty volume, with a drive for each capacity, in bytes. Give each volume its own `id`,
// so that its drives can't be mistaken for another's.
pub fn Volume.format(id: u64, capacities: [Size]) -> Volume fails Error {
  if capacities.is_empty() { fail :no_drives }
  count = u32(capacities.size)
  for capacity in capacities { check_capacity(capacity, count) }

  var volume = Volume {
    id,
    drives: List.filled_by(count, number => {
      Drive(Label { volume: id, number: u32(number), capacity: capacities[number] }, count)
    }),
    versions: List.filled(count, Version {}),
  }

  volume.take_attendance()
  volume.commit(volume.present_drives())
  volume
}

// How many drives are in service, whether they're present or missing.
pub fn Volume.drive_count(self) -> Size { @versions.count(version => not version.is_retired) }

// The numbers of the drives that are plugged in.
pub fn Volume.present_drives(self) -> List<Int> {
  claim every number, slot in @drives { slot is none or result.has(number) }

  List.filled_by(@drives.size, number => number).filter(number => @drives[number] is not none)
}

// The numbers of the drives that are unplugged, or weren't mounted.
pub fn Volume.missing_drives(self) -> List<Int> {
  List.filled_by(@drives.size, number => number).filter(number => @is_missing(number))
}

fn Volume.is_missing(self, number: Int) -> Bool {
  @drives[number] is none and not @versions[number].is_retired
}

fn Volume.has_every_drive(self) -> Bool {
  every number in 0..@drives.size { not @is_missing(number) }
}

fn Volume.check_in_service(self, number: Int) fails Error {
  if not 0 <= number < @drives.size or @versions[number].is_retired { fail :no_such_drive }
}

fn Volume.check_present(self, number: Int) fails Error {
  @check_in_service(number)
  if @drives[number] is none { fail :drive_missing }
}

fn check_capacity(capacity: Size, drive_count: u32) fails Error {
  if drives.usable_size(capacity) < format.header_size(drive_count) { fail :drive_too_small }
}

fn parse(path: Str) -> Str fails Error { paths.parse(path) else fail :bad_path }

fn Volume.drive(self, number: Int) -> edit Drive {
  edit drive = @drives[number] else panic("a missing drive was used")
  drive
}

// The present drives that have a path, which may be a directory above the groups.
fn Volume.drives_with(self, path: Str) -> List<Int> {
  @present_drives().filter(number => @drive(number).follow(path).1.is_empty())
}

// A drive to read a group from.
fn Volume.source(self, id: Id) -> read Drive fails Error {
  @drive(@group(id).holders.first() else fail :unavailable)
}

// Ends a change, on all the drives that it touched.
fn Volume.commit(edit self, touched: [Int]) {
  for number in touched { @versions[number] = @versions[number].after_change(@company) }
  for number in touched { @save_header(number) }

  // Some other drive has to know of the change, or an image that lacks it would pass for current.
  // Drives that change together tell each other. Telling them all would make every write slow.
  if touched is [number] and @witnesses.first_where(other => other != number) is some(witness) {
    @drive(witness).witness(number, @versions[number])
  }
}

// Writes every drive's version to one drive. That by itself doesn't outdate its earlier images.
fn Volume.save_header(edit self, number: Int) {
  edit drive = @drives[number] else panic("a missing drive was changed")

  // allow(slow-guard): only a full drive looks through the versions, which it's about to write.
  drive.commit(@versions)
}

// It has to be called whenever a drive comes, goes or is retired.
fn Volume.take_attendance(edit self) {
  @witnesses = @present_drives().first_items(2)
  @company = if @has_every_drive() {
    :together
  } else if @witnesses.size > 1 {
    :apart
  } else {
    :alone
  }
}
