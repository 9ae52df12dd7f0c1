// Files and groups are written, read, listed and removed.
import drives { Entry, Error, Volume }
import ./support/helpers { control_room, mounted, names_in, new_volume, text_at }

test "a file reads back as it was last written" {
  var volume = control_room()
  expect text_at(volume, "/north/black-start/maps/yard") == "a map"
  volume.write("/north/black-start/maps/yard", "")
  expect text_at(volume, "/north/black-start/maps/yard") == ""
}

test "groups are spread over the drives, and copies are kept apart" {
  volume = control_room()
  expect volume.holders("/north/black-start") == [0, 1]
  expect volume.holders("/north/plant/pumps/steps") == [2]
  expect volume.holders("/south/fans") == [3]
  expect volume.holders("/north") fails :outside_group
  expect volume.holders("/west") fails :not_found
}

test "a listing joins the directories of all the drives" {
  var volume = control_room()
  volume.make_folder("/north/black-start/drafts/old")
  expect names_in(volume, "/") == ["north", "south"]
  expect volume.list("/north")
    == [Entry { name: "black-start", kind: :group }, Entry { name: "plant", kind: :folder }]
  expect volume.list("/north/black-start").map(entry => entry.kind) == [:folder, :folder, :file(16)]
  expect names_in(volume, "/north/black-start/drafts/old") == []
}

test "reading says what's wrong with a path" {
  volume = control_room()
  expect volume.read("north") fails :bad_path
  expect volume.read(
    each("/", "/north", "/south/fans", "/north/black-start/maps")
  ) fails :is_a_folder
  expect volume.read(each("/west", "/south/fans/x", "/south/fans/steps/x")) fails :not_found
  expect volume.list(each("/west", "/south/fans/x")) fails :not_found
  expect volume.list("/south/fans/steps") fails :not_a_folder
}

test "removing says what's wrong with a path" {
  var volume = control_room()
  expect volume.remove("north") fails :bad_path
  expect volume.remove(
    each("/", "/north", "/south/fans", "/north/black-start/maps")
  ) fails :not_empty
  expect volume.remove(each("/west", "/south/fans/x", "/south/fans/steps/x")) fails :not_found
  expect new_volume(1).remove("/") fails :outside_group

  volume.unplug(3)
  expect volume.remove(each("/south/fans", "/south/fans/steps")) fails :unavailable
  expect volume.remove(each("/south", "/north/plant/pumps")) fails :not_empty
}

test "every file is in a group, and groups don't nest" {
  var volume = control_room()
  expect volume.write("/north/loose", "x") fails :outside_group
  expect volume.write("/south/fans", "x") fails :is_a_folder
  expect volume.write("/south/fans/steps/x", "x") fails :not_a_folder
  expect volume.make_folder("/south/fans/steps") fails :already_exists
  expect volume.declare("/south/fans/small") fails :inside_group
  expect volume.declare(each("/", "/south", "/south/fans")) fails :already_exists
  expect volume.declare("/west", copies: each(-1, 0, 5, 1 << 40)) fails :bad_copies
}

test "a drive can be filled to the last usable byte" {
  // Of 800 bytes, 100 are kept back, the header takes 64, the group 11 and the file's record 13.
  var volume = new_volume(1, capacity: 800)
  volume.declare("/g")
  expect volume.write("/g/f", "x".repeat(613)) fails :no_room
  volume.write("/g/f", "x".repeat(612))
  volume.write("/g/f", "y".repeat(612))
  expect volume.make_folder("/g/d") fails :no_room
  expect volume.declare("/h") fails :no_room
  expect text_at(volume, "/g/f") == "y".repeat(612)
}

expect Volume.format(7, []) fails :no_drives
expect Volume.format(7, [1000, 80]) fails :drive_too_small
expect new_volume(3).drive_count() == 3
expect "{Error.not_found}" == "there's nothing at that path"

test "removing the last group of a directory removes the directory" {
  var volume = control_room()
  expect volume.remove("/south/fans") fails :not_empty
  expect volume.remove_tree("/south") fails :outside_group
  volume.remove("/south/fans/steps")
  volume.remove("/south/fans")
  volume.remove_tree("/north/black-start")
  expect names_in(volume, "/") == ["north"]
  expect names_in(mounted(volume, [0, 1, 3]), "/") == []
}
