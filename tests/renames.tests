// A rename reaches every drive that carries its path, or none of them.
import ./support/helpers { control_room, mounted, names_in, new_volume, text_at }

test "renaming a directory updates every drive that carries it, and no other" {
  var volume = control_room()
  untouched = copy volume.image(3)
  volume.rename("/north", "/grid/upper")
  for number in 0..3 { expect names_in(mounted(volume, [number]), "/") == ["grid"] }
  expect text_at(mounted(volume, [1]), "/grid/upper/black-start/steps") == "start the diesel"
  expect text_at(mounted(volume, [2]), "/grid/upper/plant/pumps/steps") == "prime"
  expect volume.image(3) == untouched
  expect names_in(volume, "/") == ["grid", "south"]
}

test "a group takes its new ancestors, and leaves none behind" {
  var volume = control_room()
  volume.rename("/north/plant/pumps", "/south/pumps")
  expect names_in(mounted(volume, [2]), "/") == ["south"]
  expect names_in(volume, "/north") == ["black-start"]
  expect text_at(volume, "/south/pumps/steps") == "prime"
}

test "a rename inside a group reaches each copy" {
  var volume = control_room()
  volume.rename("/north/black-start/maps", "/north/black-start/old/maps")
  alone = mounted(volume, [each(0, 1)])
  expect text_at(alone, "/north/black-start/old/maps/yard") == "a map"
  expect names_in(alone, "/north/black-start") == ["old", "steps"]
}

test "a folder that moves to another group moves to that group's drives" {
  var volume = control_room()
  volume.rename("/north/black-start/maps", "/south/fans/maps")
  expect text_at(mounted(volume, [3]), "/south/fans/maps/yard") == "a map"
  expect names_in(mounted(volume, [each(0, 1)]), "/north/black-start") == ["steps"]
}

test "a rename that can't reach every carrier changes none" {
  var volume = control_room()
  volume.unplug(1)
  before = volume.present_drives().map(number => copy volume.image(number))
  expect volume.rename("/north", "/upper") fails :drive_missing
  expect volume.rename("/south/fans/steps", "/north/black-start/fans") fails :drive_missing
  expect volume.remove_tree(
    each("/north/black-start", "/north/black-start/maps")
  ) fails :drive_missing
  expect volume.unmount() == before
}

test "a rename that one carrier has no room for changes none" {
  var volume = control_room()
  volume.write("/north/plant/pumps/filler", "x".repeat(8550))
  expect volume.rename("/north", "/{"n".repeat(50)}") fails :no_room
  for number in 0..3 { expect names_in(mounted(volume, [number]), "/") == ["north"] }
}

test "a rename says why it's refused" {
  var volume = control_room()
  expect volume.rename(each("/", "/north"), "/north/x") fails :into_itself
  expect volume.rename("/north", each("/", "/north", "/south")) fails :already_exists
  expect volume.rename("/south/fans/steps", "/north/plant/pumps/steps") fails :already_exists
  expect volume.rename("/north", "/south/fans/north") fails :inside_group
  expect volume.rename("/south/fans/steps", "/south/steps") fails :outside_group
  expect volume.rename(each("/west", "/south/fans/x"), "/south/fans/y") fails :not_found
}

test "a path may be very deep" {
  var volume = new_volume(2, capacity: 1 << 20)
  deep = "/d".repeat(20_000)
  volume.declare(deep, copies: 2)
  volume.write("{deep}{deep}", "bottom")
  volume.rename("/d", "/e")
  expect volume.usage().duplicated_directories == 19_999 * 7
  expect text_at(mounted(volume, [1]), "/e{deep[2..]}{deep}") == "bottom"
  volume.remove_tree("/e{deep[2..]}")
  expect names_in(volume, "/") == []
}

test "a file that stays on its drive needs no room for a second copy" {
  var volume = new_volume(1)
  for group in ["/a", "/b"] { volume.declare(group) }
  volume.write("/a/f", "x".repeat(8000))
  to = each("/a/g", "/b/f")
  volume.rename("/a/f", to)
  expect text_at(mounted(volume, [0]), to) == "x".repeat(8000)
}

test "a rename can use a drive's last byte, and no more" {
  // Each of these needs 10 bytes: for a longer name, or for a new directory of 6 and its name.
  (from, to) = each(
    ("/top/g", "/top/g0123456789"),
    ("/top", "/more/top"),
    ("/top/g", "/more/g"),
    ("/top/g/f", "/top/g/f0123456789"),
    ("/top/g/f", "/top/g/more/f"),
  )

  // Of 800 bytes, 100 are kept back, the header takes 64, the path 20 and the file's record 13.
  var volume = new_volume(1, capacity: 800)
  volume.declare("/top/g")
  volume.write("/top/g/f", "x".repeat(603 - 9))
  expect volume.rename(from, to) fails :no_room
  volume.write("/top/g/f", "x".repeat(603 - 10))
  volume.rename(from, to)
}
