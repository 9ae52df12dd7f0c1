// A volume carries on when drives fail, and any of its drives can be mounted.
import drives { SetAside, Volume }
import ./support/helpers { control_room, mounted, names_in, new_volume, text_at }

test "one drive alone opens its groups by their full paths" {
  alone = mounted(control_room(), [2])
  expect text_at(alone, "/north/plant/pumps/steps") == "prime"
  expect names_in(alone, "/") == ["north"] and names_in(alone, "/north") == ["plant"]
  expect alone.present_drives() == [2] and alone.missing_drives() == [0, 1, 3]
  expect text_at(mounted(control_room(), [each(0, 1)]), "/north/black-start/maps/yard") == "a map"
}

test "a lone drive says not found only inside its own groups" {
  var alone = mounted(control_room(), [2])
  expect alone.read("/north/plant/pumps/x") fails :not_found
  path = each("/south/fans/steps", "/north/black-start/steps", "/never/existed")
  expect alone.read(path) fails :unavailable
  expect alone.list(path) fails :unavailable
  expect alone.write(path, "x") fails :unavailable
}

test "a running volume carries on when drives fail, and remembers what they had" {
  var volume = control_room()
  volume.unplug(0)
  volume.unplug(3)
  expect text_at(volume, "/north/black-start/steps") == "start the diesel"
  expect volume.read("/south/fans/steps") fails :unavailable
  expect volume.read("/never/existed") fails :not_found
  expect names_in(volume, "/south") == ["fans"] and volume.holders("/south/fans") == []
  expect volume.unplug(3) fails :drive_missing
  expect volume.image(each(-1, 4)) fails :no_such_drive
}

test "nothing changes behind a missing drive's back" {
  var volume = control_room()
  missing = volume.unplug(0)
  expect volume.write("/north/black-start/steps", "x") fails :drive_missing
  expect volume.declare("/west") fails :drive_missing
  volume.write("/south/fans/steps", "spin faster")

  whole = Volume.mount(volume.unmount() + [missing])
  expect whole.missing_drives() == [] and whole.set_aside == []
  expect text_at(whole, "/south/fans/steps") == "spin faster"
}

test "drives that worked apart can be mounted together again" {
  var north = mounted(control_room(), [1, 0]), south = mounted(control_room(), [3, 2])
  north.write("/north/black-start/steps", "new")
  south.write("/south/fans/steps", "newer")
  whole = Volume.mount(south.unmount() + north.unmount())
  expect text_at(whole, "/north/black-start/steps") == "new"
  expect text_at(whole, "/south/fans/steps") == "newer"
}

test "an old or unreadable image is set aside, and the rest are mounted" {
  var volume = control_room()
  before = copy volume.image(0)
  volume.write("/north/black-start/steps", "new")
  again = Volume.mount([before, copy volume.image(1), copy volume.image(2)[..100]])
  expect again.set_aside == [
    SetAside { position: 0, reason: :out_of_date },
    SetAside { position: 2, reason: :unreadable },
  ]
  expect text_at(again, "/north/black-start/steps") == "new"
  expect again.read("/north/plant/pumps/steps") fails :unavailable
}

test "images that don't belong together are refused" {
  volume = control_room()
  expect mounted(volume, []) fails :no_drives
  expect Volume.mount([[1, 2, 3]]) fails :no_drives
  expect mounted(volume, [1, 1]) fails :duplicate_drive
  other = if each(true, false) { Volume.format(8, List.filled(4, 1000)) } else { new_volume(3) }
  expect Volume.mount([copy volume.image(0), copy other.image(1)]) fails :mixed_volumes
}

test "two drives that each replaced the other can't be mounted together" {
  volume = new_volume(2)
  var ours = mounted(volume, [0]), theirs = mounted(volume, [1])
  _ = ours.replace(1, 1000)
  _ = theirs.replace(0, 1000)
  expect Volume.mount([copy ours.image(0), copy theirs.image(1)]) fails :no_drives
}
