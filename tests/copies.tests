// A group gets more copies or fewer, and moves whole when it outgrows a drive.
import drives { Volume }
import ./support/helpers { control_room, mounted, names_in, text_at }

test "a group can be given more copies, and fewer" {
  var volume = control_room()
  volume.set_copies("/south/fans", 4)
  for number in 0..4 {
    expect text_at(mounted(volume, [number]), "/south/fans/steps") == "spin"
  }

  volume.set_copies("/south/fans", 1)
  expect volume.holders("/south/fans") == [3]
  expect names_in(mounted(volume, [0, 1, 2]), "/") == ["north"]

  // The drive knows that it has the only copy, so it may change it alone.
  var alone = mounted(volume, [3])
  alone.write("/south/fans/steps", "stop")
}

test "a change of copies says why it's refused" {
  var volume = control_room()
  expect volume.set_copies("/south/fans", each(0, 5)) fails :bad_copies
  expect volume.set_copies(each("/south", "/south/fans/steps", "/west"), 2) fails :not_a_group
  volume.write("/north/plant/pumps/filler", "x".repeat(8550))
  expect volume.set_copies("/south/fans", 4) fails :no_room
  expect volume.holders("/south/fans") == [3]
  volume.unplug(0)
  expect volume.set_copies("/south/fans", 2) fails :drive_missing
}

fn two_copies_on_uneven_drives(capacities: [Size]) -> Volume {
  var volume = Volume.format(7, capacities)
  volume.declare("/a", copies: 2)
  volume.declare("/b/log", copies: 2)
  volume.write("/b/log/monday", "quiet")
  volume
}

test "a group that outgrows a drive moves whole to one that has no copy of it" {
  var volume = two_copies_on_uneven_drives([5000, 5000, 1000])
  expect volume.holders("/b/log") == [0, 2]
  volume.write("/b/log/tuesday", "x".repeat(1000))
  expect volume.holders("/b/log") == [0, 1]
  expect names_in(mounted(volume, [1]), "/b/log") == ["monday", "tuesday"]
  expect names_in(mounted(volume, [2]), "/") == []
}

test "a group is never split, or doubled up on a drive, to make it fit" {
  var volume = two_copies_on_uneven_drives([50_000, 1000, 1000])
  before = mounted(volume, [0, 1, 2])
  expect volume.write("/b/log/tuesday", "x".repeat(1000)) fails :no_room
  expect volume.unmount() == before.unmount()
}
