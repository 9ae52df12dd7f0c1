// A drive is added to a volume that's in service.
import drives { Volume }
import ./support/helpers {
  first_is_old, four_procedures, group_counts, images_of, mounted, new_volume, text_at, view_of,
  with_damage,
}

test "an added drive starts blank, and counts as missing when it isn't mounted" {
  var volume = four_procedures()
  expect volume.add_drive(10_000) == 3 and volume.present_drives() == [0, 1, 2, 3]
  expect group_counts(volume) == [2, 2, 1, 0]
  expect view_of(mounted(volume, [0, 1, 2, 3])) == view_of(four_procedures())
  volume.declare("/d")
  expect volume.holders("/d") == [3]

  without = mounted(volume, [0, 1, 2])
  expect without.missing_drives() == [3] and without.report([0, 1, 2]).may_omit_losses
  expect without.list("/d") fails :unavailable
}

test "a volume that has grown isn't taken for one that was formatted with as many drives" {
  var volume = new_volume(3)
  _ = volume.add_drive(10_000)
  if each(false, true) {
    volume.unplug(3)
    _ = volume.replace(3, 10_000)
  }

  expect Volume.mount([copy volume.image(0), copy new_volume(4).image(1)]) fails :mixed_volumes
  expect Volume.mount([copy new_volume(3).image(1), copy volume.image(0)]).set_aside == first_is_old
}

test "a group can have a copy on an added drive too" {
  var volume = four_procedures()
  _ = volume.add_drive(10_000)
  volume.set_copies("/v", 4)
  expect text_at(mounted(volume, [each(0..4)]), "/v/steps") == "old"
}

test "a damaged copy is still damaged after a drive is added" {
  var volume = with_damage(four_procedures(), 2, "old")
  _ = volume.add_drive(10_000)
  expect mounted(volume, [0, 1, 2, 3]).short_groups() == ["/c"]
}

test "an addition says why it's refused" {
  var volume = four_procedures()

  // The header takes 112 bytes, and an eighth is kept back.
  expect volume.add_drive(126) fails :drive_too_small
  expect volume.add_drive(127) == 3
  volume.unplug(2)
  expect volume.add_drive(10_000) fails :drive_missing
}

// /g is on both drives, and its file leaves neither any room.
fn two_full_drives(capacity: Size) -> Volume {
  var volume = new_volume(2, capacity)
  volume.declare("/g", copies: 2)
  room = volume.usage().drives[0].room
  volume.write("/g/f", "x".repeat(room - if room > 140 { 13 } else { 12 }))
  expect rooms(volume) == [0, 0]
  volume
}

fn rooms(volume: Volume) -> List<Int> { volume.usage().drives.map(drive => drive.room) }

test "full drives don't stop an addition" {
  var volume = two_full_drives(10_000)
  contents = text_at(volume, "/g/f")
  expect volume.add_drive(10_000) == 2 and volume.holders("/g") == [0, 1]
  expect text_at(mounted(volume, [each(0, 1)]), "/g/f") == contents

  volume = mounted(volume, [0, 1, 2])
  volume.write("/g/f", "y".repeat(contents.size))
  volume.declare("/h")
  expect volume.holders("/g") == [0, 1] and volume.holders("/h") == [2]
}

test "a drive whose header has outgrown its room takes just the changes that need no more" {
  var volume = two_full_drives(10_000)
  size = volume.read("/g/f").size
  _ = volume.add_drive(10_000)
  expect rooms(volume)[..2] == [-16, -16]
  expect volume.write("/g/f", "y".repeat(size + 1)) fails :no_room
  expect volume.rename("/g", "/gg") fails :no_room

  volume.rename("/g/f", "/g/e")
  volume.rename("/g", "/h")
  volume.set_copies("/h", 2)
  volume.write("/h/e", "y".repeat(size - 1))
  expect volume.holders("/h") == [0, 1] and rooms(mounted(volume, [0, 1])) == [-15, -15]
  volume.remove("/h/e")
  volume.write("/h/f", "room again")
}

test "an addition is refused only when the eighth that's kept back is used up" {
  // 32 bytes are kept back, which is just enough for two more drives.
  var volume = two_full_drives(256)
  for number in [2, 3] { expect volume.add_drive(10_000) == number }
  before = images_of(volume, [0, 1, 2, 3])
  expect volume.add_drive(10_000) fails :no_room
  expect images_of(volume, [0, 1, 2, 3]) == before and before[0].size == 256

  volume.rename("/g", "/h")
  expect mounted(volume, [0, 1, 2, 3]).holders("/h") == [0, 1]
}
