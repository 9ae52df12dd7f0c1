// Drives that were changed separately disagree about a group, even if its checksums are the same.
import crc
import drives { Report, Volume }
import ./support/helpers {
  control_room, damage_file, expect_refused, four_procedures, images_of, mounted, new_volume,
}

test "copies of a group that were changed separately are refused" {
  var ours = control_room(), theirs = control_room()
  ours.write("/north/black-start/steps", "ours")
  theirs.write(each("/north/black-start/steps", "/north/black-start/more"), "them")
  expect Volume.mount([copy ours.image(0), copy theirs.image(1)]) fails :diverged
}

test "a copy with a file that the other lacks is refused, whichever is mounted first" {
  var ours = control_room(), theirs = control_room()
  ours.write("/north/black-start/steps", "start the diesel")
  theirs.write("/north/black-start/more", "more")
  (first, second) = each((0, 1), (1, 0))
  expect Volume.mount([copy ours.image(first), copy theirs.image(second)]) fails :diverged
}

test "a path that's a group on one drive and a directory on another is refused" {
  var ours = new_volume(2), theirs = new_volume(2)
  (first, second) = each(("/a", "/a/b"), ("/a/b", "/a"))
  ours.declare(first, copies: 2)
  theirs.declare(second, copies: 2)
  expect Volume.mount([copy ours.image(0), copy theirs.image(1)]) fails :diverged
}

test "more copies of a group than were asked for are refused, even if they agree" {
  var ours = new_volume(2), theirs = new_volume(2)
  ours.declare("/a")
  theirs.declare("/b")
  theirs.declare("/a")
  expect ours.holders("/a") == [0] and theirs.holders("/a") == [1]
  expect Volume.mount([copy ours.image(0), copy theirs.image(1)]) fails :diverged
}

test "a drive that would give a group more copies than were asked for can't be plugged in" {
  var volume = new_volume(2)
  var second = mounted(volume, [0, 1])
  volume.declare("/a")
  for group in ["/b", "/a"] { second.declare(group) }
  expect volume.holders("/a") == [0] and second.holders("/a") == [1]

  loose = volume.unplug(1)
  expect_refused(edit volume, second.image(1), :diverged)
  expect volume.plug_in(loose) == 1 and volume.holders("/a") == [0]
}

test "a copy that was changed separately is refused, and none of its drive's groups gets in" {
  var ours = four_procedures(), theirs = four_procedures()
  ours.write("/v/steps", "ours")
  theirs.write("/v/steps", "them")
  var volume = mounted(ours, [1])
  expect_refused(edit volume, theirs.image(0), :diverged)
  expect volume.plug_in(ours.image(0)) == 0
}

test "a group can't take the place of one that a present drive has" {
  var ours = new_volume(2), theirs = new_volume(2)
  (first, second) = each(("/a", "/a/b"), ("/a/b", "/a"))
  ours.declare(first, copies: 2)
  theirs.declare(second, copies: 2)
  ours.unplug(1)
  expect ours.plug_in(theirs.image(1)) fails :diverged

  // No version shows that these drives were elsewhere, but the volume has had to forget a group.
  ours.unplug(0)
  expect ours.plug_in(theirs.image(1)) == 1
  expect ours.report([1]) == Report { served: [second], lost: [], may_omit_losses: true }
}

// "open 12" and "shut 47", each followed by its own CRC-32C.
const open: [u8] = [0x6f, 0x70, 0x65, 0x6e, 0x20, 0x31, 0x32, 0x93, 0xa2, 0xb9, 0x3d]
const shut: [u8] = [0x73, 0x68, 0x75, 0x74, 0x20, 0x34, 0x37, 0xa8, 0x35, 0x99, 0xad]

// Mounts copies of the drives, and writes /v/steps there.
fn with_steps(volume: Volume, contents: [u8]) -> Volume {
  var changed = mounted(volume, [0, 1, 2])
  changed.write("/v/steps", contents)
  changed
}

test "copies whose files differ are refused, though their checksums are the same" {
  var ours = with_steps(four_procedures(), open)
  theirs = with_steps(four_procedures(), shut)
  expect Volume.mount(images_of(ours, [0, 2]) + images_of(theirs, [1])) fails :diverged

  loose = ours.unplug(1)
  expect ours.plug_in(theirs.image(1)) fails :diverged
  expect ours.plug_in(loose) == 1 and ours.holders("/v") == [0, 1]
}

test "copies that were given the same file separately mount together" {
  (ours, theirs) = (with_steps(four_procedures(), open), with_steps(four_procedures(), open))
  volume = Volume.mount(images_of(ours, [0, 2]) + images_of(theirs, [1]))
  expect volume.set_aside == [] and volume.short_groups() == []
}

test "a damaged copy doesn't hide that two whole ones differ" {
  var start = four_procedures()
  start.set_copies("/v", 3)
  var ours = with_steps(start, open).unmount()
  damage_file(edit ours[0], "open 12")
  mixed = ours[..2] + images_of(with_steps(start, shut), [2])
  order = each([0, 1, 2], [0, 2, 1], [1, 0, 2], [1, 2, 0], [2, 0, 1], [2, 1, 0])
  expect Volume.mount(order.map(number => copy mixed[number])) fails :diverged

  volume = Volume.mount(ours)
  expect volume.read("/v/steps") == open
  expect volume.short_groups() == ["/v"] and volume.holders("/v") == [1, 2]
}

// A large file that ends in its own checksum, and has one byte that isn't zero.
fn large_file(marked_at: Size) -> List<u8> {
  var contents = List.filled(3 << 16, u8(0))
  contents[marked_at] = 1
  contents.put_le32(crc.crc32c(0, contents))
  contents
}

test "large files are compared and checked all the way through" {
  var ours = new_volume(2, capacity: 1_000_000)
  ours.declare("/v", copies: 2)
  var theirs = mounted(ours, [0, 1])
  at = each(0, 1 << 16, (3 << 16) - 2)
  ours.write("/v/scan", large_file(marked_at: at))
  theirs.write("/v/scan", large_file(marked_at: at + 1))
  expect Volume.mount(images_of(ours, [0]) + images_of(theirs, [1])) fails :diverged
  expect mounted(ours, [0]).plug_in(theirs.image(1)) fails :diverged
  expect mounted(ours, [0, 1]).holders("/v") == [0, 1]

  // The same damage in each copy leaves them alike, and neither whole.
  var images = ours.unmount()
  for edit image in images { image[image.size - at - 1] ^= 1 }
  expect Volume.mount(images).holders("/v") == []
}
