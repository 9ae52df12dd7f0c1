// Missing drives are replaced, and a repair restores the copies.
import drives { Repair, SetAside, Volume }
import ./support/helpers {
  control_room, first_is_old, mounted, names_in, new_volume, text_at, warning,
}

test "replacing drives restores the copies, and gives up what had none" {
  var volume = control_room()
  volume.unplug(0)
  volume.unplug(3)
  expect volume.short_groups() == ["/north/black-start", "/south/fans"]
  expect volume.replace(0, 10_000) is none
  expect volume.read("/south/fans/steps") fails :unavailable
  expect volume.repair() fails :drive_missing

  expect volume.replace(3, 10_000)
    == Repair { lost: ["/south/fans"], short: [], may_omit_losses: false }
  expect volume.holders("/north/black-start") == [0, 1]
  expect text_at(mounted(volume, [0]), "/north/black-start/maps/yard") == "a map"
  expect names_in(volume, "/") == ["north"]
  volume.declare("/south/fans")
}

test "a whole volume can be rebuilt around one survivor" {
  var volume = mounted(control_room(), [1])
  for number in [0, 2] { expect volume.replace(number, 10_000) is none }
  expect volume.replace(3, 10_000) == warning
  expect volume.holders("/north/black-start").size == 2
  expect volume.read("/south/fans/steps") fails :not_found
}

test "a drive that was replaced can't rejoin, however much it did alone" {
  var volume = control_room()
  var alone = Volume.mount([volume.unplug(3)])
  _ = volume.replace(3, 10_000)
  for n in 0..20 { alone.write("/south/fans/steps", "{n}") }

  again = Volume.mount(alone.unmount() + [copy volume.image(each(0..4))])
  expect again.set_aside == first_is_old
}

test "a group with no room for its copy stays short until there is some" {
  var volume = Volume.format(7, [3000, 3000, 3000])
  volume.declare("/vital", copies: 2)
  volume.declare("/bulk")
  volume.write("/vital/f", "v".repeat(1000))
  volume.write("/bulk/f", "b".repeat(2000))
  volume.unplug(0)
  expect volume.replace(0, 500)?.short == ["/vital"]

  volume.write("/vital/g", "still writable")
  volume.remove("/bulk/f")
  expect volume.repair().short == [] and volume.holders("/vital") == [1, 2]
}

test "a replacement says why it's refused" {
  var volume = control_room()
  expect volume.replace(0, 10_000) fails :drive_present
  expect volume.replace(each(-1, 4), 10_000) fails :no_such_drive
  volume.unplug(0)
  expect volume.replace(0, 100) fails :drive_too_small
  expect volume.missing_drives() == [0]
}

test "the last room goes to the group that's nearest to being lost" {
  (safer, weaker) = each(("/a", "/b"), ("/b", "/a"))
  var volume = new_volume(3, capacity: 3000)
  for group in ["/a", "/b"] {
    volume.declare(group, copies: if group == safer { 3 } else { 2 })
    volume.write("{group}/f", "x".repeat(1000))
  }

  // This fills the drive that lacks the weaker group, and the new drive has room for one group.
  volume.declare("/bulk")
  volume.write("/bulk/f", "x".repeat(1000))
  failed = volume.holders(weaker)[0]
  volume.unplug(failed)
  expect volume.replace(failed, 1500)?.short == [safer]
  expect volume.holders(weaker).size == 2 and volume.holders(safer).size == 2
}

// /a and /b each have a large file, and only drive 0 survives.
fn around_drive_0(copies_of_a: Int, copies_of_b: Int) -> Volume {
  var volume = new_volume(3)
  for (group, copies) in [("/a", copies_of_a), ("/b", copies_of_b)] {
    volume.declare(group, copies)
    volume.write("{group}/f", "x".repeat(1000))
    expect volume.holders(group).has(0)
  }

  for number in [1, 2] { volume.unplug(number) }
  volume
}

test "each group gets its second copy before any gets its third" {
  var volume = around_drive_0(3, 3)
  expect volume.replace(1, 1500) is none
  expect volume.replace(2, 1500)?.short == ["/a", "/b"]
  expect volume.holders("/a").size == 2 and volume.holders("/b").size == 2
}

test "among equals, the last room goes to the group that should have the most copies" {
  (copies_of_a, copies_of_b) = each((3, 2), (2, 3))
  var volume = around_drive_0(copies_of_a, copies_of_b)
  expect volume.replace(1, 1500) is none
  expect volume.replace(2, 500)?.short == ["/a", "/b"]
  expect volume.holders("/a").size == copies_of_a - 1
  expect volume.holders("/b").size == copies_of_b - 1
}

test "the source of a restored copy knows that its new home has changed" {
  var volume = new_volume(3)
  volume.declare("/a", copies: 2)
  volume.write("/a/f", "x".repeat(1000))
  volume.write("/a/g", "y")
  volume.declare("/b")
  volume.write("/b/f", "x".repeat(8000))
  volume.unplug(0)
  expect volume.replace(0, 500)?.short == ["/a"]
  volume.remove("/b/f")
  before = copy volume.image(2)
  expect volume.repair().short == [] and volume.holders("/a") == [1, 2]

  // If this image passed for current, /a could be changed without its second copy.
  var again = Volume.mount([copy volume.image(0), copy volume.image(1), before])
  expect again.set_aside == [SetAside { position: 2, reason: :out_of_date }]
  expect again.write("/a/g", "z") fails :drive_missing
}
