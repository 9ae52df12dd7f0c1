// An image from before some change is mounted with the other drives, or plugged in. It may have
// been changed without them meanwhile, and is still old.
import drives { Volume }
import ./support/helpers {
  control_room, expect_refused, first_is_old, four_procedures, images_of, mounted, names_in,
  new_volume, text_at, three_procedures,
}

fn correct_c_and_b(edit volume: Volume) {
  volume.write("/c/steps", "new")
  volume.write("/b/steps", "new")
}

// Writes notes in /c, and returns the image of its drive.
fn with_notes(take volume: Volume, count: Int) -> List<u8> {
  for n in 1..=count { volume.write("/c/note", "note {n}") }
  volume.unplug(2)
}

fn expect_c_out_of_date(take image: List<u8>, take others: List<List<u8>>) {
  volume = Volume.mount([image] + others)
  expect volume.set_aside == first_is_old
  expect volume.read("/c/steps") fails :unavailable
}

test "an image that lacks a correction is out of date, though no other drive has changed" {
  var volume = three_procedures()
  saved = copy volume.image(2)
  volume.write("/c/steps", "new")
  expect_c_out_of_date(saved, images_of(volume, [0, 1]))
  expect text_at(Volume.mount(images_of(volume, [0, 1]) + [saved]), "/a/steps") == "steps of /a"
  expect text_at(Volume.mount([saved]), "/c/steps") == "steps of /c"
}

test "an image that lacks a newer group is out of date, though no other drive has changed" {
  var volume = three_procedures()
  saved = copy volume.image(0)
  volume.declare("/d")
  volume.write("/d/steps", "new")
  expect volume.holders("/d") == [0]

  again = Volume.mount([saved] + images_of(volume, [1, 2]))
  expect again.set_aside == first_is_old
  expect again.read("/d/steps") fails :unavailable
}

test "changes made alone don't make up for one made while only another drive was missing" {
  var volume = three_procedures()
  var alone = mounted(volume, if each(false, true) { [0, 1, 2] } else { [2] })
  for number in alone.present_drives() {
    if number != 2 { alone.unplug(number) }
  }

  loose = volume.unplug(0)
  correct_c_and_b(edit volume)

  noted = with_notes(alone, each(1, 20))
  expect_c_out_of_date(noted, [loose] + images_of(volume, [1]))

  both = Volume.mount([noted, loose] + volume.unmount())
  expect both.set_aside == first_is_old
  expect text_at(both, "/c/steps") == "new"
}

test "changes made after an unplug don't make up for one made with every drive" {
  var volume = three_procedures()
  var second = mounted(volume, [0, 1, 2])
  correct_c_and_b(edit volume)
  second.unplug(0)
  expect_c_out_of_date(with_notes(second, 20), images_of(volume, [0, 1]))
}

test "a change to an unsettled volume is still one made with every drive" {
  var volume = three_procedures()
  volume.unplug(0)
  loose = volume.unplug(1)
  expect volume.replace(0, 10_000) is none
  volume = Volume.mount(volume.unmount() + [loose])

  second = mounted(volume, [1, 2])
  correct_c_and_b(edit volume)
  expect_c_out_of_date(with_notes(second, 20), images_of(volume, [0, 1]))
}

test "a change doesn't outdate the drives that it left alone, even if it's made alone" {
  var volume = three_procedures()
  saved = images_of(volume, [0, 1])
  volume.write("/c/steps", "new")
  again = Volume.mount(saved + images_of(volume, [2]))
  expect again.set_aside == [] and text_at(again, "/c/steps") == "new"

  noted = Volume.mount([with_notes(mounted(volume, [2]), 20)] + images_of(volume, [0, 1]))
  expect noted.set_aside == [] and text_at(noted, "/c/note") == "note 20"
}

// Mounts an image of drive 2 alone, and adds a note to its group.
fn with_pump_notes(take backup: List<u8>, count: Int) -> List<u8> {
  var alone = Volume.mount([backup])
  for n in 0..count { alone.write("/north/plant/pumps/note", "{n}") }
  alone.unplug(2)
}

test "an image that missed a rename can't bring the old path back by being changed" {
  var volume = control_room()
  backup = copy volume.image(2)
  volume.rename("/north", "/upper")

  again = Volume.mount([with_pump_notes(backup, each(1, 20))] + images_of(volume, [0, 1, 3]))
  expect again.read("/upper/plant/pumps/steps") fails :unavailable
  expect names_in(again, "/") == ["south", "upper"]
  expect again.set_aside == first_is_old
}

test "an old image that was changed doesn't take the place of the drive itself" {
  var volume = control_room()
  backup = copy volume.image(2)
  volume.declare("/north/plant/valves")
  volume.write("/north/plant/valves/steps", "open")
  expect volume.holders("/north/plant/valves") == [2]

  again = Volume.mount([with_pump_notes(backup, 3)] + volume.unmount())
  expect text_at(again, "/north/plant/valves/steps") == "open"
  expect again.set_aside == first_is_old
}

test "an image that missed a change made apart is old too" {
  var volume = control_room()
  volume.unplug(0)
  backup = copy volume.image(2)
  volume.write("/north/plant/pumps/steps", "new")
  volume.write("/south/fans/steps", "newer")
  again = Volume.mount([backup, copy volume.image(3)])
  expect again.set_aside == first_is_old
}

test "a drive that missed a rename can't bring the old path back" {
  var volume = control_room()
  before = copy volume.image(2)
  volume.rename("/north", "/upper")
  again = Volume.mount([before, copy volume.image(each(0, 1))])
  expect again.present_drives().size == 1 and names_in(again, "/") == ["upper"]
}

test "an image from before a drive was added is out of date beside any current one" {
  var volume = four_procedures()
  saved = copy volume.image(0)
  _ = volume.add_drive(10_000)
  again = Volume.mount([saved] + images_of(volume, [1, 2, 3]))
  expect again.set_aside == first_is_old and again.read("/a/steps") fails :unavailable
  expect Volume.mount([saved, copy volume.image(each(0..4))]).set_aside == first_is_old
  expect text_at(Volume.mount([saved]), "/a/steps") == "old"
}

test "an image from before a drive was added can't catch up, though it was the only drive" {
  var volume = new_volume(1)
  volume.declare("/a")
  var second = mounted(volume, [0])
  _ = volume.add_drive(10_000)
  for n in 0..20 { second.write("/a/note", "{n}") }

  again = Volume.mount(second.unmount() + volume.unmount())
  expect again.set_aside == first_is_old and again.present_drives() == [0, 1]
}

test "an added drive hears of a change to the only other one, with no mount in between" {
  var volume = new_volume(1)
  volume.declare("/a")
  _ = volume.add_drive(10_000)
  saved = copy volume.image(0)
  volume.write("/a/steps", "new")

  again = Volume.mount([saved] + images_of(volume, [1]))
  expect again.set_aside == first_is_old
  expect again.read("/a/steps") fails :unavailable
}

test "an image with a drive whose addition was abandoned doesn't bring old files back" {
  var volume = four_procedures(), abandoned = four_procedures()
  _ = abandoned.add_drive(10_000)
  for _ in 0..2 { volume.write("/v/steps", "new") }
  expect Volume.mount(images_of(abandoned, [0]) + images_of(volume, [1, 2])) fails :no_drives
}

test "an image that lacks a change is refused, even one that no other drive saw" {
  var volume = four_procedures()
  backup = copy volume.image(0)
  for number in 1..each(1, 2, 3) { volume.unplug(number) }
  volume.write("/a/steps", "new")
  loose = volume.unplug(0)
  expect_refused(edit volume, backup, :out_of_date)
  expect volume.plug_in(loose) == 0 and text_at(volume, "/a/steps") == "new"
}

test "an image is refused if a drive that was plugged in knows that it's old" {
  var first = four_procedures()
  backup = copy first.image(2)
  first.write("/c/steps", "new")

  // Only drive 0 was told.
  var volume = mounted(first, [1])
  expect volume.plug_in(first.image(0)) == 0
  expect_refused(edit volume, backup, :out_of_date)
}

test "an image from before its drive was replaced or retired, or another was added, is refused" {
  var volume = four_procedures()
  backup = copy volume.image(0)
  match each(0..3) {
    0 => expect volume.retire(0) is none
    1 => {
      volume.unplug(0)
      _ = volume.replace(0, 10_000)
      volume.unplug(0)
    }
    else => {
      _ = volume.add_drive(10_000)
      volume.unplug(0)
    }
  }

  expect_refused(edit volume, backup, :out_of_date)
}

test "an image that outdates a present drive goes in only once that's unplugged" {
  var volume = four_procedures()
  var elsewhere = mounted(volume, [0, 1])
  volume.unplug(0)
  elsewhere.write("/v/steps", "new")
  expect_refused(edit volume, elsewhere.image(0), :outdates_drive)

  stale = volume.unplug(1)
  expect volume.plug_in(elsewhere.image(0)) == 0 and text_at(volume, "/v/steps") == "new"
  expect_refused(edit volume, stale, :out_of_date)
  expect volume.plug_in(elsewhere.image(1)) == 1 and volume.short_groups() == []
}

test "an image that has given up a present drive, or seen one added, is refused" {
  var volume = four_procedures()
  var elsewhere = mounted(volume, [0, 1, 2])
  volume.unplug(0)
  match each(0..3) {
    0 => _ = elsewhere.add_drive(10_000)
    1 => _ = elsewhere.retire(1)
    else => {
      elsewhere.unplug(1)
      _ = elsewhere.replace(1, 10_000)
    }
  }

  expect_refused(edit volume, elsewhere.image(0), :outdates_drive)
}

test "an image that has seen a drive added is refused, however far the present drives have got" {
  var volume = four_procedures()
  var second = mounted(volume, [0, 1, 2])
  _ = second.add_drive(10_000)
  for group in ["/b", "/c"] {
    for _ in 0..3 { volume.write("{group}/steps", "new") }
  }

  loose = volume.unplug(0)
  expect_refused(edit volume, second.image(0), :outdates_drive)
  expect volume.drive_count() == 3 and volume.plug_in(loose) == 0
}

// This is a limit that README.md gives, under "Old images".
test "an image that lacks a change gets in unnoticed once it has caught up" {
  var volume = four_procedures()
  saved = images_of(volume, [0, 1, 2])
  volume.write("/a/steps", "new")
  volume.unplug(0)
  expect_refused(edit volume, saved[0], :out_of_date)

  var second = Volume.mount(saved)
  for _ in 0..2 { second.write("/a/note", "x") }
  expect volume.plug_in(second.image(0)) == 0
  expect text_at(volume, "/a/steps") == "old" and not volume.report([0, 1, 2]).may_omit_losses
}
