// A procedure is corrected, and an image from before that is mounted with the other drives.
import drives { SetAside, Volume }
import ./support/helpers { first_is_old, images_of, mounted, text_at, three_procedures }

fn correct_c_and_b(edit volume: Volume) {
  volume.write("/c/steps", "new")
  volume.write("/b/steps", "new")
}

// Writes notes in /c, and returns the image of its drive.
fn with_notes(take volume: Volume, count: Int) -> List<u8> {
  for n in 1..=count { volume.write("/c/note", "note {n}") }
  volume.unplug(2)
}

fn expect_c_out_of_date(take image: List<u8>, take others: List<List<u8>>) {
  volume = Volume.mount([image] + others)
  expect volume.set_aside == first_is_old
  expect volume.read("/c/steps") fails :unavailable
}

test "an image that lacks a correction is out of date, though no other drive has changed" {
  var volume = three_procedures()
  saved = copy volume.image(2)
  volume.write("/c/steps", "new")
  expect_c_out_of_date(saved, images_of(volume, [0, 1]))
  expect text_at(Volume.mount(images_of(volume, [0, 1]) + [saved]), "/a/steps") == "steps of /a"
  expect text_at(Volume.mount([saved]), "/c/steps") == "steps of /c"
}

test "an image that lacks a newer group is out of date, though no other drive has changed" {
  var volume = three_procedures()
  saved = copy volume.image(0)
  volume.declare("/d")
  volume.write("/d/steps", "new")
  expect volume.holders("/d") == [0]

  again = Volume.mount([saved] + images_of(volume, [1, 2]))
  expect again.set_aside == first_is_old
  expect again.read("/d/steps") fails :unavailable
}

test "changes made alone don't make up for one made while only another drive was missing" {
  var volume = three_procedures()
  var alone = mounted(volume, if each(false, true) { [0, 1, 2] } else { [2] })
  for number in alone.present_drives() {
    if number != 2 { alone.unplug(number) }
  }

  loose = volume.unplug(0)
  correct_c_and_b(edit volume)

  noted = with_notes(alone, each(1, 20))
  expect_c_out_of_date(noted, [loose] + images_of(volume, [1]))

  both = Volume.mount([noted, loose] + volume.unmount())
  expect both.set_aside == first_is_old
  expect text_at(both, "/c/steps") == "new"
}

test "changes made after an unplug don't make up for one made with every drive" {
  var volume = three_procedures()
  var second = mounted(volume, [0, 1, 2])
  correct_c_and_b(edit volume)
  second.unplug(0)
  expect_c_out_of_date(with_notes(second, 20), images_of(volume, [0, 1]))
}

test "a change to an unsettled volume is still one made with every drive" {
  var volume = three_procedures()
  volume.unplug(0)
  loose = volume.unplug(1)
  expect volume.replace(0, 10_000) is none
  volume = Volume.mount(volume.unmount() + [loose])

  second = mounted(volume, [1, 2])
  correct_c_and_b(edit volume)
  expect_c_out_of_date(with_notes(second, 20), images_of(volume, [0, 1]))
}

test "a change doesn't outdate the drives that it left alone, even if it's made alone" {
  var volume = three_procedures()
  saved = images_of(volume, [0, 1])
  volume.write("/c/steps", "new")
  again = Volume.mount(saved + images_of(volume, [2]))
  expect again.set_aside == [] and text_at(again, "/c/steps") == "new"

  noted = Volume.mount([with_notes(mounted(volume, [2]), 20)] + images_of(volume, [0, 1]))
  expect noted.set_aside == [] and text_at(noted, "/c/note") == "note 20"
}

// These were saved before a header counted the changes made alone, so don't make them again.
// They're drives 0, 1 and 2 with no room left, and 2 before it was changed apart and then alone.
const old_full = embed "old_images/full/"

test "old images of full drives mount, and can be changed" {
  images = old_full.map(((_, image)) => copy image)
  var volume = Volume.mount(images)
  expect volume.set_aside == [SetAside { position: 3, reason: :out_of_date }]
  expect volume.usage().drives.map(drive => drive.room) == [0, 0, 0]
  expect text_at(volume, "/c/steps") == "/c, changed alone".pad_end(226, '.')

  volume.write("/c/steps", "x".repeat(226))
  again = Volume.mount(images_of(volume, [2]) + images[..3])
  expect again.set_aside == [SetAside { position: 3, reason: :out_of_date }]
  expect text_at(again, "/c/steps") == "x".repeat(226)
}

test "a drive can be added to old images of full drives" {
  var volume = Volume.mount(old_full.map(((_, image)) => copy image))
  contents = text_at(volume, "/c/steps")
  expect volume.add_drive(10_000) == 3
  expect text_at(mounted(volume, [2]), "/c/steps") == contents
}
