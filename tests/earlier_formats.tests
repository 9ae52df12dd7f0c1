// The images in old_images/ were saved by earlier versions of the package, and still have to work.
import drives { SetAside, Volume }
import ./support/helpers {
  expect_settled, expect_unsettled, images_of, mounted, remounted, text_at, three_procedures,
  warning,
}

// These were saved before a header could say that it's unsettled, so don't make them again. They're
// `three_procedures` as it starts, after drive 0 is replaced while 1 is loose, and after 1 is too.
const old_whole = embed "old_images/whole/"
const old_unsettled = embed "old_images/unsettled/"
const old_settled = embed "old_images/settled/"

// These were saved before a header counted the changes made alone, so don't make them again.
// They're drives 0, 1 and 2 with no room left, and 2 before it was changed apart and then alone.
const old_full = embed "old_images/full/"

fn images_in(folder: [(Str, [u8])]) -> List<List<u8>> { folder.map(((_, image)) => copy image) }

test "old images with nothing to settle mount as they did" {
  whole = Volume.mount(images_in(old_whole))
  expect text_at(whole, "/a/steps") == "steps of /a"
  expect whole.read("/z") fails :not_found

  // They're what it writes today, but that drive 0's header now hears of the others' changes.
  (images, today) = (whole.unmount(), three_procedures().unmount())
  expect images == images_in(old_whole) and images[1..] == today[1..]
  expect images[0][12..64] == today[0][12..64] and images[0][96..] == today[0][96..]
  expect_settled(Volume.mount(images_in(old_settled)), ["/c"])
}

test "old images warn of a replacement that one of them missed, even after it has caught up" {
  var volume = Volume.mount(images_in(old_unsettled))
  expect_unsettled(volume, ["/b", "/c"])

  volume.write(each("/b/log", "/c/log"), "x")
  volume = remounted(volume)
  expect_unsettled(volume, ["/b", "/c"])
  expect volume.repair() == warning
  expect_settled(remounted(volume), ["/b", "/c"])
}

test "an old image that missed a replacement still warns once it has witnessed a change to it" {
  var volume = Volume.mount(images_in(old_unsettled))
  volume.declare("/d")
  expect volume.holders("/d") == [0]
  expect_unsettled(remounted(volume), ["/b", "/c", "/d"])
}

test "old images of full drives mount, and can be changed" {
  images = images_in(old_full)
  var volume = Volume.mount(images)
  expect volume.set_aside == [SetAside { position: 3, reason: :out_of_date }]
  expect volume.usage().drives.map(drive => drive.room) == [0, 0, 0]
  expect text_at(volume, "/c/steps") == "/c, changed alone".pad_end(226, '.')

  volume.write("/c/steps", "x".repeat(226))
  again = Volume.mount(images_of(volume, [2]) + images[..3])
  expect again.set_aside == [SetAside { position: 3, reason: :out_of_date }]
  expect text_at(again, "/c/steps") == "x".repeat(226)
}

test "a drive can be added to old images of full drives" {
  var volume = Volume.mount(images_in(old_full))
  contents = text_at(volume, "/c/steps")
  expect volume.add_drive(10_000) == 3
  expect text_at(mounted(volume, [2]), "/c/steps") == contents
}
