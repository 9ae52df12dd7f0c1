// A replacement is unsettled until a repair has given its account.
import drives { Repair, Report, Volume }
import ./support/helpers { all_clear, mounted, remounted, text_at, three_procedures, warning }

// Drive 0 is replaced while drive 1 is loose, and then all three are mounted.
fn unsettled() -> Volume {
  var volume = three_procedures()
  volume.unplug(0)
  loose = volume.unplug(1)
  expect volume.replace(0, 10_000) is none
  Volume.mount(volume.unmount() + [loose])
}

fn expect_warning(volume: Volume, served: List<Text>) {
  expect volume.set_aside == []
  expect volume.report([0, 1, 2]) == Report { served, lost: [], may_omit_losses: true }
  expect volume.read("/a/steps") fails :unavailable
  expect text_at(volume, "/b/steps") == "steps of /b"
}

fn expect_settled(volume: Volume, served: List<Text>) {
  expect volume.set_aside == []
  expect volume.report([0, 1, 2]) == Report { served, lost: [], may_omit_losses: false }
  expect volume.read("/a/steps") fails :not_found
}

test "a mount of every drive warns of a replacement that gave no account" {
  expect_warning(unsettled(), ["/b", "/c"])
}

test "the next repair warns too, and settles it for later mounts" {
  var volume = unsettled()
  expect volume.repair() == warning
  expect_settled(volume, ["/b", "/c"])

  volume = remounted(volume)
  expect_settled(volume, ["/b", "/c"])
  expect volume.repair() == all_clear
}

test "the warning lasts through changes, compactions and mounts" {
  var volume = unsettled()
  volume.declare("/d")
  for n in 0..1000 { volume.write("/d/steps", "{n}") }
  if each(false, true) {
    for n in 0..1000 {
      for group in ["/b", "/c"] { volume.write("{group}/log", "{n}") }
    }
  }

  for _ in 0..3 {
    volume = remounted(volume)
    expect_warning(volume, ["/b", "/c", "/d"])
  }
}

test "a replacement beside a lone drive is unsettled too" {
  images = three_procedures().unmount()
  var alone = Volume.mount([images[2]])
  expect alone.replace(0, 10_000) is none
  expect_warning(Volume.mount(alone.unmount() + [images[1]]), ["/b", "/c"])
}

test "a drive that was replaced twice, by drives that never met, still leaves a warning" {
  var first = mounted(three_procedures(), [2]), second = mounted(three_procedures(), [1])
  expect first.replace(0, 10_000) is none and second.replace(0, 10_000) is none
  expect_warning(Volume.mount(second.unmount() + [copy first.image(2)]), ["/b", "/c"])

  // Now drive 2 knows of a later drive 0 than the one that's mounted.
  first.unplug(0)
  expect first.replace(0, 10_000) is none
  second = mounted(three_procedures(), [1])
  expect second.replace(0, 10_000) is none
  var volume = Volume.mount(second.unmount() + [copy first.image(2)])
  expect volume.missing_drives() == [0] and volume.replace(0, 10_000) == warning
}

test "a volume that kept running names its losses, which settles them" {
  var volume = three_procedures()
  for number in [0, 1] { volume.unplug(number) }
  expect volume.replace(0, 10_000) is none
  expect volume.report([0, 2])
    == Report { served: ["/c"], lost: ["/a", "/b"], may_omit_losses: false }
  expect volume.replace(1, 10_000) == Repair { ..all_clear, lost: ["/a", "/b"] }
  expect_settled(remounted(volume), ["/c"])
}

test "drives that were only unplugged leave nothing to settle" {
  var volume = three_procedures()
  loose = [volume.unplug(0), volume.unplug(1)]
  volume = Volume.mount(volume.unmount() + loose)
  expect volume.report([0, 1, 2])
    == Report { served: ["/a", "/b", "/c"], lost: [], may_omit_losses: false }
  expect volume.read("/z") fails :not_found
}

test "no call denies that a group exists while a replacement is unsettled" {
  var volume = unsettled()
  path = each("/a", "/a/steps")
  expect volume.read(path) fails :unavailable
  expect volume.list(path) fails :unavailable
  expect volume.holders(path) fails :unavailable
  expect volume.write(path, "x") fails :unavailable
  expect volume.make_folder(path) fails :unavailable
  expect volume.set_copies(path, 2) fails :unavailable
  expect volume.rename(path, "/z") fails :unavailable
  expect volume.remove(path) fails :unavailable
  expect volume.remove_tree(path) fails :unavailable
}

test "a lost group's path can be used again, and the warning stays" {
  var volume = unsettled()
  volume.declare("/a")
  expect volume.read("/a/steps") fails :not_found
  volume = remounted(volume)
  expect volume.repair() == warning
}

// These were saved before a header could say that it's unsettled, so don't make them again. They're
// `three_procedures` as it starts, after drive 0 is replaced while 1 is loose, and after 1 is too.
const old_whole = embed "old_images/whole/"
const old_unsettled = embed "old_images/unsettled/"
const old_settled = embed "old_images/settled/"

test "old images with nothing to settle mount as they did" {
  whole = Volume.mount(old_whole.map(((_, image)) => copy image))
  expect text_at(whole, "/a/steps") == "steps of /a"
  expect whole.read("/z") fails :not_found

  // They're what it writes today, but that drive 0's header now hears of the others' changes.
  (images, today) = (whole.unmount(), three_procedures().unmount())
  expect images == old_whole.map(((_, image)) => copy image) and images[1..] == today[1..]
  expect images[0][12..64] == today[0][12..64] and images[0][96..] == today[0][96..]
  expect_settled(Volume.mount(old_settled.map(((_, image)) => copy image)), ["/c"])
}

test "old images warn of a replacement that one of them missed, even after it has caught up" {
  var volume = Volume.mount(old_unsettled.map(((_, image)) => copy image))
  expect_warning(volume, ["/b", "/c"])

  volume.write(each("/b/log", "/c/log"), "x")
  volume = remounted(volume)
  expect_warning(volume, ["/b", "/c"])
  expect volume.repair() == warning
  expect_settled(remounted(volume), ["/b", "/c"])
}

test "an old image that missed a replacement still warns once it has witnessed a change to it" {
  var volume = Volume.mount(old_unsettled.map(((_, image)) => copy image))
  volume.declare("/d")
  expect volume.holders("/d") == [0]
  expect_warning(remounted(volume), ["/b", "/c", "/d"])
}
