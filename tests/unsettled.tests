// A replacement is unsettled until a repair has given its account.
import drives { Repair, Report, Volume }
import ./support/helpers {
  all_clear, expect_settled, expect_unsettled, mounted, remounted, three_procedures, warning,
}

// Drive 0 is replaced while drive 1 is loose, and then all three are mounted.
fn unsettled() -> Volume {
  var volume = three_procedures()
  volume.unplug(0)
  loose = volume.unplug(1)
  expect volume.replace(0, 10_000) is none
  Volume.mount(volume.unmount() + [loose])
}

test "a mount of every drive warns of a replacement that gave no account" {
  expect_unsettled(unsettled(), ["/b", "/c"])
}

test "the next repair warns too, and settles it for later mounts" {
  var volume = unsettled()
  expect volume.repair() == warning
  expect_settled(volume, ["/b", "/c"])

  volume = remounted(volume)
  expect_settled(volume, ["/b", "/c"])
  expect volume.repair() == all_clear
}

test "the warning lasts through changes, compactions and mounts" {
  var volume = unsettled()
  volume.declare("/d")
  for n in 0..1000 { volume.write("/d/steps", "{n}") }
  if each(false, true) {
    for n in 0..1000 {
      for group in ["/b", "/c"] { volume.write("{group}/log", "{n}") }
    }
  }

  for _ in 0..3 {
    volume = remounted(volume)
    expect_unsettled(volume, ["/b", "/c", "/d"])
  }
}

test "a replacement beside a lone drive is unsettled too" {
  images = three_procedures().unmount()
  var alone = Volume.mount([images[2]])
  expect alone.replace(0, 10_000) is none
  expect_unsettled(Volume.mount(alone.unmount() + [images[1]]), ["/b", "/c"])
}

test "a drive that was replaced twice, by drives that never met, still leaves a warning" {
  var first = mounted(three_procedures(), [2]), second = mounted(three_procedures(), [1])
  expect first.replace(0, 10_000) is none and second.replace(0, 10_000) is none
  expect_unsettled(Volume.mount(second.unmount() + [copy first.image(2)]), ["/b", "/c"])

  // Now drive 2 knows of a later drive 0 than the one that's mounted.
  first.unplug(0)
  expect first.replace(0, 10_000) is none
  second = mounted(three_procedures(), [1])
  expect second.replace(0, 10_000) is none
  var volume = Volume.mount(second.unmount() + [copy first.image(2)])
  expect volume.missing_drives() == [0] and volume.replace(0, 10_000) == warning
}

test "a volume that kept running names its losses, which settles them" {
  var volume = three_procedures()
  for number in [0, 1] { volume.unplug(number) }
  expect volume.replace(0, 10_000) is none
  expect volume.report([0, 2])
    == Report { served: ["/c"], lost: ["/a", "/b"], may_omit_losses: false }
  expect volume.replace(1, 10_000) == Repair { ..all_clear, lost: ["/a", "/b"] }
  expect_settled(remounted(volume), ["/c"])
}

test "drives that were only unplugged leave nothing to settle" {
  var volume = three_procedures()
  loose = [volume.unplug(0), volume.unplug(1)]
  volume = Volume.mount(volume.unmount() + loose)
  expect volume.report([0, 1, 2])
    == Report { served: ["/a", "/b", "/c"], lost: [], may_omit_losses: false }
  expect volume.read("/z") fails :not_found
}

test "no call denies that a group exists while a replacement is unsettled" {
  var volume = unsettled()
  path = each("/a", "/a/steps")
  expect volume.read(path) fails :unavailable
  expect volume.list(path) fails :unavailable
  expect volume.holders(path) fails :unavailable
  expect volume.write(path, "x") fails :unavailable
  expect volume.make_folder(path) fails :unavailable
  expect volume.set_copies(path, 2) fails :unavailable
  expect volume.rename(path, "/z") fails :unavailable
  expect volume.remove(path) fails :unavailable
  expect volume.remove_tree(path) fails :unavailable
}

test "a lost group's path can be used again, and the warning stays" {
  var volume = unsettled()
  volume.declare("/a")
  expect volume.read("/a/steps") fails :not_found
  volume = remounted(volume)
  expect volume.repair() == warning
}
