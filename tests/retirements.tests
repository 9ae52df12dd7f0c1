// A drive is retired while it's missing. evacuations.tests retires those that are present.
import drives { Repair, Report, Volume }
import ./support/helpers {
  all_clear, first_is_old, four_procedures, images_of, mounted, new_volume, remounted, text_at,
  warning,
}

test "retiring the one missing drive repairs the volume on those that are left" {
  var volume = four_procedures()
  volume.unplug(0)
  expect volume.retire(0) == Repair { ..all_clear, lost: ["/a"] }
  if each(false, true) { volume = remounted(volume) }

  expect volume.holders("/v") == [1, 2] and volume.drive_count() == 2
  volume.write("/v/steps", "new")
  volume.declare("/d")
  expect volume.read("/a/steps") fails :not_found
}

test "retiring a drive that wasn't mounted warns that losses may be omitted" {
  expect mounted(four_procedures(), [1, 2]).retire(0) == warning
}

// Drive 0 is retired while drive 1 is loose, and then 1 and 2 are mounted.
fn unsettled() -> Volume {
  var volume = four_procedures()
  volume.unplug(0)
  loose = volume.unplug(1)
  expect volume.retire(0) is none and volume.missing_drives() == [1]
  expect volume.read("/a/steps") fails :unavailable
  Volume.mount(volume.unmount() + [loose])
}

fn expect_warning(volume: Volume) {
  expect volume.missing_drives() == [] and volume.set_aside == []
  expect volume.report(volume.present_drives())
    == Report { served: ["/b", "/c", "/v"], lost: [], may_omit_losses: true }
  expect volume.read("/a/steps") fails :unavailable
}

test "a retirement is unsettled until a repair, if another drive is missing" {
  var volume = unsettled()
  expect_warning(volume)
  for group in ["/b", "/c"] { volume.write("{group}/steps", "new") }
  volume = remounted(volume)
  expect_warning(volume)

  expect volume.repair() == warning and volume.holders("/v") == [1, 2]
  expect remounted(volume).read("/a/steps") fails :not_found
}

test "a retirement stays unsettled while drives come and go" {
  var volume = unsettled()
  expect volume.add_drive(10_000) == 3 and volume.retire(1) is none
  volume = mounted(volume, [2, 3])
  expect_warning(volume)

  expect volume.repair() == warning and volume.holders("/v") == [2, 3]
  expect volume.read("/a/steps") fails :not_found
  expect remounted(volume).read("/a/steps") fails :not_found
}

test "a volume that kept running names the losses of all the drives that it retired" {
  var volume = four_procedures()
  for number in [0, 1] { volume.unplug(number) }
  expect volume.retire(0) is none
  account = if each(false, true) { volume.retire(1) } else { volume.replace(1, 10_000) }
  expect account == Repair { ..all_clear, lost: ["/a", "/b", "/v"] }
  expect remounted(volume).repair() == all_clear
}

test "a drive that was retired can't rejoin, however much it did alone" {
  var volume = four_procedures()
  var alone = Volume.mount([volume.unplug(0)])
  _ = volume.retire(0)
  for n in 0..20 { alone.write("/a/steps", "{n}") }
  expect Volume.mount(alone.unmount() + [copy volume.image(each(1, 2))]).set_aside == first_is_old
}

test "a drive that two others each retired, while they were apart, still leaves a warning" {
  var first = mounted(four_procedures(), [2]), second = mounted(four_procedures(), [1])
  expect first.retire(0) is none and second.retire(0) is none
  expect_warning(Volume.mount(first.unmount() + second.unmount()))
}

test "a drive stays retired, though one that was apart replaced it" {
  var first = mounted(four_procedures(), [2]), second = mounted(four_procedures(), [1])
  expect first.retire(0) is none and second.replace(0, 10_000) is none
  volume = Volume.mount(second.unmount() + first.unmount())
  expect volume.set_aside == first_is_old and volume.present_drives() == [1, 2]
  expect volume.missing_drives() == [] and volume.read("/a/steps") fails :unavailable
}

test "a retirement warns even if only an image that's set aside knows of it" {
  var volume = four_procedures()
  var old_image = mounted(volume, [2])
  volume.write("/c/steps", "new")
  expect old_image.retire(0) is none

  again = Volume.mount(old_image.unmount() + volume.unmount())
  expect again.present_drives() == [1, 2] and text_at(again, "/c/steps") == "new"
  expect again.read("/a/steps") fails :unavailable
}

test "a retired drive that starts a new volume can't be mounted with the first" {
  var volume = new_volume(2)
  var other = Volume.mount([volume.unplug(0)])
  _ = volume.retire(0)
  _ = other.retire(1)
  expect Volume.mount(other.unmount() + volume.unmount()) fails :no_drives
}

test "a change to the drives in service is one made with every drive" {
  var volume = four_procedures()
  volume.unplug(0)
  var apart = mounted(volume, [1, 2])
  _ = volume.retire(0)
  for n in 0..20 { apart.write("/c/steps", "{n}") }
  expect Volume.mount(images_of(apart, [2]) + images_of(volume, [1])).set_aside == first_is_old
}

test "a retired drive's number is no drive's, and isn't used again" {
  var volume = four_procedures()
  volume.unplug(2)
  _ = volume.retire(2)
  number = each(-1, 2, 3)
  expect volume.unplug(number) fails :no_such_drive
  expect volume.replace(number, 10_000) fails :no_such_drive
  expect volume.retire(number) fails :no_such_drive
  expect volume.image(number) fails :no_such_drive
  expect volume.report([number]) fails :no_such_drive
  expect volume.declare("/d", copies: 3) fails :bad_copies
  expect volume.set_copies("/v", 3) fails :bad_copies
  expect remounted(volume).add_drive(10_000) == 3
}

test "a retirement needs some other drive to record it" {
  var volume = new_volume(2)
  for number in [0, 1] { volume.unplug(number) }
  expect volume.retire(0) fails :no_drives
  expect volume.missing_drives() == [0, 1]
}
