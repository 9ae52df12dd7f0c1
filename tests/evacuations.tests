// A drive is retired while it's present, so its copies move to the others.
import drives { Report, Volume }
import ./support/helpers {
  first_is_old, four_procedures, group_counts, images_of, mounted, new_volume, text_at, view_of,
  with_damage,
}

test "a retired drive's copies move, and the others are a whole volume" {
  var volume = four_procedures()
  saved = images_of(volume, [0, 1])
  expect volume.retire(0) is none
  expect volume.present_drives() == [1, 2] and volume.missing_drives() == []
  expect volume.short_groups() == []
  expect volume.holders("/v") == [1, 2] and volume.holders("/a").size == 1

  volume = Volume.mount([saved[0]] + volume.unmount())
  expect volume.set_aside == first_is_old and volume.missing_drives() == []
  expect volume.report([1, 2])
    == Report { served: ["/a", "/b", "/c", "/v"], lost: [], may_omit_losses: false }
  expect view_of(volume) == view_of(four_procedures())
  expect volume.read("/z") fails :not_found
  expect Volume.mount([saved[each(0, 1)], copy volume.image(each(1, 2))]).set_aside == first_is_old

  expect volume.declare("/d", copies: 3) fails :bad_copies
  volume.declare("/d", copies: 2)
  expect volume.unplug(0) fails :no_such_drive
  expect volume.replace(0, 10_000) fails :no_such_drive
  expect volume.retire(0) fails :no_such_drive
  expect volume.add_drive(10_000) == 3
  expect text_at(Volume.mount([saved[0]]), "/a/steps") == "old"
}

test "a present drive can't be retired while another is missing" {
  var volume = four_procedures()
  volume.unplug(2)
  expect volume.retire(0) fails :drive_missing
}

test "a group that's on every other drive stays short until there's a drive for it" {
  var volume = four_procedures()
  volume.set_copies("/v", 3)
  _ = volume.retire(2)
  if each(false, true) { volume = mounted(volume, [0, 1]) }
  expect volume.holders("/v") == [0, 1] and volume.short_groups() == ["/v"]
  volume.write("/v/steps", "new")

  _ = volume.add_drive(10_000)
  expect volume.repair().short == [] and volume.holders("/v") == [0, 1, 3]
  for number in [3, 1] { _ = volume.retire(number) }
  expect mounted(volume, [0]).report([0])
    == Report { served: ["/a", "/b", "/c", "/v"], lost: [], may_omit_losses: false }
  expect volume.retire(0) fails :no_drives
}

test "a drive can't be retired while one of its groups has a damaged copy anywhere" {
  var whole = four_procedures()
  whole.write("/v/steps", "vital")
  var volume = with_damage(whole, 1, "vital")
  expect volume.retire(each(0, 1)) fails :needs_repair
  expect volume.retire(2) is none
  expect volume.write("/v/steps", "new") fails :needs_repair
  expect mounted(volume, [0, 1]).write("/v/steps", "new") fails :needs_repair
}

test "a retirement is refused whole if one copy finds no room" {
  var volume = new_volume(2)
  for group in ["/a", "/b", "/c"] {
    volume.declare(group)
    volume.write("{group}/f", group.pad_end(3000))
  }

  expect volume.holders("/a") == [0] and volume.holders("/c") == [0]
  before = images_of(volume, [0, 1])
  expect volume.retire(0) fails :no_room
  expect images_of(volume, [0, 1]) == before

  _ = volume.add_drive(10_000)
  _ = volume.retire(0)
  for group in ["/a", "/b", "/c"] { expect text_at(volume, "{group}/f") == group.pad_end(3000) }
}

test "the largest copy is placed first" {
  (large, small) = each(("/a", "/b"), ("/b", "/a"))
  var volume = new_volume(1)
  for group in ["/a", "/b"] {
    volume.declare(group)
    volume.write("{group}/f", "x".repeat(if group == large { 3000 } else { 1000 }))
  }

  // The small one would take the roomier drive, and then the large one would fit nowhere.
  for capacity in [4000, 2000] { _ = volume.add_drive(capacity) }
  _ = volume.retire(0)
  expect volume.holders(large) == [1] and volume.holders(small) == [2]
}

test "copies that move to one drive pay only once for the directory that they share" {
  // The header takes 80 bytes, the directory 11 and each group 11, so 113 are needed.
  for capacity in [128, 129] {
    var volume = new_volume(1)
    for group in ["/north/a", "/north/b"] { volume.declare(group) }
    _ = volume.add_drive(capacity)
    if capacity == 128 {
      expect volume.retire(0) fails :no_room
    } else {
      expect volume.retire(0) is none and volume.usage().drives[0].room == 0
    }
  }
}

test "each copy is placed as if the ones before it were already there" {
  var volume = new_volume(1)
  for n in 0..10 { volume.declare("/g{n}") }
  for capacity in [10_000, 50_000] { _ = volume.add_drive(capacity) }
  _ = volume.retire(0)
  expect group_counts(volume) == [5, 5]
}

test "retiring the drives that knew of an unsettled loss doesn't settle it" {
  var volume = four_procedures()
  volume.unplug(0)
  loose = volume.unplug(1)
  expect (if each(false, true) { volume.retire(0) } else { volume.replace(0, 10_000) }) is none
  volume = Volume.mount(volume.unmount() + [loose])
  _ = volume.add_drive(10_000)
  for number in volume.present_drives() {
    if number != 3 { expect volume.retire(number) is none }
  }

  volume = mounted(volume, [3])
  expect volume.report([3]).may_omit_losses and volume.read("/a/steps") fails :unavailable
}
