// Drives come back from another volume, which did more to them than write files.
import drives { Repair, Report, Volume }
import ./support/helpers {
  all_clear, four_procedures, mounted, names_in, new_volume, text_at, view_of,
}

// Unplugs every drive, and mounts them as a second volume.
fn carried_away(edit volume: Volume) -> Volume {
  var images = List<List<u8>>()
  for number in volume.present_drives() { images.push(volume.unplug(number)) }
  Volume.mount(images)
}

fn bring_back(edit volume: Volume, elsewhere: Volume, numbers: [Int]) {
  for number in numbers { expect volume.plug_in(elsewhere.image(number)) == number }
}

test "groups that were renamed or removed elsewhere are gone once every drive is back" {
  var volume = four_procedures()
  var elsewhere = carried_away(edit volume)
  elsewhere.remove_tree("/b")
  elsewhere.rename("/a", "/north/a")
  elsewhere.set_copies("/v", each(1, 3))
  bring_back(edit volume, elsewhere, each([0, 1, 2], [2, 1, 0]))

  expect view_of(volume) == view_of(elsewhere) and volume.short_groups() == []
  expect volume.report([0, 1, 2]) == elsewhere.report([0, 1, 2])
  expect volume.read("/b/steps") fails :not_found
}

test "a group that may have been declared elsewhere is never said not to exist" {
  var volume = four_procedures()
  var elsewhere = carried_away(edit volume)
  elsewhere.write("/b/steps", "new")
  elsewhere.declare("/d")
  expect elsewhere.holders("/d") == [2]

  // Drive 0 was told of that change, and drive 1 wasn't.
  bring_back(edit volume, elsewhere, [each(0, 1)])
  expect volume.list("/d") fails :unavailable
  report = volume.report(volume.present_drives())
  expect report.may_omit_losses and report.lost.has("/c")
}

test "that holds even if the group's drive was given up before the news came" {
  var volume = four_procedures()
  var elsewhere = carried_away(edit volume)
  elsewhere.declare("/d")
  bring_back(edit volume, elsewhere, [1])
  expect (if each(false, true) { volume.retire(2) } else { volume.replace(2, 10_000) }) is none

  bring_back(edit volume, elsewhere, [0])
  expect volume.list("/d") fails :unavailable
  expect volume.repair() == Repair { lost: ["/c"], short: [], may_omit_losses: true }
}

test "a group takes the place of remembered ones above or inside its path" {
  var volume = new_volume(2)
  for group in ["/p", "/q/one", "/q/two", "/kept"] { volume.declare(group) }
  var elsewhere = carried_away(edit volume)
  for group in ["/p", "/q/one", "/q/two"] { elsewhere.remove(group) }
  for group in ["/p/one", "/p/two", "/q"] { elsewhere.declare(group, copies: 2) }

  bring_back(edit volume, elsewhere, [each(0, 1)])
  expect names_in(volume, "/") == ["kept", "p", "q"]
  expect names_in(volume, "/p") == ["one", "two"] and names_in(volume, "/q") == []
}

test "a volume learns of drives that were added and retired elsewhere" {
  var volume = four_procedures()
  var elsewhere = carried_away(edit volume)
  expect elsewhere.add_drive(10_000) == 3 and elsewhere.retire(2) is none
  (first, rest) = each((0, [1, 3]), (3, [0, 1]))
  bring_back(edit volume, elsewhere, [first])
  expect volume.missing_drives() == rest

  bring_back(edit volume, elsewhere, rest)
  expect volume.report([0, 1, 3]) == elsewhere.report([0, 1, 3])
  volume.declare("/d", copies: 3)
  expect mounted(volume, [0, 1, 3]).set_aside == []
}

test "a drive that was given up elsewhere leaves a repair owed here" {
  var volume = four_procedures()
  var elsewhere = Volume.mount([volume.unplug(0)])
  given_up = volume.unplug(2)
  expect (if each(false, true) { elsewhere.retire(2) } else { elsewhere.replace(2, 10_000) })
    is none
  bring_back(edit volume, elsewhere, [0])
  expect volume.plug_in(given_up) fails :out_of_date
  bring_back(edit volume, elsewhere, elsewhere.present_drives()[1..])
  expect volume.missing_drives() == [] and volume.read("/c/steps") fails :unavailable
  expect volume.repair() == Repair { lost: ["/c"], short: [], may_omit_losses: true }

  // Drive 1 missed it, and has been told too.
  expect not mounted(volume, volume.present_drives()).report([]).may_omit_losses
}

// Makes /a outgrow drive 0, which has only drive 1 beside it.
fn move_a_to_drive_1(edit elsewhere: Volume) {
  elsewhere.write("/a/large", "x".repeat(1500))
  expect elsewhere.holders("/a") == [1]
}

fn small_and_large_drives() -> Volume {
  var volume = Volume.format(7, [1000, 10_000, 1000])
  volume.declare("/b")
  volume.declare("/a")
  expect volume.holders("/a") == [0] and volume.holders("/b") == [1]
  volume
}

test "a group that moved between two loose drives is lost until its new drive is back" {
  var volume = small_and_large_drives()
  var elsewhere = Volume.mount([volume.unplug(0), volume.unplug(1)])
  move_a_to_drive_1(edit elsewhere)
  bring_back(edit volume, elsewhere, [0])
  expect volume.report([0, 2]) == Report { served: [], lost: ["/a", "/b"], may_omit_losses: false }

  bring_back(edit volume, elsewhere, [1])
  expect volume.holders("/a") == [1] and volume.read("/a/large").size == 1500
}

test "a group that moved to a copy of a present drive is named as lost, if that goes unnoticed" {
  var volume = small_and_large_drives()
  var elsewhere = Volume.mount([volume.unplug(0), copy volume.image(1)])
  move_a_to_drive_1(edit elsewhere)
  expect volume.plug_in(elsewhere.image(0)) fails :outdates_drive

  for n in 0..5 { volume.write("/b/steps", "{n}") }
  bring_back(edit volume, elsewhere, [0])
  expect volume.read("/a/large") fails :unavailable
  expect volume.repair() == Repair { lost: ["/a"], short: [], may_omit_losses: false }
}

// Drives 1 and 2 are given up in a second volume, which can't name their groups.
fn after_losses_elsewhere(is_retired: Bool) -> Volume {
  var volume = four_procedures()
  var elsewhere = Volume.mount([volume.unplug(0)])
  for number in [1, 2] {
    volume.unplug(number)
    _ = if is_retired { elsewhere.retire(number) } else { elsewhere.replace(number, 10_000) }
  }

  bring_back(edit volume, elsewhere, elsewhere.present_drives())
  volume
}

test "groups whose drives were given up elsewhere are kept until a repair here names them" {
  is_retired = each(false, true)
  var volume = after_losses_elsewhere(is_retired)
  expect volume.missing_drives() == []
  expect volume.report([0])
    == Report { served: ["/a", "/v"], lost: ["/b", "/c"], may_omit_losses: false }
  expect volume.read("/b/steps") fails :unavailable
  expect volume.declare("/b") fails :already_exists
  expect volume.read("/z") fails :not_found

  short: List<Text> = if is_retired { ["/v"] } else { [] }
  expect volume.repair() == Repair { lost: ["/b", "/c"], short, may_omit_losses: false }
  expect volume.read("/b/steps") fails :not_found
}

test "a group whose drive was given up here is kept, though a repair elsewhere has settled that" {
  var volume = four_procedures()
  volume.unplug(0)
  loose = volume.unplug(2)
  expect (if each(false, true) { volume.retire(0) } else { volume.replace(0, 10_000) }) is none
  expect volume.plug_in(loose) == 2

  var elsewhere = carried_away(edit volume)
  _ = elsewhere.repair()
  bring_back(edit volume, elsewhere, elsewhere.present_drives())
  expect volume.read("/a/steps") fails :unavailable
  expect volume.repair() == Repair { lost: ["/a"], short: [], may_omit_losses: false }
}

test "a group that was renamed elsewhere isn't a loss, if no drive was given up" {
  var volume = four_procedures()
  var elsewhere = carried_away(edit volume)
  elsewhere.rename("/a", "/z")
  bring_back(edit volume, elsewhere, [0, 1, 2])
  expect volume.read("/a/steps") fails :not_found
  expect text_at(volume, "/z/steps") == "old" and volume.report([0, 1, 2]).lost == []
  expect volume.repair() == all_clear
}

test "until its next account, a volume that lost drives keeps even a group that was renamed" {
  var volume = after_losses_elsewhere(is_retired: false)
  volume.remove_tree("/c")
  has_given_account = each(false, true)
  if has_given_account { expect volume.repair().lost == ["/b"] }

  var elsewhere = carried_away(edit volume)
  elsewhere.rename("/a", "/z")
  bring_back(edit volume, elsewhere, [0, 1, 2])
  expect volume.repair().lost == if has_given_account { [] } else { ["/a", "/b"] }
}

test "a group is kept if it was lost with a drive that only the second volume ever had" {
  var volume = four_procedures()
  var elsewhere = carried_away(edit volume)
  expect elsewhere.add_drive(10_000) == 3 and elsewhere.even_out() == ["/b"]
  elsewhere.unplug(3)
  expect elsewhere.retire(3)?.lost == ["/b"]
  bring_back(edit volume, elsewhere, [0, 1, 2])
  expect volume.repair() == Repair { lost: ["/b"], short: [], may_omit_losses: false }
}
