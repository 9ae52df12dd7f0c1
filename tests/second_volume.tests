// Drives come back from another volume, which did more to them than write files.
import drives { Repair, Report, Volume }
import ./support/helpers {
  bring_back, carried_away, four_procedures, mounted, names_in, new_volume, view_of,
}

test "groups that were renamed or removed elsewhere are gone once every drive is back" {
  var volume = four_procedures()
  var elsewhere = carried_away(edit volume)
  elsewhere.remove_tree("/b")
  elsewhere.rename("/a", "/north/a")
  elsewhere.set_copies("/v", each(1, 3))
  bring_back(edit volume, elsewhere, each([0, 1, 2], [2, 1, 0]))

  expect view_of(volume) == view_of(elsewhere) and volume.short_groups() == []
  expect volume.report([0, 1, 2]) == elsewhere.report([0, 1, 2])
  expect volume.read("/b/steps") fails :not_found
}

test "a group that may have been declared elsewhere is never said not to exist" {
  var volume = four_procedures()
  var elsewhere = carried_away(edit volume)
  elsewhere.write("/b/steps", "new")
  elsewhere.declare("/d")
  expect elsewhere.holders("/d") == [2]

  // Drive 0 was told of that change, and drive 1 wasn't.
  bring_back(edit volume, elsewhere, [each(0, 1)])
  expect volume.list("/d") fails :unavailable
  report = volume.report(volume.present_drives())
  expect report.may_omit_losses and report.lost.has("/c")
}

test "that holds even if the group's drive was given up before the news came" {
  var volume = four_procedures()
  var elsewhere = carried_away(edit volume)
  elsewhere.declare("/d")
  bring_back(edit volume, elsewhere, [1])
  expect (if each(false, true) { volume.retire(2) } else { volume.replace(2, 10_000) }) is none

  bring_back(edit volume, elsewhere, [0])
  expect volume.list("/d") fails :unavailable
  expect volume.repair() == Repair { lost: ["/c"], short: [], may_omit_losses: true }
}

test "a group takes the place of remembered ones above or inside its path" {
  var volume = new_volume(2)
  for group in ["/p", "/q/one", "/q/two", "/kept"] { volume.declare(group) }
  var elsewhere = carried_away(edit volume)
  for group in ["/p", "/q/one", "/q/two"] { elsewhere.remove(group) }
  for group in ["/p/one", "/p/two", "/q"] { elsewhere.declare(group, copies: 2) }

  bring_back(edit volume, elsewhere, [each(0, 1)])
  expect names_in(volume, "/") == ["kept", "p", "q"]
  expect names_in(volume, "/p") == ["one", "two"] and names_in(volume, "/q") == []
}

test "a volume learns of drives that were added and retired elsewhere" {
  var volume = four_procedures()
  var elsewhere = carried_away(edit volume)
  expect elsewhere.add_drive(10_000) == 3 and elsewhere.retire(2) is none
  (first, rest) = each((0, [1, 3]), (3, [0, 1]))
  bring_back(edit volume, elsewhere, [first])
  expect volume.missing_drives() == rest

  bring_back(edit volume, elsewhere, rest)
  expect volume.report([0, 1, 3]) == elsewhere.report([0, 1, 3])
  volume.declare("/d", copies: 3)
  expect mounted(volume, [0, 1, 3]).set_aside == []
}

// Makes /a outgrow drive 0, which has only drive 1 beside it.
fn move_a_to_drive_1(edit elsewhere: Volume) {
  elsewhere.write("/a/large", "x".repeat(1500))
  expect elsewhere.holders("/a") == [1]
}

fn small_and_large_drives() -> Volume {
  var volume = Volume.format(7, [1000, 10_000, 1000])
  volume.declare("/b")
  volume.declare("/a")
  expect volume.holders("/a") == [0] and volume.holders("/b") == [1]
  volume
}

test "a group that moved between two loose drives is lost until its new drive is back" {
  var volume = small_and_large_drives()
  var elsewhere = Volume.mount([volume.unplug(0), volume.unplug(1)])
  move_a_to_drive_1(edit elsewhere)
  bring_back(edit volume, elsewhere, [0])
  expect volume.report([0, 2]) == Report { served: [], lost: ["/a", "/b"], may_omit_losses: false }

  bring_back(edit volume, elsewhere, [1])
  expect volume.holders("/a") == [1] and volume.read("/a/large").size == 1500
}

test "a group that moved to a copy of a present drive is named as lost, if that goes unnoticed" {
  var volume = small_and_large_drives()
  var elsewhere = Volume.mount([volume.unplug(0), copy volume.image(1)])
  move_a_to_drive_1(edit elsewhere)
  expect volume.plug_in(elsewhere.image(0)) fails :outdates_drive

  for n in 0..5 { volume.write("/b/steps", "{n}") }
  bring_back(edit volume, elsewhere, [0])
  expect volume.read("/a/large") fails :unavailable
  expect volume.repair() == Repair { lost: ["/a"], short: [], may_omit_losses: false }
}
