// A running volume remembers the groups of a drive that's given up, here or in a second volume,
// until its own repair names them.
import drives { Repair, Report, Volume }
import ./support/helpers {
  all_clear, bring_back, carried_away, four_procedures, mounted, names_in, text_at, warning,
}

// Drive 0 is given up while drive 1 is loose, and then 1 is plugged back in.
fn without_drive_0(take volume: Volume, is_retired: Bool) -> Volume {
  if volume.present_drives().has(0) { volume.unplug(0) }
  loose = volume.unplug(1)
  expect (if is_retired { volume.retire(0) } else { volume.replace(0, 10_000) }) is none
  expect volume.plug_in(loose) == 1 and volume.missing_drives() == []
  volume
}

test "the last drive's return repairs nothing, and a lost group is named until a repair has" {
  var volume = without_drive_0(four_procedures(), is_retired: each(false, true))
  expect volume.report([1, 2])
    == Report { served: ["/b", "/c", "/v"], lost: ["/a"], may_omit_losses: false }
  expect volume.read("/a/steps") fails :unavailable
  expect volume.short_groups() == ["/a", "/v"]
  expect mounted(volume, volume.present_drives()).read("/a/steps") fails :unavailable

  expect volume.repair() == Repair { ..all_clear, lost: ["/a"] }
  expect mounted(volume, volume.present_drives()).repair() == all_clear
}

test "a volume that can't name what was lost keeps warning with every drive back" {
  var volume = without_drive_0(mounted(four_procedures(), [1, 2]), is_retired: each(false, true))
  for number in volume.present_drives() {
    expect volume.plug_in(volume.unplug(number)) == number
    expect volume.report([]).may_omit_losses
    expect volume.read("/a/steps") fails :unavailable
  }

  expect volume.repair() == warning
}

test "drives can be added, retired and evened out around a lost group" {
  var volume = without_drive_0(four_procedures(), is_retired: each(false, true))
  expect volume.add_drive(10_000) == 3
  expect volume.even_out() == ["/b"]
  expect volume.retire(2) is none and text_at(volume, "/c/steps") == "old"
  expect volume.repair() == Repair { ..all_clear, lost: ["/a"] }
}

test "a lost group keeps its path until it's renamed or removed" {
  var volume = without_drive_0(four_procedures(), is_retired: false)
  expect volume.declare("/a") fails :already_exists
  expect volume.write("/a/steps", "new") fails :unavailable
  expect volume.set_copies("/a", 2) fails :unavailable
  volume.rename("/a", "/gone/a")
  expect volume.report([0, 1, 2]).lost == ["/gone/a"]

  volume.remove_tree("/gone/a")
  expect names_in(volume, "/") == ["b", "c", "v"] and volume.repair() == all_clear
}

test "a drive that was given up elsewhere leaves a repair owed here" {
  var volume = four_procedures()
  var elsewhere = Volume.mount([volume.unplug(0)])
  given_up = volume.unplug(2)
  expect (if each(false, true) { elsewhere.retire(2) } else { elsewhere.replace(2, 10_000) })
    is none
  bring_back(edit volume, elsewhere, [0])
  expect volume.plug_in(given_up) fails :out_of_date
  bring_back(edit volume, elsewhere, elsewhere.present_drives()[1..])
  expect volume.missing_drives() == [] and volume.read("/c/steps") fails :unavailable
  expect volume.repair() == Repair { lost: ["/c"], short: [], may_omit_losses: true }

  // Drive 1 missed it, and has been told too.
  expect not mounted(volume, volume.present_drives()).report([]).may_omit_losses
}

// Drives 1 and 2 are given up in a second volume, which can't name their groups.
fn after_losses_elsewhere(is_retired: Bool) -> Volume {
  var volume = four_procedures()
  var elsewhere = Volume.mount([volume.unplug(0)])
  for number in [1, 2] {
    volume.unplug(number)
    _ = if is_retired { elsewhere.retire(number) } else { elsewhere.replace(number, 10_000) }
  }

  bring_back(edit volume, elsewhere, elsewhere.present_drives())
  volume
}

test "groups whose drives were given up elsewhere are kept until a repair here names them" {
  is_retired = each(false, true)
  var volume = after_losses_elsewhere(is_retired)
  expect volume.missing_drives() == []
  expect volume.report([0])
    == Report { served: ["/a", "/v"], lost: ["/b", "/c"], may_omit_losses: false }
  expect volume.read("/b/steps") fails :unavailable
  expect volume.declare("/b") fails :already_exists
  expect volume.read("/z") fails :not_found

  short: List<Text> = if is_retired { ["/v"] } else { [] }
  expect volume.repair() == Repair { lost: ["/b", "/c"], short, may_omit_losses: false }
  expect volume.read("/b/steps") fails :not_found
}

test "a group whose drive was given up here is kept, though a repair elsewhere has settled that" {
  var volume = four_procedures()
  volume.unplug(0)
  loose = volume.unplug(2)
  expect (if each(false, true) { volume.retire(0) } else { volume.replace(0, 10_000) }) is none
  expect volume.plug_in(loose) == 2

  var elsewhere = carried_away(edit volume)
  _ = elsewhere.repair()
  bring_back(edit volume, elsewhere, elsewhere.present_drives())
  expect volume.read("/a/steps") fails :unavailable
  expect volume.repair() == Repair { lost: ["/a"], short: [], may_omit_losses: false }
}

test "a group that was renamed elsewhere isn't a loss, if no drive was given up" {
  var volume = four_procedures()
  var elsewhere = carried_away(edit volume)
  elsewhere.rename("/a", "/z")
  bring_back(edit volume, elsewhere, [0, 1, 2])
  expect volume.read("/a/steps") fails :not_found
  expect text_at(volume, "/z/steps") == "old" and volume.report([0, 1, 2]).lost == []
  expect volume.repair() == all_clear
}

test "until its next account, a volume that lost drives keeps even a group that was renamed" {
  var volume = after_losses_elsewhere(is_retired: false)
  volume.remove_tree("/c")
  has_given_account = each(false, true)
  if has_given_account { expect volume.repair().lost == ["/b"] }

  var elsewhere = carried_away(edit volume)
  elsewhere.rename("/a", "/z")
  bring_back(edit volume, elsewhere, [0, 1, 2])
  expect volume.repair().lost == if has_given_account { [] } else { ["/a", "/b"] }
}

test "a group is kept if it was lost with a drive that only the second volume ever had" {
  var volume = four_procedures()
  var elsewhere = carried_away(edit volume)
  expect elsewhere.add_drive(10_000) == 3 and elsewhere.even_out() == ["/b"]
  elsewhere.unplug(3)
  expect elsewhere.retire(3)?.lost == ["/b"]
  bring_back(edit volume, elsewhere, [0, 1, 2])
  expect volume.repair() == Repair { lost: ["/b"], short: [], may_omit_losses: false }
}

test "a renamed group is named as lost if a present drive was retired elsewhere, but only here" {
  var volume = four_procedures()
  var elsewhere = carried_away(edit volume)
  elsewhere.rename("/a", "/z")
  expect elsewhere.retire(2) is none
  bring_back(edit volume, elsewhere, [0, 1])
  served: List<Text> = ["/b", "/c", "/v", "/z"]
  expect volume.report([0, 1]) == Report { served, lost: ["/a"], may_omit_losses: false }
  expect volume.read("/a/steps") fails :unavailable
  expect text_at(volume, "/z/steps") == "old"

  fresh = mounted(volume, [0, 1])
  expect fresh.report([0, 1]) == Report { served, lost: [], may_omit_losses: false }
  expect fresh.read("/a/steps") fails :not_found
  expect volume.repair() == Repair { ..all_clear, lost: ["/a"] }
}
