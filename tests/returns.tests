// A drive is plugged back in after another was replaced or retired, so a repair is still owed.
import drives { Repair, Report, Volume }
import ./support/helpers { all_clear, four_procedures, mounted, names_in, text_at, warning }

// Drive 0 is given up while drive 1 is loose, and then 1 is plugged back in.
fn without_drive_0(take volume: Volume, is_retired: Bool) -> Volume {
  if volume.present_drives().has(0) { volume.unplug(0) }
  loose = volume.unplug(1)
  expect (if is_retired { volume.retire(0) } else { volume.replace(0, 10_000) }) is none
  expect volume.plug_in(loose) == 1 and volume.missing_drives() == []
  volume
}

test "the last drive's return repairs nothing, and a lost group is named until a repair has" {
  var volume = without_drive_0(four_procedures(), is_retired: each(false, true))
  expect volume.report([1, 2])
    == Report { served: ["/b", "/c", "/v"], lost: ["/a"], may_omit_losses: false }
  expect volume.read("/a/steps") fails :unavailable
  expect volume.short_groups() == ["/a", "/v"]
  expect mounted(volume, volume.present_drives()).read("/a/steps") fails :unavailable

  expect volume.repair() == Repair { ..all_clear, lost: ["/a"] }
  expect mounted(volume, volume.present_drives()).repair() == all_clear
}

test "a volume that can't name what was lost keeps warning with every drive back" {
  var volume = without_drive_0(mounted(four_procedures(), [1, 2]), is_retired: each(false, true))
  for number in volume.present_drives() {
    expect volume.plug_in(volume.unplug(number)) == number
    expect volume.report([]).may_omit_losses
    expect volume.read("/a/steps") fails :unavailable
  }

  expect volume.repair() == warning
}

test "drives can be added, retired and evened out around a lost group" {
  var volume = without_drive_0(four_procedures(), is_retired: each(false, true))
  expect volume.add_drive(10_000) == 3
  expect volume.even_out() == ["/b"]
  expect volume.retire(2) is none and text_at(volume, "/c/steps") == "old"
  expect volume.repair() == Repair { ..all_clear, lost: ["/a"] }
}

test "a lost group keeps its path until it's renamed or removed" {
  var volume = without_drive_0(four_procedures(), is_retired: false)
  expect volume.declare("/a") fails :already_exists
  expect volume.write("/a/steps", "new") fails :unavailable
  expect volume.set_copies("/a", 2) fails :unavailable
  volume.rename("/a", "/gone/a")
  expect volume.report([0, 1, 2]).lost == ["/gone/a"]

  volume.remove_tree("/gone/a")
  expect names_in(volume, "/") == ["b", "c", "v"] and volume.repair() == all_clear
}
