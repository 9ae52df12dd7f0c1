// An account names the groups that still have a copy, but no whole one.
import drives { Repair }
import ./support/helpers { all_clear, damage_file, four_procedures, remounted, text_at }

test "a group whose only copy left is damaged is named as unreadable, until it's restored" {
  var volume = four_procedures()
  volume.write("/v/steps", "vital")
  var image = volume.unplug(0)
  damage_file(edit image, "vital")
  expect volume.plug_in(image) == 0
  volume.unplug(1)
  account = if each(false, true) { volume.retire(1) } else { volume.replace(1, 10_000) }
  expect account == Repair { ..all_clear, lost: ["/b"], short: ["/v"], unreadable: ["/v"] }
  expect volume.read("/v/steps") fails :unavailable
  expect volume.repair() == Repair { ..all_clear, short: ["/v"], unreadable: ["/v"] }

  volume.remove_tree("/v")
  volume.declare("/v", copies: 2)
  volume.write("/v/steps", "restored")
  expect volume.repair() == all_clear
}

test "a short group that has a whole copy isn't unreadable" {
  var volume = four_procedures()
  volume.unplug(2)
  _ = volume.retire(2)
  volume.unplug(1)
  expect volume.retire(1) == Repair { ..all_clear, lost: ["/b"], short: ["/v"] }
}

test "a group that the repair rebuilds isn't unreadable" {
  var volume = four_procedures()
  volume.write("/v/steps", "vital")
  volume.write("/v/note", "a note")
  for (number, text) in [(0, "vital"), (1, "a note")] {
    var image = volume.unplug(number)
    damage_file(edit image, text)
    expect volume.plug_in(image) == number
  }

  volume = remounted(volume)
  expect volume.holders("/v") == [] and volume.repair() == all_clear
  expect text_at(volume, "/v/steps") == "vital" and text_at(volume, "/v/note") == "a note"
}

test "an unreadable group keeps its drive from being retired, until its whole tree is removed" {
  var volume = four_procedures()
  var image = volume.unplug(2)
  damage_file(edit image, "old")
  expect volume.plug_in(image) == 2
  expect volume.repair() == Repair { ..all_clear, short: ["/c"], unreadable: ["/c"] }
  expect volume.retire(2) fails :needs_repair
  expect volume.remove("/c") fails :unavailable

  volume.remove_tree("/c")
  expect volume.retire(2) is none and volume.repair() == all_clear
}
