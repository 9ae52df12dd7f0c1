// An account names the groups that still have a copy, but no whole one.
import drives { Repair, Volume }
import ./support/helpers { all_clear, four_procedures, mounted, text_at }

// Damages the last file in a drive's log that has this text.
fn damage(edit volume: Volume, number: Int, text: Str) {
  var image = volume.unplug(number)
  var at = image.size
  while not image[at..].starts_with(text) { at -= 1 }
  image[at] ^= 1
  expect volume.plug_in(image) == number
}

test "a group whose only copy left is damaged is named as unreadable, until it's restored" {
  var volume = four_procedures()
  damage(edit volume, 0, "old")
  volume.unplug(1)
  account = if each(false, true) { volume.retire(1) } else { volume.replace(1, 10_000) }
  expect account == Repair { ..all_clear, lost: ["/b"], short: ["/v"], unreadable: ["/v"] }
  expect volume.read("/v/steps") fails :unavailable
  expect volume.repair() == Repair { ..all_clear, short: ["/v"], unreadable: ["/v"] }

  volume.remove_tree("/v")
  volume.declare("/v", copies: 2)
  volume.write("/v/steps", "restored")
  expect volume.repair() == all_clear
}

test "a short group that has a whole copy isn't unreadable" {
  var volume = four_procedures()
  volume.unplug(2)
  _ = volume.retire(2)
  volume.unplug(1)
  expect volume.retire(1) == Repair { ..all_clear, lost: ["/b"], short: ["/v"] }
}

test "a group that the repair rebuilds isn't unreadable" {
  var volume = four_procedures()
  volume.write("/v/note", "a note")
  damage(edit volume, 0, "old")
  damage(edit volume, 1, "a note")
  volume = mounted(volume, [0, 1, 2])
  expect volume.holders("/v") == [] and volume.repair() == all_clear
  expect text_at(volume, "/v/steps") == "old" and text_at(volume, "/v/note") == "a note"
}
