// A group with no whole copy is rebuilt if each of its files is whole in some copy.
import drives { Repair, Volume }
import ./helpers { images_of, mounted, new_volume, text_at, with_damage }

const filler = "x".repeat(8603)

// Both drives have /g, and no room.
fn full_pair() -> Volume {
  var volume = new_volume(2)
  volume.declare("/g", copies: 2)
  volume.write("/g/one", "first")
  volume.write("/g/two", "second")
  volume.write("/g/three", filler)
  expect volume.usage().drives.map(drive => drive.room) == [0, 0]
  volume
}

test "copies with different damaged files are rebuilt, even on full drives" {
  var volume = with_damage(with_damage(full_pair(), 0, "first"), 1, "second")
  expect volume.read("/g/one") fails :unavailable
  expect volume.repair() == Repair { lost: [], short: [], may_omit_losses: false }

  alone = mounted(volume, [each(0, 1)])
  expect text_at(alone, "/g/one") == "first" and text_at(alone, "/g/two") == "second"
  expect text_at(alone, "/g/three") == filler
}

test "a group with a file that's damaged in every copy is left as it is" {
  var volume = with_damage(with_damage(full_pair(), 0, "first"), 1, "first")
  if each(false, true) { volume = with_damage(volume, 0, "second") }
  before = images_of(volume, [0, 1])
  expect volume.repair() == Repair { lost: [], short: ["/g"], may_omit_losses: false }
  expect volume.read("/g/two") fails :unavailable
  expect volume.unmount() == before
}
