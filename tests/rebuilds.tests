// A group with no whole copy is rebuilt if each of its files is whole in some copy.
import drives { Repair, Volume }
import ./support/helpers {
  all_clear, first_is_old, images_of, mounted, new_volume, text_at, with_damage,
}

const filler = "x".repeat(8603)

// Both drives have /g, and no room.
fn full_pair() -> Volume {
  var volume = new_volume(2)
  volume.declare("/g", copies: 2)
  volume.write("/g/one", "first")
  volume.write("/g/two", "second")
  volume.write("/g/three", filler)
  expect volume.usage().drives.map(drive => drive.room) == [0, 0]
  volume
}

test "copies with different damaged files are rebuilt, even on full drives" {
  var volume = with_damage(with_damage(full_pair(), 0, "first"), 1, "second")
  expect volume.read("/g/one") fails :unavailable
  expect volume.repair() == all_clear

  alone = mounted(volume, [each(0, 1)])
  expect text_at(alone, "/g/one") == "first" and text_at(alone, "/g/two") == "second"
  expect text_at(alone, "/g/three") == filler
}

test "a group with a file that's damaged in every copy is left as it is" {
  var volume = with_damage(with_damage(full_pair(), 0, "first"), 1, "first")
  if each(false, true) { volume = with_damage(volume, 0, "second") }
  before = images_of(volume, [0, 1])
  expect volume.repair()
    == Repair { lost: [], short: ["/g"], unreadable: ["/g"], may_omit_losses: false }
  expect volume.read("/g/two") fails :unavailable
  expect volume.unmount() == before
}

test "a rebuilt group waits its turn for a second copy, and its one copy is saved" {
  var whole = new_volume(5, capacity: 2000)
  whole.declare("/g", copies: 2)
  whole.declare("/vital", copies: 3)
  whole.write("/g/one", "first".pad_end(700))
  whole.write("/g/two", "second".pad_end(700))
  whole.write("/vital/f", "x".repeat(1400))

  // Only /vital's copy on drive 2 is left, and the new drives have no room for either group.
  for number in [3, 4] { whole.unplug(number) }
  for number in [3, 4] { _ = whole.replace(number, 500) }

  var volume = with_damage(with_damage(whole, 0, "first"), 1, "second")
  damaged = copy volume.image(0)
  expect volume.repair().short == ["/g", "/vital"]
  expect volume.holders("/g") == [0] and volume.holders("/vital") == [1, 2]
  expect text_at(mounted(volume, [0]), "/g/one") == "first".pad_end(700)

  again = Volume.mount([damaged] + images_of(volume, [1, 2, 3, 4]))
  expect again.set_aside == first_is_old
}
