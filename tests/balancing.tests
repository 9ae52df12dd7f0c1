// `even_out` moves copies to the drives that have fewer groups.
import drives { Volume }
import ./support/helpers {
  first_is_old, four_procedures, group_counts, images_of, mounted, new_volume, view_of, with_damage,
}

// Each of the three drives has four groups.
fn twelve_groups() -> Volume {
  var volume = new_volume(3)
  for n in 0..12 {
    volume.declare("/g{n}")
    volume.write("/g{n}/f", "in /g{n}".pad_end(1000))
  }

  expect group_counts(volume) == [4, 4, 4]
  volume
}

test "evening out gives an added drive its share, and then has nothing to do" {
  var volume = twelve_groups()
  _ = volume.add_drive(10_000)
  moved = volume.even_out()
  expect moved.is_sorted() and group_counts(volume) == [3, 3, 3, 3]
  expect moved.flat_map(group => twelve_groups().holders(group)).sorted() == [0, 1, 2]
  expect mounted(volume, [3]).report([3]).served == moved
  expect view_of(mounted(volume, [0, 1, 2, 3])) == view_of(twelve_groups())

  before = images_of(volume, [0, 1, 2, 3])
  expect volume.even_out() == [] and images_of(volume, [0, 1, 2, 3]) == before
}

test "a small drive gets only what it has room for" {
  var volume = twelve_groups()
  _ = volume.add_drive(1500)
  expect volume.even_out().size == 1 and group_counts(volume).sorted() == [1, 3, 4, 4]
}

test "evening out needs every drive" {
  var volume = four_procedures()
  volume.unplug(2)
  expect volume.even_out() fails :drive_missing
}

test "a group with a damaged copy stays where it is" {
  var whole = new_volume(2)
  for group in ["/a", "/b", "/c"] {
    whole.declare(group, copies: 2)
    whole.write("{group}/f", "in {group}")
  }

  var volume = with_damage(with_damage(whole, 0, "in /a"), 1, "in /b")
  for _ in 0..2 { _ = volume.add_drive(10_000) }
  expect volume.even_out() == ["/c"] and volume.holders("/c") == [2, 3]
  expect volume.holders("/a") == [1] and volume.holders("/b") == [0]
}

test "a group that doesn't fit with its directories is passed over for a larger one that does" {
  var volume = new_volume(1)
  volume.declare("/{"d".repeat(100)}/a")
  volume.declare("/larger")
  _ = volume.add_drive(150)
  expect volume.even_out() == ["/larger"]
}

test "room that one move frees is used by another" {
  // Drive 1 has room for the long directory only once it has given a group to drive 2.
  var volume = new_volume(1)
  for n in 0..6 { volume.declare("/{"d".repeat(100)}/g{n}") }
  _ = volume.add_drive(340)
  for n in 0..3 { volume.declare("/s{n}{"s".repeat(20)}") }
  _ = volume.add_drive(160)
  expect group_counts(volume) == [6, 3, 0]
  expect volume.even_out().size == 3 and group_counts(volume) == [4, 4, 1]
}

test "a moved group's other drive knows that the one it left has changed, but isn't outdated" {
  var volume = new_volume(2)
  for group in ["/a", "/b"] { volume.declare(group, copies: 2) }
  _ = volume.add_drive(10_000)
  saved = images_of(volume, [0, 1])
  [group] = volume.even_out() else panic("just one group should move")
  stayed = volume.holders(group)[0]

  var again = Volume.mount([saved[1 - stayed], copy volume.image(stayed)])
  expect again.set_aside == first_is_old
  expect again.write("{group}/f", "x") fails :drive_missing
  expect Volume.mount([saved[stayed]] + images_of(volume, [1 - stayed, 2])).set_aside == []
}
