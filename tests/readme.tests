// Two of the procedures that README.md shows, on 600 groups.
import drives { Volume }
import ./support/helpers { group_counts, new_volume, remounted, view_of }

// Every fifth group has three copies.
fn six_drives() -> Volume {
  var volume = new_volume(6, capacity: 100_000)
  for n in 0..600 {
    group = "/area{n % 10}/procedure{n}"
    volume.declare(group, copies: if n % 5 == 0 { 3 } else { 1 })
    volume.write("{group}/steps", "steps of {n}")
  }

  volume
}

test "swapping a healthy drive loses nothing, and gives the new one its share" {
  var volume = six_drives()
  before = view_of(volume)
  expect volume.add_drive(400_000) == 6 and volume.retire(0) is none
  _ = volume.even_out()

  volume = remounted(volume)
  expect view_of(volume) == before and volume.short_groups() == []
  expect group_counts(volume) == List.filled(6, 140)
}

test "a volume carries on without a spare" {
  var volume = six_drives()
  report = volume.report([1, 2, 3, 4, 5])
  volume.unplug(0)
  expect volume.retire(0)?.lost == report.lost and volume.short_groups() == []
  for group in report.served { volume.write("{group}/steps", "new") }
  volume.declare("/new", copies: 5)
}
