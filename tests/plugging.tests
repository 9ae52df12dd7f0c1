// A missing drive is plugged back in.
import drives { Repair, Report, Volume }
import ./support/helpers {
  expect_refused, four_procedures, mounted, new_volume, remounted, text_at,
}

const all_four: List<Text> = ["/a", "/b", "/c", "/v"]

test "a drive that's plugged back in serves its groups, and takes changes" {
  var volume = four_procedures()
  expect volume.plug_in(volume.unplug(0)) == 0
  expect volume.missing_drives() == [] and volume.short_groups() == []
  expect text_at(volume, "/a/steps") == "old" and volume.holders("/v") == [0, 1]
  volume.declare("/d")
  volume.write("/v/steps", "new")
  expect text_at(mounted(volume, [each(0, 1)]), "/v/steps") == "new"
}

test "a volume still remembers the groups of a drive that's still out" {
  var volume = four_procedures()
  loose = volume.unplug(0)
  volume.unplug(2)
  volume.write("/b/steps", "new")
  expect volume.plug_in(loose) == 0 and volume.missing_drives() == [2]
  expect volume.report([0, 1])
    == Report { served: ["/a", "/b", "/v"], lost: ["/c"], may_omit_losses: false }
  expect text_at(volume, "/b/steps") == "new"
  volume.write("/v/steps", "new")
  expect volume.declare("/d") fails :drive_missing
  expect volume.replace(2, 10_000) == Repair { lost: ["/c"], short: [], may_omit_losses: false }
}

test "a volume learns of the drives that it was mounted without, and then stops warning" {
  saved = four_procedures().unmount()
  var volume = Volume.mount([saved[1]])
  expect volume.plug_in(saved[0]) == 0
  expect text_at(volume, "/a/steps") == "old" and volume.holders("/v") == [0, 1]
  expect volume.read("/c/steps") fails :unavailable
  expect volume.report([0, 1]).may_omit_losses

  expect volume.plug_in(saved[2]) == 2
  expect volume.report([0, 1, 2]) == Report { served: all_four, lost: [], may_omit_losses: false }
  expect volume.read("/z") fails :not_found
}

test "a drive brings back what was written to it elsewhere" {
  var volume = four_procedures()
  var elsewhere = Volume.mount([volume.unplug(0)])
  elsewhere.write("/a/steps", "new")
  expect volume.plug_in(elsewhere.unplug(0)) == 0
  expect text_at(volume, "/a/steps") == "new"

  again = remounted(volume)
  expect text_at(again, "/a/steps") == "new" and again.set_aside == []
}

test "a damaged file counts as it does at a mount" {
  var volume = four_procedures()
  var image = volume.unplug(0)

  // The last thing in the log is the contents of /v/steps.
  image[image.size - 1] ^= 1
  expect volume.plug_in(image) == 0
  expect text_at(volume, "/a/steps") == "old" and text_at(volume, "/v/steps") == "old"
  expect volume.short_groups() == ["/v"] and volume.holders("/v") == [1]
  expect volume.write("/v/steps", "new") fails :needs_repair
  expect volume.repair().short == [] and volume.short_groups() == []
}

test "a drive that was added can be plugged back in, beside one that's retired" {
  var volume = four_procedures()
  expect volume.add_drive(10_000) == 3 and volume.retire(2) is none
  volume.declare("/d", copies: 3)
  expect volume.plug_in(volume.unplug(3)) == 3 and volume.missing_drives() == []
  expect text_at(volume, "/c/steps") == "old" and volume.holders("/d") == [0, 1, 3]
  volume.write("/d/steps", "new")
}

test "an image that's unreadable, another volume's or a present drive's is refused" {
  var volume = four_procedures()
  loose = volume.unplug(0)
  expect_refused(edit volume, loose[..loose.size - 1], :unreadable)
  expect_refused(edit volume, [], :unreadable)
  expect_refused(edit volume, Volume.format(8, List.filled(3, 10_000)).image(0), :mixed_volumes)
  expect_refused(edit volume, new_volume(each(2, 4)).image(0), :mixed_volumes)
  expect_refused(edit volume, copy volume.image(1), :drive_present)
  expect volume.missing_drives() == [0] and volume.plug_in(loose) == 0
}

test "an image that could be refused for two reasons is refused for the first" {
  var volume = four_procedures()
  var second = mounted(volume, [0, 1, 2])
  second.write("/b/steps", "new")
  for _ in 0..2 { volume.write("/a/steps", "new") }
  expect_refused(edit volume, Volume.format(8, List.filled(3, 10_000)).image(0), :mixed_volumes)
  expect_refused(edit volume, second.image(0), :drive_present)

  // It outdates drive 1 too.
  loose = volume.unplug(0)
  expect_refused(edit volume, second.image(0), :out_of_date)
  expect volume.plug_in(loose) == 0
}
