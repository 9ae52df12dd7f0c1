// A damaged file costs one copy of its group.
import drives { Volume }
import ./support/helpers {
  all_clear, control_room, mounted, names_in, new_volume, text_at, with_damage,
}

test "a damaged copy is passed over, and repaired from a whole one" {
  var volume = with_damage(control_room(), 0, "a map")
  expect text_at(volume, "/north/black-start/maps/yard") == "a map"
  expect volume.holders("/north/black-start") == [1]
  expect volume.report([0]).served == [] and volume.short_groups() == ["/north/black-start"]
  expect volume.write("/north/black-start/steps", "x") fails :needs_repair

  expect volume.repair().short == []
  expect text_at(mounted(volume, [0]), "/north/black-start/maps/yard") == "a map"
}

test "damage to a group's only copy costs that group, and no other on the drive" {
  var whole = control_room()
  whole.set_copies("/north/plant/pumps", 4)
  whole.write("/south/fans/notes", "intact")
  var volume = mounted(with_damage(whole, 3, "spin"), [0, 1, 2, 3])
  expect volume.read(each("/south/fans/steps", "/south/fans/notes")) fails :unavailable
  expect text_at(mounted(volume, [3]), "/north/plant/pumps/steps") == "prime"
  expect volume.repair().short == ["/south/fans"]

  volume.remove_tree("/south/fans")
  expect mounted(volume, [0, 1, 2, 3]).short_groups() == []
}

test "a damaged copy follows renames, and is still damaged after its drive is compacted" {
  var volume = with_damage(control_room(), 3, "spin")
  size = volume.image(3).size
  for _ in 0..1000 {
    volume.rename("/south", "/lower")
    volume.rename("/lower", "/south")
  }

  expect volume.image(3).size < size + 5000
  expect mounted(volume, [3]).report([3]).lost == ["/south/fans"]
}

test "whichever byte of a lone drive is damaged, its one group is not served" {
  image = copy control_room().image(0)
  for at in 0..image.size {
    var changed = copy image
    changed[at] ^= 0x10
    volume = Volume.mount([changed]) catch :no_drives { continue }
    expect volume.read("/north/black-start/steps") fails :unavailable
    expect volume.read("/north/black-start/maps/yard") fails :unavailable
  }
}

test "a group's rename reaches a damaged copy as well as a whole one" {
  var volume = with_damage(control_room(), 0, "a map")
  volume.rename("/north/black-start", "/restart")
  expect names_in(mounted(volume, [each(0, 1)]), "/") == ["restart"]
  expect mounted(volume, [0]).report([0]).lost == ["/restart"]
  expect volume.repair().short == []
}

test "a drive with a damaged copy can be unplugged and replaced" {
  var volume = with_damage(control_room(), 0, "a map")
  volume.unplug(0)
  expect volume.write("/north/black-start/steps", "x") fails :drive_missing
  expect volume.replace(0, 10_000) == all_clear
  expect text_at(mounted(volume, [0]), "/north/black-start/maps/yard") == "a map"
}

test "a group is given up when the drive with its only, damaged copy is replaced" {
  var volume = with_damage(control_room(), 3, "spin")
  volume.unplug(3)
  expect volume.replace(3, 10_000)?.lost == ["/south/fans"]
}

test "a damaged copy doesn't keep room from a group that's nearer to being lost" {
  var whole = new_volume(4, capacity: 3000)
  for (group, copies) in [("/safer", 4), ("/weaker", 2), ("/bulk", 2)] {
    whole.declare(group, copies)
    whole.write("{group}/f", "in {group}".pad_end(1000))
  }

  var volume = with_damage(whole, 3, "in /safer")
  expect volume.holders("/weaker") == [0, 1]
  volume.unplug(0)
  expect volume.replace(0, 500)?.short == ["/safer"]
  expect volume.holders("/weaker") == [1, 3] and volume.holders("/safer") == [1, 2]
}
