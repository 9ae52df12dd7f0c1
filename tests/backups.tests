// An old image can be mounted without the other drives, and changed there. It's still old.
import drives { SetAside, Volume }
import ./helpers { control_room, names_in, text_at }

// Mounts an image of drive 2 alone, and adds a note to its group.
fn with_notes(take backup: List<u8>, count: Int) -> List<u8> {
  var alone = Volume.mount([backup])
  for n in 0..count { alone.write("/north/plant/pumps/note", "{n}") }
  alone.unplug(2)
}

fn images_of(volume: Volume, numbers: [Int]) -> List<List<u8>> {
  numbers.map(number => copy volume.image(number))
}

test "an image that missed a rename can't bring the old path back by being changed" {
  var volume = control_room()
  backup = copy volume.image(2)
  volume.rename("/north", "/upper")

  again = Volume.mount([with_notes(backup, each(1, 20))] + images_of(volume, [0, 1, 3]))
  expect again.read("/upper/plant/pumps/steps") fails :unavailable
  expect names_in(again, "/") == ["south", "upper"]
  expect again.set_aside == [SetAside { position: 0, reason: :out_of_date }]
}

test "an old image that was changed doesn't take the place of the drive itself" {
  var volume = control_room()
  backup = copy volume.image(2)
  volume.declare("/north/plant/valves")
  volume.write("/north/plant/valves/steps", "open")
  expect volume.holders("/north/plant/valves") == [2]

  again = Volume.mount([with_notes(backup, 3)] + volume.unmount())
  expect text_at(again, "/north/plant/valves/steps") == "open"
  expect again.set_aside == [SetAside { position: 0, reason: :out_of_date }]
}
