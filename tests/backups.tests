// An old image can be mounted without the other drives, and changed there. It's still old.
import drives { Volume }
import random { Rng }
import /src/format { Label, Version }
import ./support/helpers {
  changed_apart, check_nothing_went_back, control_room, first_is_old, images_of, mount_shuffled,
  names_in, new_volume, text_at,
}

// Mounts an image of drive 2 alone, and adds a note to its group.
fn with_notes(take backup: List<u8>, count: Int) -> List<u8> {
  var alone = Volume.mount([backup])
  for n in 0..count { alone.write("/north/plant/pumps/note", "{n}") }
  alone.unplug(2)
}

test "an image that missed a rename can't bring the old path back by being changed" {
  var volume = control_room()
  backup = copy volume.image(2)
  volume.rename("/north", "/upper")

  again = Volume.mount([with_notes(backup, each(1, 20))] + images_of(volume, [0, 1, 3]))
  expect again.read("/upper/plant/pumps/steps") fails :unavailable
  expect names_in(again, "/") == ["south", "upper"]
  expect again.set_aside == first_is_old
}

test "an old image that was changed doesn't take the place of the drive itself" {
  var volume = control_room()
  backup = copy volume.image(2)
  volume.declare("/north/plant/valves")
  volume.write("/north/plant/valves/steps", "open")
  expect volume.holders("/north/plant/valves") == [2]

  again = Volume.mount([with_notes(backup, 3)] + volume.unmount())
  expect text_at(again, "/north/plant/valves/steps") == "open"
  expect again.set_aside == first_is_old
}

test "an image that missed a change made apart is old too" {
  var volume = control_room()
  volume.unplug(0)
  backup = copy volume.image(2)
  volume.write("/north/plant/pumps/steps", "new")
  volume.write("/south/fans/steps", "newer")
  again = Volume.mount([backup, copy volume.image(3)])
  expect again.set_aside == first_is_old
}

const all_drives: List<Int> = [0, 1, 2, 3]

test "changes made apart never make up for one that an image missed" (seed: u64) {
  set_time_limit(120s)
  for run in 0..8 { check_backups(random.stream(seed, run)) }
}

fn check_backups(take rng: Rng) {
  // The drives are small, so that groups move.
  var volume = new_volume(all_drives.size, capacity: 1200)
  volume.declare("/diary")
  change_at_random(edit rng, edit volume, rng.below(30))
  backups = images_of(volume, all_drives)
  change_at_random(edit rng, edit volume, rng.below(8))

  // Drive 0 changes last, so it knows how far the others have got.
  volume.write("/diary/f", "") catch :no_room { return }
  if volume.holders("/diary") != [0] { return }

  restored = rng.sample(all_drives[1..], rng.between(1, 3))
  changed = changed_apart(edit rng, restored.map(number => copy backups[number]))
  old = restored.filter(number => own_part(backups[number]) != own_part(volume.image(number)))

  // With the restored images in their drives' places, the old ones are left out, and no others.
  others = images_of(volume, all_drives.filter(number => not restored.has(number)))
  mixed = mount_shuffled(edit rng, others + images_of(changed, restored))
  check_nothing_went_back(mixed, volume)
  expect mixed.missing_drives() == old.sorted()

  // Given both, a mount takes the drive itself, and not its old image.
  both = mount_shuffled(edit rng, images_of(volume, all_drives) + images_of(changed, old))
  expect images_of(both, old) == images_of(volume, old)
}

// An image without what it says of the other drives, which it may learn without being changed.
fn own_part(image: [u8]) -> (Label, Version, List<u8>) {
  header = format.read_header(image)
  log = image[format.header_size(u32(all_drives.size))..]
  (header.label, header.versions[header.label.number], log)
}

fn change_at_random(edit rng: Rng, edit volume: Volume, count: Int) {
  for _ in 0..count {
    fresh = "/area{rng.below(3)}/group{rng.below(1000)}"
    groups = volume.report(all_drives).served.filter(path => path != "/diary")
    group = rng.choice(groups) else ""
    {
      match if group.is_empty() { 0 } else { rng.below(9) } {
        0 | 1 => volume.declare(fresh, copies: rng.between(1, 2))
        2 => volume.rename(group, fresh)
        3 => volume.rename(group.cut_last('/').0, "/area{rng.below(1000)}")
        4 => volume.remove_tree(group)
        5 => volume.set_copies(group, rng.between(1, 3))
        else => volume.write("{group}/f{rng.below(3)}", "{rng.below(1000)}".repeat(rng.below(150)))
      }
    } catch error {
      expect error is :no_room | :already_exists
    }
  }
}
