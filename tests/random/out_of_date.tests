// Saves images at random moments in a volume's life, and puts one back beside the current drives.
// What an image has missed is worked out from the calls and their answers, and never from a header.
import drives { Volume }
import random { Rng }
import /src/format { Label, Version }
import ../models/files { is_within }
import ../support/helpers {
  first_is_old, images_of, in_service, new_volume, served_groups, view_of,
}
import ../support/shelf { Shelf, check_mounted }

type DriveCount = Int where 2 <= it <= 5

// It's small, so that groups move and logs are compacted.
const capacity = 1200

// `missed` has the other drives that were present, for each change to this one since it was saved.
type Backup { number: Int, image: List<u8>, missed: List<List<Int>> = [] }

type World { volume: Volume, shelf: Shelf = Shelf {}, backups: List<Backup> = [] }

test "an image is out of date beside the drives that saw a change that it lacks" (
  seed: u64,
  count: DriveCount,
) {
  set_time_limit(120s)
  for run in 0..4 {
    run_world(random.stream(seed, run), count, is_resized: false)
  }
}

test "that holds while drives are added, retired and evened out" (seed: u64, count: DriveCount) {
  set_time_limit(120s)
  run_world(random.new(seed), count, is_resized: true)
}

fn run_world(take rng: Rng, count: DriveCount, is_resized: Bool) {
  var world = World { volume: new_volume(count, capacity) }
  for step in 0..80 {
    numbers = in_service(world.volume)
    number = numbers[rng.below(numbers.size)]
    world.backups.push(Backup { number, image: world.shelf.image(world.volume, number) })
    match rng.below(if is_resized { 26 } else { 20 }) {
      0 | 1 => world.shelf.unplug(edit world.volume, number)
      2 | 3 => world.mount(rng.sample(numbers, rng.between(1, numbers.size)))
      4 | 5 | 6 => world.mount(numbers)
      7 => world.replace(number, loose: numbers[rng.below(numbers.size)])
      20 | 21 => if numbers.size < 5 { world.add_drive() }
      22 | 23 => if numbers.size > 2 { world.retire(number) }
      24 | 25 => world.even_out()
      else => world.change(edit rng, name: "n{step}")
    }

    if rng.chance(0.2) { world.plug_in(edit rng) }
    for backup in world.backups.last_items(6) { world.check(edit rng, backup) }
  }
}

fn World.check(self, edit rng: Rng, backup: Backup) {
  others = in_service(@volume).filter(number => number != backup.number)
  if backup.missed.is_empty() {
    expect mount_shuffled(edit rng, @images(others) + [backup.image]).set_aside == []
    return
  }

  // The drives that were there for any one of the changes are enough, and more do no harm. That
  // holds whatever the image has been given since, on its own.
  company = rng.choice(backup.missed) else panic("it missed a change")
  var image = copy backup.image
  if not company.is_empty() {
    image = changed_apart(edit rng, [image]).image(backup.number)
    beside = others.filter(number => company.has(number) or rng.chance(0.2))
    mixed = Volume.mount([image] + @images(beside))
    check_nothing_went_back(mixed, Volume.mount(@images(in_service(@volume))))
    expect mixed.set_aside == first_is_old
  }

  // Given both, a mount takes the drive itself.
  both = mount_shuffled(edit rng, [image] + @images(in_service(@volume)))
  expect both.set_aside.size == 1
  expect both.image(backup.number) == @shelf.image(@volume, backup.number)
}

fn World.images(self, numbers: [Int]) -> List<List<u8>> { @shelf.images_of(@volume, numbers) }

// A volume that has had a drive knows of all its changes, whichever others were there.
fn World.plug_in(edit self, edit rng: Rng) {
  if rng.choice(@volume.present_drives()) is some(number) and rng.chance(0.5) {
    image = @volume.unplug(number)
    for backup in @backups {
      if backup.number != number or backup.missed.is_empty() { continue }
      expect @volume.plug_in(backup.image) fails :out_of_date
    }

    expect @volume.plug_in(image) == number
  } else if rng.choice(@volume.missing_drives()) is some(number) {
    @shelf.plug_in(edit @volume, number)
  }
}

fn World.mount(edit self, numbers: [Int]) {
  @shelf.mount(edit @volume, numbers)
  check_mounted(@volume, numbers)
}

fn World.note_change(edit self, changed: [Int]) {
  for edit backup in @backups {
    if changed.has(backup.number) {
      backup.missed.push(@volume.present_drives().filter(number => number != backup.number))
    }
  }
}

// A replacement changes every drive that's present. If another is loose, it's left unsettled.
fn World.replace(edit self, number: Int, loose: Int) {
  @mount(in_service(@volume))
  @shelf.unplug(edit @volume, number)
  @shelf.unplug(edit @volume, loose)
  @shelf.discard(number)
  _ = @volume.replace(number, capacity)
  @note_change(@volume.present_drives())
}

fn World.add_drive(edit self) {
  @mount(in_service(@volume))
  _ = @volume.add_drive(capacity)
  @note_change(@volume.present_drives())
}

// It may be present or missing. Its own images are never current again, as other tests check.
fn World.retire(edit self, number: Int) {
  is_missing = @shelf.has(number)
  @mount(in_service(@volume).filter(other => other != number or not is_missing))
  _ = @volume.retire(number) catch :no_room { return }
  @shelf.discard(number)
  @backups.retain(backup => backup.number != number)

  // The drive can no longer speak for the changes that it saw.
  for edit backup in @backups { backup.missed.retain(company => not company.has(number)) }
  @note_change(@volume.present_drives())
}

// It changes just the drives that gain or lose a group.
fn World.even_out(edit self) {
  @mount(in_service(@volume))
  before = Map.of(in_service(@volume), number => (number, @volume.report([number]).served))
  _ = @volume.even_out()
  @note_change(
    in_service(@volume).filter(number => @volume.report([number]).served != before[number])
  )
}

// The drives that have a group at a path, or below it.
fn World.carriers(self, path: Str) -> List<Int> {
  served_groups(@volume)
    .filter(group => is_within(group, path))
    .flat_map(group => @volume.holders(group))
}

// A change is to the drives that have its groups, before it or after.
fn World.change(edit self, edit rng: Rng, name: Str) {
  fresh = "/area{rng.below(3)}/{name}"
  group = rng.choice(served_groups(@volume)) else ""
  kind = if group.is_empty() { 0 } else { rng.below(12) }
  (from, to): (Text, Text) = match kind {
    0 | 1 => (fresh, fresh)
    2 => (group, fresh)
    3 => (group.cut_last('/').0, "/{name}")
    else => (group, group)
  }

  before = @carriers(from)
  {
    match kind {
      0 | 1 => @volume.declare(to, copies: if rng.chance(0.3) { 2 } else { 1 })
      2 | 3 => @volume.rename(from, to)
      4 => @volume.remove_tree(group)
      5 => @volume.set_copies(group, rng.between(1, 2))
      6 => @volume.make_folder("{group}/{name}")
      else => @volume.write("{group}/f{rng.below(3)}", name.repeat(rng.below(150)))
    }
  } catch error {
    expect error is :no_room | :drive_missing
    return
  }

  @note_change(before + @carriers(to))
}

const four_drives: List<Int> = [0, 1, 2, 3]

test "changes made apart never make up for one that an image missed" (seed: u64) {
  set_time_limit(120s)
  for run in 0..8 { check_backups(random.stream(seed, run)) }
}

fn check_backups(take rng: Rng) {
  var volume = new_volume(four_drives.size, capacity)
  volume.declare("/diary")
  change_at_random(edit rng, edit volume, rng.below(30))
  backups = images_of(volume, four_drives)
  change_at_random(edit rng, edit volume, rng.below(8))

  // Drive 0 changes last, so it knows how far the others have got.
  volume.write("/diary/f", "") catch :no_room { return }
  if volume.holders("/diary") != [0] { return }

  restored = rng.sample(four_drives[1..], rng.between(1, 3))
  changed = changed_apart(edit rng, restored.map(number => copy backups[number]))
  old = restored.filter(number => own_part(backups[number]) != own_part(volume.image(number)))

  // With the restored images in their drives' places, the old ones are left out, and no others.
  others = images_of(volume, four_drives.filter(number => not restored.has(number)))
  mixed = mount_shuffled(edit rng, others + images_of(changed, restored))
  check_nothing_went_back(mixed, volume)
  expect mixed.missing_drives() == old.sorted()

  // Given both, a mount takes the drive itself, and not its old image.
  both = mount_shuffled(edit rng, images_of(volume, four_drives) + images_of(changed, old))
  expect images_of(both, old) == images_of(volume, old)
}

// An image without what it says of the other drives, which it may learn without being changed.
fn own_part(image: [u8]) -> (Label, Version, List<u8>) {
  header = format.read_header(image)
  log = image[format.header_size(u32(four_drives.size))..]
  (header.label, header.versions[header.label.number], log)
}

fn change_at_random(edit rng: Rng, edit volume: Volume, count: Int) {
  for _ in 0..count {
    fresh = "/area{rng.below(3)}/group{rng.below(1000)}"
    groups = volume.report(four_drives).served.filter(path => path != "/diary")
    group = rng.choice(groups) else ""
    {
      match if group.is_empty() { 0 } else { rng.below(9) } {
        0 | 1 => volume.declare(fresh, copies: rng.between(1, 2))
        2 => volume.rename(group, fresh)
        3 => volume.rename(group.cut_last('/').0, "/area{rng.below(1000)}")
        4 => volume.remove_tree(group)
        5 => volume.set_copies(group, rng.between(1, 3))
        else => volume.write("{group}/f{rng.below(3)}", "{rng.below(1000)}".repeat(rng.below(150)))
      }
    } catch error {
      expect error is :no_room | :already_exists
    }
  }
}

fn mount_shuffled(edit rng: Rng, take images: List<List<u8>>) -> Volume {
  rng.shuffle(edit images)
  Volume.mount(images)
}

// The harm: apart from the notes, all that's shown is current, and all that isn't is unavailable.
fn check_nothing_went_back(mixed: Volume, current: Volume) {
  shown = view_of(mixed).filter((path, _) => not path.ends_with("/note"))
  wanted = view_of(current)
  expect shown.all((path, contents) => wanted.get(path) == contents)
  for path, _ in wanted {
    if not shown.has(path) { expect mixed.read(path) fails :unavailable }
  }
}

// Writes notes over a few mounts. They're small, so that none moves its group.
fn changed_apart(edit rng: Rng, take images: List<List<u8>>) -> Volume {
  var volume = Volume.mount(images)
  for _ in 0..rng.below(30) {
    if rng.chance(0.1) { volume = Volume.mount(volume.unmount()) }
    if volume.usage().drives.any(drive => drive.room < 20) { break }
    group = rng.choice(served_groups(volume)) else break
    volume.write("{group}/note", "x") catch :drive_missing {}
  }

  volume
}
