// Runs random changes and drive failures beside the model, and tests the rules after each one.
import codec
import drives { Repair, Volume }
import random { Rng }
import ../models/bytes { Drive, carriers, whole_copies }
import ../models/files { Change, Model, is_within }
import ../models/refusals { may_evict, obstacles }
import ../models/sharing { check_room_was_shared }
import ../support/alone { seen_alone }
import ../support/helpers { damage_file, mounted, new_volume, served_groups, text_at, view_of }
import ../support/shelf { Shelf, check_mounted }

const drive_count = 3
const all_drives: List<Int> = [0, 1, 2]

// On tight drives, changes are refused for lack of room, groups move, and logs are compacted.
table Space | capacity: Size {
  ample     | 1_000_000
  tight     | 700
}

// `unsettled` has the drive's number for each replacement since the last repair. `seen` is what
// each drive had after the last step.
type World {
  space: Space,
  volume: Volume,
  model: Model = Model {},
  shelf: Shelf = Shelf {},
  unsettled: List<Int> = [],
  seen: List<Drive> = [],

  // The groups that were only on missing drives at the last mount, so that the volume can't name
  // them.
  unknown: List<Text> = [],

  // The drive and the path of each file that has been damaged, and should still be so.
  damaged: List<(Int, Text)> = [],
}

test "the rules hold through changes and failures" (seed: u64, space: Space) {
  set_time_limit(120s)
  for run in 0..8 {
    run_world(random.stream(seed, run), World {
      space,
      volume: new_volume(drive_count, space.capacity),
    })
  }
}

test "the rules hold on drives that were full when another was added" (seed: u64) {
  set_time_limit(120s)
  var volume = new_volume(drive_count - 1, Space.tight.capacity), model = Model {}
  changes: List<Change> = [
    :declare("/a/a", 2),
    :declare("/a/c", 2),
    :write("/a/a/ab", "small"),
    :write("/a/c/c", "filler".pad_end(473, '.')),
  ]

  for change in changes {
    apply(edit volume, change)
    expect model.apply(change)
  }

  _ = volume.add_drive(Space.tight.capacity)
  expect volume.usage().drives[..2].all(drive => drive.room == -16)
  run_world(random.new(seed), World { space: :tight, volume, model })
}

fn run_world(take rng: Rng, take world: World) {
  var history = List<List<List<u8>>>()
  world.check_each_drive()
  for _ in 0..80 {
    match rng.below(30) {
      0 => world.shelf.unplug(edit world.volume, rng.below(drive_count))
      1 | 2 | 3 => world.remount()
      4 | 5 => world.replace(rng.below(drive_count))
      6 => world.replace_beside_loose_drive(rng.below(drive_count))
      7 => world.mount(rng.sample(all_drives, rng.between(1, drive_count - 1)))
      8 => world.mount(all_drives)
      9 | 10 => world.damage(edit rng)
      11 | 12 if world.space is :tight => world.nearly_fill(edit rng)
      27 | 28 | 29 => world.plug_in(rng.below(drive_count))
      else => world.change(random_change(edit rng, world.model))
    }

    world.check_each_drive()
    world.check_survivors(world.volume.present_drives().filter(_ => rng.chance(0.6)))

    history.push(world.images())
    check_mixed_ages(edit rng, history)
  }
}

// Of images from different moments, enough are set aside that the copies of each group agree.
fn check_mixed_ages(edit rng: Rng, history: [List<List<u8>>]) {
  recent = history.last_items(6)
  mixed =
    Volume.mount(List.filled_by(drive_count, number => copy recent[rng.below(recent.size)][number]))
  expect mixed.set_aside.all(image => image.reason is :out_of_date)
  for path in served_groups(mixed) {
    holders = mixed.holders(path)
    views = holders.map(
      number => view_of(mounted(mixed, [number]))
        .filter((each_path, _) => is_within(each_path, path))
    )
    expect views.all(view => view == views[0])
  }
}

fn random_change(edit rng: Rng, model: Model) -> Change {
  old_path = random_path(edit rng, model, extra_names: 0)
  new_path = random_path(edit rng, model, extra_names: rng.between(1, 2))
  contents = random_text(edit rng, rng.below(200))
  copies = rng.between(1, drive_count)
  match rng.below(15) {
    0 | 1 => :declare("/{random_name(edit rng)}/{random_name(edit rng)}", min(copies, 2))
    2 => :declare(new_path, copies)
    3 => :set_copies(old_path, copies)
    4 | 5 | 6 => :write(new_path, contents)
    7 => :write(old_path, contents)
    8 => :make_folder(new_path)
    9 => :remove_tree(old_path)
    10 => :remove(old_path)
    else => :rename(old_path, new_path)
  }
}

fn random_text(edit rng: Rng, size: Size) -> Text { codec.hex(rng.bytes(size))[..size] }

fn random_name(edit rng: Rng) -> Text { ["a", "ab", "c", "a-longer-name"][rng.below(4)] }

// A path that exists, with some names after it.
fn random_path(edit rng: Rng, model: Model, extra_names: Int) -> Text {
  var path = rng.choice(model.paths(model.groups())) else "/a"
  if extra_names > 0 and rng.chance(0.15) { path = "" }
  for _ in 0..extra_names { path.add("/{random_name(edit rng)}") }
  path
}

fn apply(edit volume: Volume, change: Change) {
  match change {
    :declare(path, copies) => volume.declare(path, copies)
    :set_copies(path, copies) => volume.set_copies(path, copies)
    :write(path, contents) => volume.write(path, contents)
    :make_folder(path) => volume.make_folder(path)
    :rename(from, to) => volume.rename(from, to)
    :remove(path) => volume.remove(path)
    :remove_tree(path) => volume.remove_tree(path)
  }
}

fn World.change(edit self, change: Change) {
  before = @images()
  var changed = copy @model
  makes_sense = changed.apply(change)
  reasons = if makes_sense { obstacles(@model, changed, @seen, change) } else { [] }
  apply(edit @volume, change) catch error {
    expect @images() == before
    if makes_sense { expect reasons.has(error) }
    if error is :not_found { expect not @model.has(change.path()) }
    return
  }

  expect makes_sense and reasons == []
  earlier = replace(edit @model, changed)
  @damaged = @damaged.map(((number, path)) => (number, change.moved(path)))
  @damaged.retain(((_, path)) => @model.has(path))
  @check_no_needless_move(earlier, change)
}

fn World.check_no_needless_move(self, earlier: Model, change: Change) {
  for number in @volume.present_drives() {
    for group in @seen[number].groups {
      path = change.moved(group)
      if @seen[number].damaged.has(group) { continue }
      if not @model.has(path) or @volume.holders(path).has(number) { continue }
      expect may_evict(earlier, @model, @seen[number], change, group)
    }
  }
}

// Leaves a drive with just a few bytes, so that the next changes only just fit, or only just don't.
fn World.nearly_fill(edit self, edit rng: Rng) {
  drive = @seen[rng.below(drive_count)]
  group = rng.choice(drive.groups) else return
  size = Size.of(drive.room(@model) - rng.between(12, 40)) else return
  @change(:write("{group}/{random_name(edit rng)}", random_text(edit rng, size)))
}

// A drive that's present goes out and straight back in.
fn World.plug_in(edit self, number: Int) {
  @shelf.unplug(edit @volume, number)
  if not @shelf.plug_in(edit @volume, number, @unsettled) { return }
  @unknown.retain(group => not @seen[number].groups.has(group))

  // The model has no place for a lost group, which accounts.tests follows until the repair.
  if @shelf.is_empty() and not @unsettled.is_empty() { @check_repair(@volume.repair()) }
}

// Damages a file while its drive is out, and mounts that drive beside those that are present.
fn World.damage(edit self, edit rng: Rng) {
  number = rng.below(drive_count)
  group = rng.choice(@seen[number].groups) else return

  // Shorter contents could be mistaken for some other bytes of the image.
  files = @model.nodes.filter_map((path, node) => {
    :file(text) = node else return none
    if text.size >= 12 and is_within(path, group) { (copy path, copy text) } else { none }
  })

  (path, contents) = rng.choice(files) else return
  @shelf.unplug(edit @volume, number)
  damage_file(edit @shelf.images[number], contents, at: rng.below(contents.size))
  @damaged.push((number, path))
  @mount(@volume.present_drives() + [number])
}

fn World.mount(edit self, numbers: [Int]) {
  @shelf.mount(edit @volume, numbers)
  check_mounted(@volume, numbers, @unsettled)
  present = @volume.present_drives()
  @unknown = @model.groups().filter(group => not present.any(n => @seen[n].groups.has(group)))
}

fn World.remount(edit self) {
  @mount(all_drives.reversed())
  if not @shelf.is_empty() { return }
  repair = @volume.repair()
  expect repair.lost == [] and repair.may_omit_losses == not @unsettled.is_empty()
  @check_repair(repair)
}

// It's called while `seen` is still from before the repair.
fn World.check_repair(edit self, repair: Repair) {
  before = copy @seen
  @unsettled.clear()
  beyond_repair = @model.groups().filter(group => {
    not @model.has_each_file_whole(group, carriers(before, group), @damaged)
  })

  @damaged.retain(((_, path)) => beyond_repair.any(group => is_within(path, group)))
  @check_each_drive()
  short = @model.groups().filter(group => whole_copies(@seen, group) < @model.copies(group))
  expect repair.short == short and repair.unreadable == beyond_repair
  check_room_was_shared(@model, before, @seen)
}

// Leaves every drive present with no repair, so that the changes which follow are made unsettled.
fn World.replace_beside_loose_drive(edit self, number: Int) {
  @shelf.unplug(edit @volume, number)
  @shelf.unplug(edit @volume, (number + 1) % drive_count)
  @replace(number)
  @mount(all_drives.reversed())
}

fn World.replace(edit self, number: Int) {
  if not @shelf.discard(number) { return }
  @unsettled.push(number)
  @seen[number] = Drive { ..@seen[number], groups: [], damaged: [] }
  @damaged.retain(((holder, _)) => holder != number)
  left = @seen.flat_map(drive => copy drive.groups)
  for group in @model.groups() {
    if not left.has(group) { expect @model.apply(:remove_tree(group)) }
  }

  @unknown.retain(group => left.has(group))
  if @volume.replace(number, @space.capacity) is some(repair) { @check_repair(repair) }
}

fn World.images(self) -> List<List<u8>> { @shelf.images_of(@volume, all_drives) }

// The groups that have a damaged file on any of these drives, sorted.
fn World.damaged_groups(self, numbers: [Int]) -> List<Text> {
  @model.groups().filter(group => {
    @damaged.any(((number, path)) => numbers.has(number) and is_within(path, group))
  })
}

// Each drive is as the model says, even an unplugged one, and each group has the copies it should.
fn World.check_each_drive(edit self) {
  @seen.clear()
  for number, image in @images() {
    drive = seen_alone(number, image, @model, @space.capacity, drive_count)
    expect drive.damaged == @damaged_groups([number])
    @seen.push(Drive { ..drive, is_present: not @shelf.has(number) })
  }

  short = @volume.short_groups()
  if @space is :ample and @shelf.is_empty() and @unsettled.is_empty() {
    expect short == @damaged_groups(all_drives)
  }

  for path, node in @model.nodes {
    :group(copies) = node else continue
    found = @seen.count(drive => drive.groups.has(path))
    expect 1 <= found <= copies
    present = @seen.count(drive => drive.is_present and drive.serves(path))
    expect short.has(path) == (present < copies and not @unknown.has(path))
  }
}

fn World.check_survivors(self, survivors: [Int]) {
  served = @model.groups().filter(group => survivors.any(number => @seen[number].serves(group)))
  report = @volume.report(survivors)
  expect report.served == served
  if @shelf.is_empty() {
    expect report.lost == @model.groups().filter(group => not served.has(group))
  }

  present = @seen.filter(drive => drive.is_present)
  @check_reads(@volume, @model.groups().filter(group => whole_copies(present, group) > 0))
  if not survivors.is_empty() { @check_reads(mounted(@volume, survivors), served) }
}

fn World.check_reads(self, volume: Volume, served: [Text]) {
  for path, node in @model.nodes {
    :file(contents) = node else continue
    if served.any(group => is_within(path, group)) {
      expect text_at(volume, path) == contents
    } else {
      expect volume.read(path) fails :unavailable
    }
  }
}
