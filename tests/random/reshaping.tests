// Adds, retires and evens out crowded drives at random, beside a model that counts their bytes.
import drives { Error, Volume }
import random { Rng }
import ../models/bytes { Drive, carriers, size_of, whole_copies }
import ../models/files { Model, is_within }
import ../support/alone { seen_alone }
import ../support/helpers { damage_file, first_is_old, images_of }

// On roomy drives nothing is damaged, so nothing is in the way of evening out.
type World { volume: Volume, is_roomy: Bool, capacities: List<Size>, model: Model = Model {} }

test "drives come and go, and copies move, as the model says" (seed: u64, is_roomy: Bool) {
  set_time_limit(120s)
  for run in 0..8 { run_world(random.stream(seed, run), is_roomy) }
}

fn run_world(take rng: Rng, is_roomy: Bool) {
  capacities = List.filled_by(rng.between(1, 3), _ => random_capacity(edit rng, is_roomy))
  var world = World { volume: Volume.format(7, capacities), is_roomy, capacities }
  for step in 0..24 {
    present = world.volume.present_drives()
    match rng.below(10) {
      0 | 1 => if present.size < 5 { world.add_drive(random_capacity(edit rng, is_roomy)) }
      2 | 3 => world.retire(present[rng.below(present.size)])
      4 | 5 => world.even_out()
      6 => if not is_roomy { world.damage(edit rng) }
      else => for n in 0..rng.between(1, 4) { world.add_group(edit rng, "g{step}-{n}") }
    }
  }
}

fn random_capacity(edit rng: Rng, is_roomy: Bool) -> Size {
  if is_roomy {
    1_000_000
  } else {
    rng.between(360, if rng.chance(0.5) { 700 } else { 2000 })
  }
}

fn World.add_group(edit self, edit rng: Rng, name: Str) {
  folder = ["", "/a", "/a/a-longer-name", "/b", "/{"c".repeat(60)}"][rng.below(5)]
  group = "{folder}/{name}"
  copies = if rng.chance(0.6) { 1 } else { rng.between(1, @volume.drive_count()) }
  {
    @volume.declare(group, copies)
    expect @model.apply(:declare(group, copies))

    // Some files leave a drive with hardly any room.
    rooms = @volume.usage().drives.map(drive => drive.room - rng.between(12, 30))
    size = if @is_roomy or rng.chance(0.85) { rng.below(150) } else { rooms[rng.below(rooms.size)] }
    contents = "<{name}>".pad_end(max(size, 0))
    @volume.write("{group}/f", contents)
    expect @model.apply(:write("{group}/f", contents))
  } catch :no_room {}
}

fn World.damage(edit self, edit rng: Rng) {
  group = rng.choice(@model.groups()) else return
  some(:file(contents)) = @model.nodes.get("{group}/f") else return
  var images = @images()
  damage_file(edit images[rng.below(images.size)], contents)
  @volume = Volume.mount(images)
}

fn World.images(self) -> List<List<u8>> { images_of(@volume, @volume.present_drives()) }

// What each drive has, by its number. A retired one has nothing.
fn World.drives(self) -> List<Drive> {
  List.filled_by(@capacities.size, number => {
    if @volume.present_drives().has(number) {
      seen_alone(number, @volume.image(number), @model, @capacities[number], @capacities.size)
    } else {
      Drive { is_present: false, capacity: 0, header_size: 0, groups: [], damaged: [] }
    }
  })
}

// The harm, whatever the rules for moving may be. Returns what the drives have now.
fn World.check_nothing_was_lost(self, before: [Drive]) -> List<Drive> {
  after = @drives()
  whole = Volume.mount(@images())
  expect whole.set_aside == [] and whole.missing_drives() == []
  for group in @model.groups() {
    copies = whole_copies(after, group)
    expect copies == min(whole_copies(before, group), after.count(drive => drive.is_present))
    expect whole.holders(group).size == copies and @volume.holders(group) == whole.holders(group)
  }

  after
}

fn World.check_outdated(self, earlier: [List<u8>]) {
  for image in earlier {
    for current in @images() {
      expect Volume.mount([image, current]).set_aside == first_is_old
    }
  }
}

fn World.add_drive(edit self, capacity: Size) {
  (before, images) = (@drives(), @images())
  fits = before.all(drive => not drive.is_present or drive.room(@model) + drive.capacity / 8 >= 16)
  if not fits {
    expect @volume.add_drive(capacity) fails :no_room
    expect @images() == images
    return
  }

  expect @volume.add_drive(capacity) == @capacities.size
  @capacities.push(capacity)
  expect groups_of(@check_nothing_was_lost(before)) == groups_of(before) + [List<Text>()]
  @check_outdated(images)
}

fn groups_of(all_drives: [Drive]) -> List<List<Text>> {
  all_drives.map(drive => drive.groups.sorted())
}

fn World.retire(edit self, number: Int) {
  (before, images) = (@drives(), @images())
  expected = after_retiring(@model, before, number) catch reason {
    _ = @volume.retire(number) catch error {
      expect error == reason and @images() == images
      return
    }

    panic("it should have been refused as {reason.name}")
  }

  expect @volume.retire(number) is none
  expect groups_of(@check_nothing_was_lost(before)) == groups_of(expected)
  @check_outdated(images)
}

fn after_retiring(model: Model, before: [Drive], number: Int) -> List<Drive> fails Error {
  var after = copy before
  after[number] = Drive { ..before[number], is_present: false, groups: [] }
  others = List.filled_by(after.size, other => other).filter(other => after[other].is_present)
  if others.is_empty() { fail :no_drives }
  groups = before[number].groups
  if before.any(drive => drive.damaged.any(group => groups.has(group))) { fail :needs_repair }

  for group in groups.sorted_by(group => -size_of_group(model, group)) {
    lacking = others.filter(other => not after[other].groups.has(group))
    if lacking.is_empty() { continue }
    open = lacking.filter(other => room_after_taking(model, after[other], group) >= 0)
    fewest = open.map(other => after[other].groups.size).min() else fail :no_room
    home = open.filter(other => 4 * after[other].groups.size <= 5 * fewest).min_by(other => {
      room = after[other].room(model)
      (room - room_after_taking(model, after[other], group), after[other].groups.size, -room)
    }) else panic("the emptiest is among them")

    after[home].groups.push(group)
  }

  after
}

fn size_of_group(model: Model, group: Str) -> Int {
  size_of(model, model.nodes.keys().filter(path => is_within(path, group)))
}

fn room_after_taking(model: Model, drive: Drive, group: Str) -> Int {
  drive.room_with(model, model.paths(drive.groups + [group]))
}

fn World.even_out(edit self) {
  (before, images) = (@drives(), @images())
  moved = @volume.even_out()
  after = @check_nothing_was_lost(before)
  expect moved == @model.groups().filter(group => carriers(before, group) != carriers(after, group))
  expect not moved.any(group => before.any(drive => drive.damaged.has(group)))
  expect is_even(@model, after)
  if is_even(@model, before) { expect @images() == images }

  if @is_roomy {
    arrivals = List.filled_by(after.size, number => {
      after[number].groups.count(group => not before[number].groups.has(group))
    })

    expect arrivals.sum() == fewest_moves(before)
  }
}

fn is_even(model: Model, all_drives: [Drive]) -> Bool {
  present = all_drives.filter(drive => drive.is_present)
  not present.any(giver => giver.groups.any(group => {
    present.all(drive => not drive.damaged.has(group)) and present.any(taker => {
      taker.groups.size + 2 <= giver.groups.size
        and not taker.groups.has(group)
        and room_after_taking(model, taker, group) >= 0
    })
  }))
}

// Each drive ends with an equal share, and the fullest keep the copies that are left over.
fn fewest_moves(all_drives: [Drive]) -> Int {
  counts = all_drives.filter(drive => drive.is_present).map(drive => drive.groups.size)
  (share, left_over) = (counts.sum() / counts.size, counts.sum() % counts.size)
  var moves = 0
  for rank, count in counts.sorted().reversed() {
    moves += max(count - share - if rank < left_over { 1 } else { 0 }, 0)
  }

  moves
}
