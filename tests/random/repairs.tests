// Damages files at random on crowded drives, replaces some with smaller ones, and then repairs.
import drives { Repair, Volume }
import random { Rng }
import ../models/bytes { Drive, carriers }
import ../models/files { Model }
import ../models/sharing { check_room_was_shared }
import ../support/alone { seen_alone }
import ../support/helpers { damage_file, images_of, mounted, new_volume, view_of }

type DriveCount = Int where 2 <= it <= 5

const capacity = 1500

// `damaged` has the drive and the path of each damaged file.
type World { volume: Volume, model: Model = Model {}, damaged: List<(Int, Text)> = [] }

test "a repair saves all that it can" (seed: u64, count: DriveCount) {
  set_time_limit(120s)
  for run in 0..20 { run_world(random.stream(seed, run), count) }
}

fn run_world(take rng: Rng, count: DriveCount) {
  var world = World { volume: new_volume(count, capacity) }
  for n in 0..rng.between(1, 8) { world.add_group(edit rng, "/area{rng.below(2)}/group{n}") }
  world.damage(edit rng, chance: rng.float() * rng.float() * 0.7)

  var before = world.drives(List.filled(count, capacity)), repair: Repair? = none
  failed = rng.sample(world.volume.present_drives(), rng.below(count))
  for number in failed { world.volume.unplug(number) }
  for number in failed {
    before[number] = Drive { ..before[number], groups: [], damaged: [] }
    before[number].capacity = rng.between(150, capacity)
    repair = world.volume.replace(number, before[number].capacity)
  }

  account = repair else world.volume.repair()
  after = world.drives(before.map(drive => drive.capacity))
  world.check_files(before, after, account)
  world.check_nothing_goes_unnamed(account)
  check_room_was_shared(world.model, before, after)
}

fn World.add_group(edit self, edit rng: Rng, group: Str) {
  copies = rng.between(1, @volume.drive_count())
  {
    @volume.declare(group, copies)
    expect @model.apply(:declare(group, copies))
    for n in 0..rng.below(5) {
      path = if rng.chance(0.3) { "{group}/folder/f{n}" } else { "{group}/f{n}" }

      // No other bytes of an image could be mistaken for these.
      contents = "<{path}>".pad_end(rng.below(200))
      @volume.write(path, contents)
      expect @model.apply(:write(path, contents))
    }
  } catch :no_room {}
}

fn World.damage(edit self, edit rng: Rng, chance: F64) {
  var images = images_of(@volume, @volume.present_drives())
  for number in 0..images.size {
    for path, node in @model.nodes {
      if node is :file(_) and rng.chance(chance) {
        damage_file(edit images[number], "<{path}>")
        @damaged.push((number, path))
      }
    }
  }

  @volume = Volume.mount(images)
}

fn World.drives(self, capacities: [Size]) -> List<Drive> {
  List.filled_by(capacities.size, number => {
    seen_alone(number, @volume.image(number), @model, capacities[number], capacities.size)
  })
}

// A group is served, with every file as it was written, if each was whole on some drive.
fn World.check_files(self, before: [Drive], after: [Drive], repair: Repair) {
  expect repair.lost == @model.groups().filter(group => carriers(before, group).is_empty())
  for group in @model.groups() {
    had = carriers(before, group)
    if had.is_empty() { continue }

    holders = @volume.holders(group)
    expect repair.short.has(group) == (holders.size < @model.copies(group))
    if not @model.has_each_file_whole(group, had, @damaged) {
      expect holders == [] and carriers(after, group) == had
      continue
    }

    expect not holders.is_empty() and carriers(after, group) == holders
    wanted = @model.view([group])
    expect view_of(@volume).filter((path, _) => wanted.has(path)) == wanted
    for number in holders {
      expect view_of(mounted(@volume, [number])).filter((path, _) => wanted.has(path)) == wanted
    }
  }

  for number, drive in after {
    expect @volume.image(number).size <= drive.capacity
    expect @volume.usage().drives[number].room == drive.room(@model)
  }
}

// The harm: each group can be read, or else the account names it, once.
fn World.check_nothing_goes_unnamed(self, repair: Repair) {
  out_of_reach = @model.groups().filter(group => {
    _ = @volume.list(group) catch :unavailable | :not_found { return true }
    false
  })

  expect (repair.lost + repair.unreadable).sorted() == out_of_reach
  expect repair.unreadable.is_sorted()
}
