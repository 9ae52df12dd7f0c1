// Drives fail, and are retired, replaced and added at random, beside a ledger of what the user has
// been told. Any few of them may be mounted, so some learn of a retirement late, or never.
import drives { Repair, Volume }
import random { Rng }
import ../support/helpers { mounted, new_volume, served_groups }
import ../support/ledger { Ledger }
import ../support/shelf { Shelf }

const capacity = 100_000

type World { volume: Volume, shelf: Shelf = Shelf {}, ledger: Ledger = Ledger {} }

test "no group goes missing with a retired drive until a repair has accounted for it" (seed: u64) {
  set_time_limit(120s)
  for run in 0..8 { run_world(random.stream(seed, run)) }
}

fn run_world(take rng: Rng) {
  var world = World { volume: new_volume(rng.between(2, 5), capacity) }
  for step in 0..80 {
    present = world.volume.present_drives()
    one = present[rng.below(present.size)]
    numbers = world.all_drives()
    match rng.below(20) {
      0 | 1 | 2 => if present.size > 1 { world.shelf.unplug(edit world.volume, one) }
      3 | 4 | 5 => world.give_up_a_drive(edit rng)
      6 => world.mount(rng.sample(numbers, rng.between(1, numbers.size)))
      7 | 8 | 9 => world.mount(numbers)
      10 | 11 => world.write(edit rng, "{step}")
      else => if world.volume.missing_drives().is_empty() {
        world.change_whole(edit rng, one, step)
      }
    }

    world.ledger.check(world.volume)
    world.ledger.check(Volume.mount(world.shelf.images_of(world.volume, world.all_drives())))
  }
}

// The volume may count some of those on the shelf as retired.
fn World.all_drives(self) -> List<Int> { @shelf.numbers() + @volume.present_drives() }

fn World.mount(edit self, numbers: [Int]) {
  @shelf.mount(edit @volume, numbers)
  for image in @volume.set_aside { @shelf.discard(numbers[image.position]) }
}

fn World.give_up_a_drive(edit self, edit rng: Rng) {
  missing = @volume.missing_drives()
  number = rng.choice(missing) else return
  @shelf.discard(number)
  account = if rng.chance(0.7) { @volume.retire(number) } else { @volume.replace(number, capacity) }
  expect (account is not none) == (missing.size == 1)
  if account is some(repair) { @check_repair(repair) }
}

fn World.check_repair(edit self, repair: Repair) {
  @ledger.take_account(@volume, repair)

  // What's left on the shelf is of drives that this volume has given up. It's whole without them.
  @shelf = Shelf {}
  whole = mounted(@volume, @volume.present_drives())
  expect whole.missing_drives() == [] and not whole.report([]).may_omit_losses
}

fn World.write(edit self, edit rng: Rng, contents: Str) {
  group = rng.choice(served_groups(@volume)) else return
  @volume.write("{group}/steps", contents) catch :drive_missing {
    expect not @volume.missing_drives().is_empty()
    return
  }

  @ledger.owed[group] = contents
}

// Makes one of the calls that need every drive.
fn World.change_whole(edit self, edit rng: Rng, one: Int, step: Int) {
  count = @volume.drive_count()
  match rng.below(9) {
    0 | 1 => if count < 5 { _ = @volume.add_drive(capacity) }
    2 | 3 => if count > 1 { expect @volume.retire(one) is none }
    4 => _ = @volume.even_out()
    5 => @check_repair(@volume.repair())
    else => {
      @volume.declare("/g{step}", copies: if rng.chance(0.3) { min(2, count) } else { 1 })
      @volume.write("/g{step}/steps", "first")
      @ledger.owed["/g{step}"] = "first"
    }
  }
}
