// Loses, replaces and mounts drives at random, beside a ledger of what the user has been told.
import drives { Error, Repair, Volume }
import random { Rng }
import ../support/helpers { damage_file, in_service, named_groups, new_volume, served_groups }
import ../support/ledger { Ledger }
import ../support/shelf { Shelf, check_mounted }

type DriveCount = Int where 2 <= it <= 4

// It's small, so that a few writes compact a drive's log.
const capacity = 1500

// It has room for the header, and for hardly anything else.
const tiny_capacity = 170

// Each large file starts with this, so that it can be found in an image.
const marker = "a large file starts here"

type World {
  volume: Volume,
  shelf: Shelf = Shelf {},
  ledger: Ledger = Ledger {},

  // Whether files get damaged and drives fill up, which are reasons to refuse a change.
  is_harsh: Bool,

  // The drive's number, for each replacement since the last repair.
  unsettled: List<Int> = [],

  // Since the last repair, the latest mount lacked a drive or was made while one was unsettled. It
  // ends too if the drives are all plugged back in, with none unsettled.
  should_warn: Bool = false,
}

test "no group goes missing until a repair has accounted for it" (seed: u64, count: DriveCount) {
  set_time_limit(120s)
  for run in 0..4 {
    run_world(random.stream(seed, run), count, is_harsh: run > 0)
  }
}

fn run_world(take rng: Rng, count: DriveCount, is_harsh: Bool) {
  var world = World { volume: new_volume(count, capacity), is_harsh }
  for step in 0..80 {
    match rng.below(if is_harsh { 24 } else { 12 }) {
      0 | 1 | 2 => world.shelf.unplug(edit world.volume, rng.below(count))
      3 | 4 => world.replace(rng.below(count), capacity)
      5 | 6 => world.remount(leave_out: [])
      7 => world.remount(leave_out: List.filled_by(count - 1, _ => rng.below(count)))
      8 => world.repair()
      12 => world.replace(rng.below(count), tiny_capacity)
      13 | 14 => world.damage(rng.below(count))
      15 | 16 => world.remount(leave_out: [])
      17..=21 => world.write_large_file(edit rng)
      else => world.change(edit rng, fresh_path: "/g{step}")
    }

    if rng.chance(0.2) { world.plug_in(rng.below(count)) }

    // The rules hold now, and would if every drive were mounted now.
    numbers = in_service(world.volume)
    whole = Volume.mount(world.shelf.images_of(world.volume, numbers))
    check_mounted(whole, numbers, world.unsettled)
    world.ledger.check(world.volume)
    world.ledger.check(whole)
    check_warning(world.volume, world.should_warn)
    check_warning(whole, not world.unsettled.is_empty())
  }
}

fn check_warning(volume: Volume, should_warn: Bool) {
  expect volume.report([]).may_omit_losses == should_warn
  if should_warn {
    expect volume.read("/never") fails :unavailable
  } else {
    expect volume.read("/never") fails :not_found
  }
}

// A drive that's present goes out and straight back in.
fn World.plug_in(edit self, number: Int) {
  @shelf.unplug(edit @volume, number)
  if not @shelf.plug_in(edit @volume, number, @unsettled) { return }
  if @shelf.is_empty() and @unsettled.is_empty() { @should_warn = false }
}

fn World.remount(edit self, leave_out: [Int]) {
  numbers = in_service(@volume).filter(number => not leave_out.has(number))
  @shelf.mount(edit @volume, numbers)
  check_mounted(@volume, numbers, @unsettled)
  @should_warn = not @unsettled.is_empty() or not @shelf.is_empty()
}

// Damages every large file on a drive, and mounts it beside those that are present.
fn World.damage(edit self, number: Int) {
  missing = @volume.missing_drives().filter(other => other != number)
  @shelf.unplug(edit @volume, number)
  damage_file(edit @shelf.images[number], marker)
  @remount(leave_out: missing)
}

fn World.replace(edit self, number: Int, new_capacity: Size) {
  if not @shelf.discard(number) { return }
  @unsettled.push(number)
  repair = @volume.replace(number, new_capacity)
  expect (repair is not none) == @shelf.is_empty()
  if repair is some(account) { @check_repair(account) }
}

fn World.repair(edit self) {
  if @shelf.is_empty() {
    @check_repair(@volume.repair())
  } else {
    expect @volume.repair() fails :drive_missing
  }
}

fn World.check_repair(edit self, repair: Repair) {
  @ledger.take_account(@volume, repair)
  @ledger.check(@volume)
  expect repair.may_omit_losses == @should_warn
  @unsettled.clear()
  @should_warn = false
}

// It may move the group to another drive, or leave too little room for a repair.
fn World.write_large_file(edit self, edit rng: Rng) {
  group = rng.choice(named_groups(@volume)) else return
  @volume.write("{group}/large", marker.pad_end(rng.below(1100))) catch error {
    @check_refusal(error)
  }
}

// rules.tests checks each refusal exactly.
fn World.check_refusal(self, error: Error) {
  expect (error is :drive_missing and not @shelf.is_empty())
    or (error is :no_room | :needs_repair | :unavailable and @is_harsh)
}

fn World.change(edit self, edit rng: Rng, fresh_path: Str) {
  groups = if @is_harsh { named_groups(@volume) } else { served_groups(@volume) }
  group = rng.choice(groups) else ""
  {
    match if group.is_empty() { 0 } else { rng.below(7) } {
      0 | 1 | 2 => {
        @volume.declare(fresh_path, copies: if rng.chance(0.3) { 2 } else { 1 })
        @ledger.owed[fresh_path] = none
      }
      3 => {
        @volume.rename(group, fresh_path)
        @ledger.remove(group)
        @ledger.owed[fresh_path] = none
      }
      4 => {
        @volume.remove_tree(group)
        @ledger.remove(group)
      }
      else => for n in 0..100 { @volume.write("{group}/steps", "{n}") }
    }
  } catch error {
    @check_refusal(error)
  }
}
