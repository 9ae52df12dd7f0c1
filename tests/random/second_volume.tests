// Drives are unplugged, damaged, changed in a second volume and plugged back in, at random. Each
// return is compared with a mount of the same images, and with a ledger of what was written.
import drives { Repair, Volume }
import random { Rng }
import ../models/files { is_within }
import ../support/helpers {
  damage_file, mounted, named_groups, new_volume, served_groups, text_at, view_of,
}
import ../support/ledger { Ledger }
import ../support/shelf { Shelf }

// It's small, so that groups move and logs are compacted.
const capacity = 1500

// Each file starts with this, so that it can be found in an image.
const marker = "a file starts here"

// These can't all be groups at once.
const paths: List<Text> = ["/a", "/a/x", "/a/y", "/b", "/b/x", "/b/x/y", "/c", "/d", "/e"]

// Whether a drive that the first volume lacked has been given up, anywhere, since its last account.
// If that was before it was mounted, it depends on whether the images showed it then.
type Loss = no | yes | before_mount

// All that's outside the volume in hand, whether that's the first or a second.
type World {
  shelf: Shelf = Shelf {},
  ledger: Ledger = Ledger {},

  // Each drive is given up only once, so that two volumes never both replace it.
  given_up: Set<Int> = Set(),

  loss: Loss = :no,
  is_in_second_volume: Bool = false,
}

test "a drive that's plugged in serves what a mount would, and no group vanishes" (seed: u64) {
  set_time_limit(120s)
  for run in 0..8 { run_world(random.stream(seed, run)) }
}

fn run_world(take rng: Rng) {
  var volume = new_volume(rng.between(1, 4), capacity), world = World {}
  for _ in 0..100 {
    present = volume.present_drives()
    match rng.below(20) {
      0 | 1 => if rng.choice(present) is some(one) { world.shelf.unplug(edit volume, one) }
      2 => for one in present { world.shelf.unplug(edit volume, one) }
      3 | 4 | 5 => world.travel(edit rng)
      6 => if rng.choice(world.shelf.numbers()) is some(one) and rng.chance(0.3) {
        damage_file(edit world.shelf.images[one], marker)
      }
      7 => if not present.is_empty() {
        volume = mounted(volume, present)
        if world.loss is :yes { world.loss = :before_mount }
      }
      8..=13 => if rng.choice(world.shelf.numbers()) is some(one) {
        world.plug_in(edit volume, one)
      }
      else => if not present.is_empty() { world.change(edit rng, edit volume) }
    }

    if rng.choice(volume.present_drives()) is some(one) { check_straight_back(edit volume, one) }
  }
}

fn check_straight_back(edit volume: Volume, number: Int) {
  before = all_answers(volume)
  expect volume.plug_in(volume.unplug(number)) == number
  expect all_answers(volume) == before
}

fn all_answers(volume: Volume) -> List<Text> {
  present = volume.present_drives()
  var answers: List<Text> = ["{view_of(volume)} {volume.short_groups()} {volume.usage()}"]
  for number in present { answers.push("{volume.report([number])}") }
  for path in paths {
    answers.push(text_at(volume, "{path}/steps") catch error { "{error}" })
    answers.push("{volume.list(path)}" catch error { "{error}" })
  }

  answers
}

fn World.plug_in(edit self, edit volume: Volume, number: Int) {
  others = volume.present_drives()
  known = named_groups(volume)
  @shelf.plug_in(edit volume, number)

  fresh = mounted(volume, others + [number])
  present = volume.present_drives()
  (report, wanted) = (volume.report(present), fresh.report(present))
  expect fresh.set_aside == [] and report.served == wanted.served
  for group in wanted.served + wanted.lost { expect volume.holders(group) == fresh.holders(group) }
  expect volume.short_groups().filter(group => not report.lost.has(group))
    == fresh.short_groups().filter(group => not wanted.lost.has(group))
  @check_remembered(volume, fresh, known)

  // While a drive is still out, the volume may have heard nothing of a group from elsewhere.
  unheard_of = @ledger.owed.keys().filter(group => not known.has(group))
  @ledger.check(volume, excused: if volume.missing_drives().is_empty() { [] } else { unheard_of })
}

// A volume differs from a fresh mount of its drives by the groups that it only remembers.
fn World.check_remembered(self, volume: Volume, fresh: Volume, known: [Text]) {
  (report, wanted) = (volume.report(volume.present_drives()), fresh.report([]))
  kept = report.lost.filter(group => not wanted.lost.has(group))
  absent = known.filter(group => not wanted.lost.any(found => overlap(group, found))).sorted()

  // The harm: after a loss, a group goes only if another takes its path.
  if @loss is :yes or not kept.is_empty() { expect kept == absent }
  for group in kept { expect volume.read("{group}/steps") fails :unavailable }
  if wanted.may_omit_losses { return }

  expect not report.may_omit_losses
  if @loss is :no or kept.is_empty() { expect all_answers(volume) == all_answers(fresh) }
}

fn overlap(path: Str, other: Str) -> Bool { is_within(path, other) or is_within(other, path) }

// Mounts some of the shelf's drives as a second volume, changes that, and puts them back.
fn World.travel(edit self, edit rng: Rng) {
  numbers = @shelf.numbers().filter(_ => rng.chance(0.8))
  if numbers.is_empty() { return }
  var elsewhere = Volume.mount(numbers.map(number => copy @shelf.images[number]))
  @shelf.images.retain((number, _) => not numbers.has(number))
  @is_in_second_volume = true
  for _ in 0..rng.below(8) { @change(edit rng, edit elsewhere) }
  @is_in_second_volume = false
  for number in elsewhere.present_drives() { @shelf.unplug(edit elsewhere, number) }
}

// rules.tests checks each refusal exactly.
fn World.change(edit self, edit rng: Rng, edit volume: Volume) {
  present = volume.present_drives()
  path = paths[rng.below(paths.size)]
  group = rng.choice(volume.report(present).served) else path
  {
    match rng.below(20) {
      0..=4 => {
        volume.declare(path, copies: rng.between(1, 2))
        @use_path_again(path)
        @write(edit rng, edit volume, path)
      }
      5 | 6 => if @ledger.owed.has(group) {
        volume.rename(group, path)
        contents = @ledger.owed.swap_remove(group) else panic("it's owed")
        @use_path_again(path)
        @ledger.owed[path] = contents
      }
      7 => {
        volume.remove_tree(group)
        @ledger.remove(group)
      }
      8 => volume.set_copies(group, rng.between(1, 3))
      9 => {
        repair = volume.repair()
        @note_repair(volume, repair)
      }
      10 => _ = volume.even_out()
      11 => if present.size < 4 { _ = volume.add_drive(capacity) }
      12 => if rng.chance(0.3) {
        _ = volume.retire(present[rng.below(present.size)])
        if @is_in_second_volume { @loss = :yes }
      }
      13 => @give_up_a_drive(edit rng, edit volume)
      else => @write(edit rng, edit volume, group)
    }
  } catch _ {}
}

fn World.write(edit self, edit rng: Rng, edit volume: Volume, group: Str) {
  if not served_groups(volume).has(group) { return }
  contents = "{marker} {rng.below(1000)}".pad_end(rng.below(600))
  volume.write("{group}/steps", contents)
  @ledger.owed[group] = contents
}

fn World.use_path_again(edit self, path: Str) {
  @ledger.owed.retain((group, _) => not overlap(group, path))
}

fn World.give_up_a_drive(edit self, edit rng: Rng, edit volume: Volume) {
  number = rng.choice(volume.missing_drives()) else return
  if not @shelf.has(number) or not @given_up.add(number) { return }
  @shelf.discard(number)

  // A volume can't answer for a group from elsewhere that it has had no sign of, as NOTES.md says.
  report = volume.report(volume.present_drives())
  if not report.may_omit_losses {
    @ledger.owed.retain((group, _) => report.served.has(group) or report.lost.has(group))
  }

  account = if rng.chance(0.5) { volume.retire(number) } else { volume.replace(number, capacity) }
  @loss = :yes
  if account is some(repair) { @note_repair(volume, repair) }
}

fn World.note_repair(edit self, volume: Volume, repair: Repair) {
  @ledger.take_account(volume, repair)
  if not @is_in_second_volume { @loss = :no }
}
