// Decides which drives have a group, and moves whole copies between them.
part of drives

// Changes how many drives have a group. Spare copies go from the drives that have the most groups.
pub fn Volume.set_copies(edit self, path: Str, copies: Int) fails Error {
  full = parse(path)
  count = @checked_copies(copies)
  @check_every_drive()
  id = match @place_of(full) {
    :nowhere => fail @unknown_path(if_sure: :not_a_group)
    :ancestor(_) | :in_group(_) => fail :not_a_group
    :group(found) => found
  }

  @check_can_change(id)

  before = @group(id).holders.sorted_by(number => @drive(number).group_count)
  added = @new_homes(id, max(count - before.size, 0), growth: 0) else fail :no_room
  @add_copies(id, added)
  for number in before[min(count, before.size)..] { @drop_copy(id, number) }
  for number in copy @group(id).holders { @drive(number).put(full, :group(count)) }
  @group(id).copies = count
  @commit(before + added)
}

// Makes sure that each copy of a group can grow by `growth` bytes. One that can't is moved, whole,
// to another drive. So this has to be the last check of a change.
fn Volume.make_room(edit self, id: Id, growth: Int) fails Error {
  @move_copies(
    id,
    @group(id).holders.filter(number => not @drive(number).can_grow_by(growth)),
    growth,
  )
}

// Moves a group off the `cramped` drives, to others where it can grow by `growth` bytes.
fn Volume.move_copies(edit self, id: Id, cramped: [Int], growth: Int) fails Error {
  if cramped.is_empty() { return }

  homes = @new_homes(id, cramped.size, growth) else fail :no_room
  @add_copies(id, homes)
  for number in cramped { @drop_copy(id, number) }
  @commit(cramped + homes)
}

// Chooses `count` drives that don't have a group, and have room for it and `growth` bytes more.
fn Volume.new_homes(self, id: Id, count: Int, growth: Int) -> List<Int>? {
  claim if result is some(homes) { homes.size == count and @group(id).are_new_homes(homes) }

  size = @copy_size(id) + growth
  carriers = @group(id).carriers()

  // This spares most refusals from following the group's path on every drive.
  roomy = @drives.count(slot => {
    slot is some(drive) and drive.can_grow_by(size) and not carriers.has(drive.label.number)
  })

  if roomy < count { return none }
  @choose_drives(@index.path_of(id), size, count, carriers)
}

fn Volume.add_copies(edit self, id: Id, homes: [Int]) {
  proved require if @group(id) returns group { group.are_new_homes(homes) }

  path = @index.path_of(id)
  source = @group(id).holders[0]
  for number in homes { @copy_between(source, number, path, path) }
  @group(id).holders.extend(homes)
}

// Adds a copy on a drive that was chosen some time ago, and so checks that it still has none.
fn Volume.add_planned_copy(edit self, id: Id, home: Int) {
  if @group(id).carriers().has(home) { panic("a drive was to get a second copy of a group") }
  @add_copies(id, [home])
}

fn Volume.drop_copy(edit self, id: Id, number: Int) {
  path = @index.path_of(id)
  @drive(number).remove(path)
  @group(id).holders.retain(holder => holder != number)
}

// Chooses `count` drives that have room for a group of `size` bytes at `path`.
fn Volume.choose_drives(self, path: Str, size: Int, count: Int, except: [Int]) -> List<Int>? {
  // They're all different, all present, and none of those that were ruled out.
  claim if result is some(chosen) { chosen.size == count and placement.are_different(chosen) }
  claim if result is some(chosen) {
    every number in chosen {
      @drives.get(number) is some(some(_)) and not except.has(number)
    }
  }

  choose_among(@offers(path), size, count, except)
}

// What each drive has to offer a group at `path`.
fn Volume.offers(self, path: Str) -> List<Offer> {
  @drives.map(slot => {
    drive = slot else return Offer { is_open: false, room: 0, path_cost: 0, group_count: 0 }
    Offer {
      is_open: true,
      room: max(drive.room(), 0),
      path_cost: drive.path_cost(path),
      group_count: drive.group_count,
    }
  })
}

fn choose_among(offers: [Offer], size: Int, count: Int, except: [Int]) -> List<Int>? {
  claim if result is some(chosen) { chosen.size == count and placement.are_different(chosen) }
  claim if result is some(chosen) {
    every number in chosen {
      offers.get(number) is some(offer) and offer.is_open and not except.has(number)
    }
  }

  var left = copy offers
  for at, number in except {
    invariant every i, offer in left {
      if offer.is_open { offers[i].is_open and not except[..at].has(i) }
    }

    left[number].is_open = false
  }

  placement.choose(left, size, count)
}

fn Volume.copy_between(edit self, giver: Int, taker: Int, from: Str, to: Str) {
  @drives.edit_two(giver, taker, (source, target) => {
    original = source else panic("a missing drive was copied")
    edit drive = target else panic("a missing drive was changed")
    drive.copy_from(original, from, to)
  })
}
