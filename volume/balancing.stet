// Evens out the number of groups on the drives.
part of drives

// Moves whole copies to drives that hold at least two fewer groups, until none that has room lacks
// one. A group with a damaged copy stays where it is. Returns the groups that moved, sorted.
pub fn Volume.even_out(edit self) -> List<Text> fails Error {
  claim succeeds == (old self).has_every_drive()

  @check_every_drive()

  // Small groups go first, since they're the cheapest to copy and the most of them fit.
  var movable = @group_ids().filter(id => @group(id).is_movable()).map(id => @sized_copy(id))
  movable.sort_by(group => (group.size, group.path[..]))
  before = movable.map(group => @group(group.id).holders.sorted())

  // A move can make another possible that a pass has gone by, so the last pass has to find none.
  var touched = Set<Int>()
  while @balancing_pass(movable, edit touched) {}
  @commit(touched.keys())

  var moved = List<Text>(), bystanders = Set<Int>()
  for at, group in movable {
    holders = @group(group.id).holders.sorted()
    if holders == before[at] { continue }
    moved.push(group.path)
    bystanders.extend(holders.filter(number => not touched.has(number)))
  }

  // A group's other drives are told. Otherwise an old image of the drive that it left would pass
  // for a current copy beside them, and they could be changed without the one that moved.
  for number in bystanders { @save_header(number) }
  moved.sorted()
}

// A lost group has no copy. It's in the index until the next repair, even with every drive present.
fn Group.is_movable(self) -> Bool { @damaged.is_empty() and not @holders.is_empty() }

type Move { id: Id, giver: Int, taker: Int }

// `held` has the positions in the list of movable groups that each drive had when the pass began.
// `tried` is how many of a giver's have been offered to a taker, so that none is offered twice.
type Pass { held: List<List<Int>>, tried: Map<(Int, Int), Int> = Map() }

// Returns whether it moved anything. Each move makes the drives more even, so the passes end.
fn Volume.balancing_pass(edit self, movable: [SizedCopy], edit touched: Set<Int>) -> Bool {
  var pass = Pass { held: List.filled(@drives.size, List<Int>()) }, has_moved = false
  for at, group in movable {
    for number in @group(group.id).holders { pass.held[number].push(at) }
  }

  while @next_move(movable, edit pass) is some(move) {
    @add_planned_copy(move.id, move.taker)
    @drop_copy(move.id, move.giver)
    touched.extend([move.giver, move.taker])
    has_moved = true
  }

  has_moved
}

// The fullest drive that can give does so, to the emptiest that can take. With nothing in the way,
// no drive then both gives and takes, and so no move is wasted.
fn Volume.next_move(self, movable: [SizedCopy], edit pass: Pass) -> Move? {
  emptiest_first = @present_drives().sorted_by(number => @drive(number).group_count)
  for giver in reverse emptiest_first {
    for taker in emptiest_first {
      if @drive(giver).group_count - @drive(taker).group_count < 2 { break }
      edit tried = pass.tried.get_or_insert((giver, taker), 0)
      for at in pass.held[giver][tried..] {
        // The rest are larger still. They keep their turn, in case the taker frees some room.
        if movable[at].size > @drive(taker).room() { break }
        tried += 1
        if @can_move(movable[at], giver, taker) { return Move { id: movable[at].id, giver, taker } }
      }
    }
  }

  none
}

fn Volume.can_move(self, group: SizedCopy, giver: Int, taker: Int) -> Bool {
  holders = @group(group.id).holders
  holders.has(giver)
    and not holders.has(taker)
    and @drive(taker).can_grow_by(@drive(taker).path_cost(group.path) + group.size)
}
