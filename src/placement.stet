// Chooses the drives for the copies of a group.
//
// Two aims pull apart. Putting a group beside its neighbors saves copying their directories, but
// putting them all on one drive would lose them all at once. So a group goes where its path is
// cheapest, among the drives that hold at most a quarter more groups than the emptiest.

// What one drive has to offer a group. A drive isn't open if it's missing, or already has a copy.
pub data Offer { is_open: Bool, room: Size, path_cost: Size, group_count: Size }

// Returns the numbers of `count` drives for a group of `size` bytes. There's an offer for each
// drive.
pub fn choose(offers: [Offer], size: Size, count: Size) -> List<Int>? {
  // A group is refused only if too few drives have room.
  claim (result is none) == (offers.count(offer => has_room(offer, size)) < count)
  claim if result is some(drives) {
    drives.size == count and are_different(drives) and all_have_room(offers, drives, size)
  }

  var left = copy offers, drives = List<Int>()
  for done in 0..count {
    invariant every drive in drives { not left[drive].is_open }
    invariant every i, offer in left { not offer.is_open or offer == offers[i] }
    invariant left.count(offer => has_room(offer, size)) + done
      == offers.count(offer => has_room(offer, size))

    drive = try choose_one(left, size)
    left[drive].is_open = false
    drives.push(drive)
  }

  drives
}

fn choose_one(offers: [Offer], size: Size) -> Int? {
  claim (result is none) == not offers.any(offer => has_room(offer, size))
  claim if result is some(drive) { 0 <= drive < offers.size and has_room(offers[drive], size) }

  // No drive is given a group while it has over a quarter more than another that could take it.
  claim if result is some(drive) {
    every other in offers {
      if has_room(other, size) { 4 * offers[drive].group_count <= 5 * other.group_count }
    }
  }

  // A drive that's no busier than the chosen one wouldn't have saved any directory space.
  claim if result is some(drive) {
    every other in offers {
      if has_room(other, size) and other.group_count <= offers[drive].group_count {
        offers[drive].path_cost <= other.path_cost
      }
    }
  }

  var best = try offers.find_where(offer => offer.fits(size))
  for drive, offer in offers {
    invariant every other in offers[..drive] {
      if has_room(other, size) { offers[best].group_count <= other.group_count }
    }

    if offer.fits(size) and offer.group_count < offers[best].group_count { best = drive }
  }

  fewest = offers[best].group_count
  most = fewest + fewest / 4
  for drive, offer in offers {
    invariant every other in offers[..drive] {
      if has_room(other, size) and other.group_count <= most {
        offers[best].path_cost <= other.path_cost
      }
    }

    if offer.fits(size) and offer.group_count <= most and offer.beats(offers[best]) { best = drive }
  }

  best
}

fn Offer.fits(self, size: Size) -> Bool { @is_open and size <= @room - @path_cost }

fn Offer.beats(self, other: Offer) -> Bool {
  if @path_cost != other.path_cost { return @path_cost < other.path_cost }
  if @group_count != other.group_count { return @group_count < other.group_count }
  @room > other.room
}

spec fn has_room(offer: Offer, size: Int) -> Bool {
  offer.is_open and offer.path_cost + size <= offer.room
}

spec fn all_have_room(offers: [Offer], drives: [Int], size: Int) -> Bool {
  every drive in drives { 0 <= drive < offers.size and has_room(offers[drive], size) }
}

pub spec fn are_different(drives: [Int]) -> Bool {
  every i in 0..drives.size {
    every j in 0..i { drives[i] != drives[j] }
  }
}
