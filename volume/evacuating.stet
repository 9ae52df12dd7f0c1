// Moves a drive's copies to the others, before it's retired. Each copy's place depends on where the
// ones before it went, and any may find none. So they're all planned before a drive is touched.
part of drives

// What a plan has given one drive so far. `directories` are those above the groups, in the index.
type Arrivals { groups: List<Id> = [], size: Int = 0, directories: Set<Id> = Set() }

// Gives each of a drive's groups a copy on another drive, unless it's already on them all.
fn Volume.evacuate(edit self, number: Int) fails Error {
  ids = @group_ids().filter(id => @group(id).carriers().has(number))
  if ids.any(id => not @group(id).damaged.is_empty()) { fail :needs_repair }

  count = @drive_count()
  var moving = ids.filter(id => @group(id).holders.size < count).map(id => @sized_copy(id))
  moving.sort_by(each_copy => (-each_copy.size, each_copy.path[..]))
  for home, arrivals in @plan_homes(moving) {
    for id in arrivals.groups { @add_planned_copy(id, home) }
  }
}

// Places each copy in turn, as if those before it had been made. Returns what each drive is to get.
fn Volume.plan_homes(self, copies: [SizedCopy]) -> List<Arrivals> fails Error {
  var plan = List.filled(@drives.size, Arrivals {})
  for moving in copies {
    var offers = @offers(moving.path)
    for number, arrivals in plan {
      edit offer = offers[number]
      if not offer.is_open { continue }
      offer.room -= arrivals.size
      offer.group_count += arrivals.groups.size
      offer.path_cost = min(offer.path_cost, @path_cost_beside(moving.id, arrivals.directories))
    }

    homes = choose_among(offers, moving.size, 1, @group(moving.id).carriers()) else fail :no_room
    edit arrivals = plan[homes[0]]
    arrivals.groups.push(moving.id)
    arrivals.size += moving.size + offers[homes[0]].path_cost
    @add_directories(moving.id, edit arrivals.directories)
  }

  plan
}
