// Works out from NOTES.md when a change that makes sense has to be refused all the same.
import drives { Error }
import ./bytes { Drive, size_of }
import ./files { Change, Model, is_within, parents }

// Returns each reason to refuse a change. With none, the change has to be made.
pub fn obstacles(model: Model, after: Model, all_drives: [Drive], change: Change) -> List<Error> {
  present = all_drives.filter(drive => drive.is_present)
  is_any_missing = present.size < all_drives.size
  var found = List<Error>()
  for group in groups_changed_inside(model, change) {
    copies = present.count(drive => drive.serves(group))
    if copies == 0 { found.push(:unavailable) }
    if copies > 0 and present.any(drive => drive.damaged.has(group)) { found.push(:needs_repair) }
    if is_any_missing and 0 < copies < model.copies(group) { found.push(:drive_missing) }
  }

  if is_any_missing and changes_groups(model, change) {
    found.push(:drive_missing)
    is_in_sight = present.any(drive => carries(drive, change.path()))
    if change is not :declare(_, _) and not is_in_sight { found.push(:unavailable) }
  }

  if not has_room(model, after, present, change) { found.push(:no_room) }
  found
}

// Whether a change may take a group off a drive, other than by removing it.
pub fn may_evict(before: Model, after: Model, drive: Drive, change: Change, group: Str) -> Bool {
  if change is :set_copies(path, _) { return path == group }
  growing_group(after, change) == group and drive.room(after) < least_room(before, drive)
}

fn has_room(model: Model, after: Model, present: [Drive], change: Change) -> Bool {
  if change is :rename(from, _) and changes_groups(model, change) {
    // No group moves, and the old directories are freed only once the new ones are there.
    return present.filter(drive => carries(drive, from)).all(drive => {
      paths = after.paths(drive.groups.map(group => change.moved(group)))
      drive.room_with(after, Set.of(paths + parents(from)).keys()) >= least_room(model, drive)
    })
  }

  group = growing_group(after, change) else return true
  needed = match change {
    :declare(_, copies) | :set_copies(_, copies) => copies
    else => present.count(drive => drive.groups.has(group))
  }

  needed <= present.count(drive => {
    if drive.groups.has(group) { return drive.room(after) >= least_room(model, drive) }
    there = model.paths(drive.groups)
    drive.room(model) >= size_of(after, after.paths([group]).filter(path => not there.has(path)))
  })
}

// A drive that was full when another was added has less than no room, and mustn't get any fuller.
fn least_room(model: Model, drive: Drive) -> Int { min(drive.room(model), 0) }

// The group that a change needs room for.
fn growing_group(after: Model, change: Change) -> Text? {
  match change {
    :declare(path, _) | :set_copies(path, _) => path
    :write(path, _) | :make_folder(path) | :rename(_, path) => after.group_above(path)
    :remove(_) | :remove_tree(_) => none
  }
}

fn carries(drive: Drive, path: Str) -> Bool { drive.groups.any(group => is_within(group, path)) }

fn groups_changed_inside(model: Model, change: Change) -> List<Text> {
  if change is :set_copies(group, _) { return [group] }
  paths: List<Text> = if change is :rename(from, to) { [from, to] } else { [change.path()] }
  paths.filter_map(path => model.group_above(path))
}

// Whether a change is to a group itself, or to a directory above one.
fn changes_groups(model: Model, change: Change) -> Bool { model.group_above(change.path()) is none }
