// Works out from NOTES.md when a change that makes sense has to be refused all the same.
import drives { Error }
import ./model { Change, Model, is_within }

// A drive as it was last seen, when it was mounted alone.
pub data Drive { is_present: Bool, groups: List<Text> }

// Returns each reason to refuse a change. With none, the change has to be made.
pub fn obstacles(model: Model, all_drives: [Drive], change: Change) -> List<Error> {
  present = all_drives.filter(drive => drive.is_present)
  is_any_missing = present.size < all_drives.size
  var found = List<Error>()
  for group in groups_changed_inside(model, change) {
    copies = present.count(drive => drive.groups.has(group))
    if copies == 0 { found.push(:unavailable) }
    if is_any_missing and 0 < copies < model.copies(group) { found.push(:drive_missing) }
  }

  if is_any_missing and changes_groups(model, change) {
    found.push(:drive_missing)
    is_in_sight = present.any(drive => drive.groups.any(group => is_within(group, change.path())))
    if change is not :declare(_, _) and not is_in_sight { found.push(:unavailable) }
  }

  found
}

fn groups_changed_inside(model: Model, change: Change) -> List<Text> {
  paths: List<Text> = if change is :rename(from, to) { [from, to] } else { [change.path()] }
  paths.filter_map(path => model.group_above(path))
}

// Whether a change is to a group itself, or to a directory above one.
fn changes_groups(model: Model, change: Change) -> Bool { model.group_above(change.path()) is none }
