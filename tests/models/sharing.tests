// Judges how a repair shared out the room, from what the drives had before it and after.
import ./bytes { Drive, whole_copies }
import ./files { Model }

// No group stays short where it would fit, or would have but for copies that were needed less.
pub fn check_room_was_shared(model: Model, before: [Drive], after: [Drive]) {
  for short in model.groups() {
    has = whole_copies(after, short)
    if not 0 < has < model.copies(short) { continue }

    // How many copies another group may be brought up to, while this one still has a place to go.
    fair_share = Map.of(model.groups(), other => {
      (other, if model.copies(other) >= model.copies(short) { has + 1 } else { has })
    })

    for number, drive in after {
      if drive.serves(short) { continue }
      needless = drive.groups.filter(other => {
        is_new = drive.serves(other) and not before[number].serves(other)
        is_new and whole_copies(before, other) >= fair_share[other]
      })

      expect not fits_without(model, drive, short, needless)
    }

    // It can't be seen which of a group's new copies came last, so those in the way are counted.
    for other in model.groups() {
      in_the_way = List.filled_by(after.size, number => number).count(number => {
        is_new = after[number].serves(other) and not before[number].serves(other)
        is_new
          and not after[number].serves(short)
          and fits_without(model, after[number], short, [other])
      })

      expect in_the_way <= max(fair_share[other] - whole_copies(before, other), 0)
    }
  }
}

fn fits_without(model: Model, drive: Drive, group: Str, dropped: [Text]) -> Bool {
  kept = drive.groups.filter(other => not dropped.has(other))
  drive.room_with(model, model.paths(kept + [group])) >= 0
}
