// What a volume knows of its losses. Only this file changes any of it.
//
// A drive is "given up" when it's replaced or retired. If it was missing, groups may have gone with
// it, and the user is owed an account of them, which a repair gives. Three things keep track:
//
// The warning, `may_omit`, says that the index may lack some group. Reports and accounts then say
// `may_omit_losses`, and a path in no known group is "unavailable".
// - It starts at a mount, if a drive is missing or unsettled.
// - It starts when a plugged-in image shows that, elsewhere, a drive was given up or a change was
//   made with every drive. It also starts when its groups displace remembered ones.
// - It stops at a repair, whose account is the last to carry it, or when plugging in leaves no
//   drive missing or unsettled.
//
// `owes_account` says that the groups which the index remembers, and no drive has, may be losses.
// Without it they were just renamed or removed elsewhere, and are forgotten as the warning stops.
// - It starts when this volume gives up a missing drive, or hears of one given up elsewhere.
// - It stops only at this volume's own repair, since no other knows the names that it remembers.
//
// Those two are only in memory. The mark `is_unsettled`, in a drive's header, carries the debt to
// the next mount, which can't name what was lost and so has to warn.
// - A replacement drive starts with it.
// - The present drives get it when a missing drive, or one that has the mark, is retired.
// - A drive gets it when it turns out not to know that another was given up.
// - A repair clears it, in whichever volume has the drive then.
part of drives

type Losses {
  may_omit: Bool = false,
  owes_account: Bool = false,

  // How far each drive had got when the volume last had them all. It's only for telling whether a
  // returning drive has seen a change that was made with every drive since then.
  versions_when_whole: List<Version> = [],
}

// Every drive in service is present, and none is unsettled. The drives then have every group that
// no repair has accounted for.
spec fn Volume.is_whole_and_settled(self) -> Bool {
  every number, slot in @drives {
    if slot is some(drive) {
      not drive.label.is_unsettled
    } else {
      @versions.get(number)?.is_retired == true
    }
  }
}

fn Volume.is_complete(self) -> Bool {
  claim if result { @is_whole_and_settled() }

  @has_every_drive() and @unsettled_drives().is_empty()
}

fn Volume.unsettled_drives(self) -> List<Int> {
  claim every number, slot in @drives {
    if slot is some(drive) and drive.label.is_unsettled { result.has(number) }
  }

  @present_drives().filter(number => @drive(number).label.is_unsettled)
}

// The failure for a path that's in no known group. It's `if_sure` only if there are no others.
fn Volume.unknown_path(self, if_sure: Error = :not_found) -> Error {
  if @losses.may_omit { :unavailable } else { if_sure }
}

fn Volume.warn_unless_complete(edit self) { @losses.may_omit = not @is_complete() }

// It's called just before a drive is taken out.
fn Volume.note_departure(edit self) {
  if @company is :together { @losses.versions_when_whole = @versions }
}

// A missing drive is given up. The `heirs` are its replacement, or else the drives that stay.
fn Volume.owe_account(edit self, heirs: [Int]) {
  @losses.owes_account = true
  @unsettle(heirs)
}

// Retiring a present drive loses nothing, but mustn't take away the only mark of an earlier loss.
fn Volume.inherit_mark(edit self, retired: Drive) {
  if retired.label.is_unsettled { @unsettle(@present_drives()) }
}

// Marks a drive if another has been given up since the versions that it `knew`. That it missed this
// may be the only sign, as in images from before headers had the mark. Whatever next writes its
// header may end that sign, but saves the mark.
fn Volume.unsettle_if_uninformed(edit self, number: Int, knew: [Version]) {
  for other, version in knew {
    if version.is_given_up_by(@versions[other]) { @drive(number).set_unsettled(true) }
  }
}

fn Volume.unsettle(edit self, numbers: [Int]) {
  for number in numbers { @drive(number).set_unsettled(true) }
}

// Takes in what happened elsewhere, before the returning drive is present. `heard` are the versions
// in its header, and `knew` are those that the volume had until then.
fn Volume.note_news(edit self, knew: [Version], heard: [Version]) {
  for number, version in heard {
    was = knew.get(number) else Version {}
    if was.is_given_up_by(version) { @losses.owes_account = true }

    // A whole volume may have put a new group on any drive, and told only one other.
    if was.is_far_behind(version) or @losses.changed_while_whole_elsewhere(number, version) {
      @losses.may_omit = true
    }
  }

  for number in @present_drives() { @unsettle_if_uninformed(number, knew) }
}

// Whether a version shows a change made with every drive, since this volume last had them all. The
// latest version can't tell if the volume has since given that drive up, which outranks any change.
fn Losses.changed_while_whole_elsewhere(self, number: Int, version: Version) -> Bool {
  last = @versions_when_whole.get(number) else return false
  last.is_far_behind(version) and not last.is_given_up_by(version)
}

// Forgets the remembered groups that are in a returning drive's way. That shows that groups were
// changed elsewhere, even if no version does.
fn Volume.displace(edit self, ids: Set<Id>) {
  for id in ids { @unindex(id) }
  if not ids.is_empty() { @losses.may_omit = true }
}

fn Volume.stop_warning_if_complete(edit self) {
  if not @losses.may_omit or not @is_complete() { return }
  if not @losses.owes_account { @forget_absent_groups() }
  @losses.may_omit = false
}

// Ends a repair, and returns whether its account may omit losses.
fn Volume.settle(edit self) -> Bool {
  unsettled = @unsettled_drives()
  for number in unsettled { @drive(number).set_unsettled(false) }
  @commit(unsettled)
  @losses.owes_account = false
  replace(edit @losses.may_omit, false)
}
