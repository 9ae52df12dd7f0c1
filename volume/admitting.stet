// Takes in the copies of a group that a mount or a returning drive brings, unless they've diverged.
//
// Versions can't tell when two copies of one image were each changed, so the drives themselves are
// compared. Those that are coming in and those that are present have diverged if, among them all:
// - one group is above or inside another,
// - a group has more copies than were asked for, or
// - two copies of a group differ, as src/comparison.stet defines that.
//
// A group that the volume only remembers is on none of them, and gives way.
part of drives

// New copies of a group, which have passed those checks.
type Admission {
  path: Str,
  copies: u32,

  // The drives whose new copies are damaged.
  damaged: List<Int>,

  // The group in the index, unless it's new there.
  known: Id?,

  // The remembered groups above or inside it, which have to leave the index first.
  displaced: List<Id>,
}

// Checks these drives' copies of a group, which aren't in the index yet. This, `find_damaged` and
// `admit` are inline because their calls would add a few percent for the smallest groups.
inline fn Volume.admission(self, path: Str, copies: u32, newcomers: [read Drive]) -> Admission
    fails Error {
  from path

  var known: Id? = none, displaced = List<Id>(), count = newcomers.size
  match @place_of(path) {
    :nowhere => {}
    :group(id) => {
      known = id
      count += @group(id).holders.size + @group(id).damaged.size
    }
    :ancestor(top) | :in_group(top) => displaced = @group_ids(top)
  }

  if count > copies or displaced.any(id => not @group(id).is_absent()) { fail :diverged }
  accepted: Accepted = if known is some(id) { @accepted_copies(id) } else { :nothing }
  damaged = comparison.find_damaged(path, newcomers, accepted) catch _ { fail :diverged }
  Admission { path, copies, damaged, known, displaced }
}

fn Volume.accepted_copies(self, id: Id) -> Accepted {
  group = @group(id)
  if group.is_absent() { return :nothing }
  if group.holders.first() is some(number) { return :whole(@drive(number)) }
  :damaged(group.damaged.map(number => @drive(number)))
}

// Puts the copies in the index. `numbers` are their drives, which are now present.
inline fn Volume.admit(edit self, admission: Admission, numbers: [Int]) {
  claim identical(@drives, old @drives) and @versions == old @versions
  claim @losses.may_omit == old @losses.may_omit

  // A group that's only remembered may have been changed in any way elsewhere.
  id = admission.known else @index_path(admission.path)
  if admission.known is none or @group(id).is_absent() {
    @set_group(id, admission.copies, @drive(numbers[0]).size_below(admission.path), holders: [])
  }

  for number in numbers {
    // allow(slow-guard): it looks only at the group's few copies.
    @group(id).add_mounted_copy(number, is_whole: not admission.damaged.has(number))
  }
}

fn Group.add_mounted_copy(edit self, number: Int, is_whole: Bool) {
  // Each drive is indexed once, and its tree has only one node at a path.
  require not @holders.has(number) and not @damaged.has(number)

  if is_whole { @holders.push(number) } else { @damaged.push(number) }
}
