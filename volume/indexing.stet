// The index, which says where each group is and how large. It's a tree of the groups and the
// directories above them, kept only in memory. Only this file adds, moves or removes its nodes, or
// sets a group's size.
part of drives

// `copies` is how many were asked for, and `holders` are the present drives that have a whole one.
// A copy in which any file is `damaged` serves nothing, so that nobody works from part of a group.
// `contents_size` is the bytes that all that's inside it takes in each copy. It's kept so that
// looking for room needn't go through the files.
type Group { copies: u32, contents_size: Int, holders: List<Int>, damaged: List<Int> = [] }
  // No drive counts for two of a group's copies, whether they're whole or damaged.
  claim placement.are_different(@holders) and placement.are_different(@damaged)
  claim every number in @holders { not @damaged.has(number) }

// The present drives that have a copy, whole or damaged.
fn Group.carriers(self) -> List<Int> { @holders + @damaged }

// Whether the volume only remembers the group, since no present drive has a copy.
fn Group.is_absent(self) -> Bool { @holders.is_empty() and @damaged.is_empty() }

// The drives are all different, and none has a copy of the group, even a damaged one.
spec fn Group.are_new_homes(self, homes: [Int]) -> Bool {
  placement.are_different(homes)
    and every number in homes { not @holders.has(number) and not @damaged.has(number) }
}

fn Volume.group(self, id: Id) -> edit Group {
  edit group = @index.value(id) else panic("a directory was taken for a group")
  group
}

// The groups at `top` or below it.
fn Volume.group_ids(self, top: Id = tree.root) -> List<Id> {
  @index.subtree(top).filter(id => @index.value(id) is not none)
}

// Where a path leads, as far as the index can tell without asking a drive.
type Place = ancestor(Id) | group(Id) | in_group(Id) | nowhere

fn Volume.place_of(self, path: Str) -> Place {
  (id, rest) = @index.follow(path)
  if @index.value(id) is none {
    if rest.is_empty() { :ancestor(id) } else { :nowhere }
  } else {
    if rest.is_empty() { :group(id) } else { :in_group(id) }
  }
}

// Adds to the index whichever directories on a path are missing, and returns the last.
fn Volume.index_path(edit self, path: Str) -> Id {
  (last, missing) = @index.follow(path)
  var id = last, rest = missing
  while paths.split_first(rest) is some((name, below)) {
    id = @index.add(id, name, none)
    rest = below
  }

  id
}

// Makes a group of a node that `index_path` has just added, or starts afresh the one that's there.
fn Volume.set_group(edit self, id: Id, copies: u32, contents_size: Int, take holders: List<Int>) {
  proved require placement.are_different(holders)

  @index.value(id) = Group { copies, contents_size, holders }
}

// Moves a group, or a directory of groups, to a path that's free.
fn Volume.move_in_index(edit self, id: Id, to: Str) {
  (folder, name) = paths.split_last(to)
  old_parent = @index.parent(id)
  @index.move(id, @index_path(folder), name)
  @prune_index(old_parent)
}

fn Volume.unindex(edit self, id: Id) {
  parent = @index.parent(id)
  @index.remove(id)
  @prune_index(parent)
}

fn Volume.forget_absent_groups(edit self) {
  claim identical(@drives, old @drives) and @versions == old @versions

  for id in @group_ids() {
    if @group(id).is_absent() { @unindex(id) }
  }
}

// Drops a directory that no longer leads to a group, and so on upward.
fn Volume.prune_index(edit self, from: Id) {
  var id = from
  while id != tree.root and @index.is_leaf(id) {
    parent = @index.parent(id)
    @index.remove(id)
    id = parent
  }
}

// Every change inside a group has to call this, with the bytes that it adds to each copy. They're
// negative if it frees some.
fn Volume.note_growth(edit self, id: Id, growth: Int) { @group(id).contents_size += growth }

// The bytes that a copy of a group takes, without the directories above it.
fn Volume.copy_size(self, id: Id) -> Int {
  group = @group(id)
  format.stored_size(@index.name(id), :group(group.copies)) + group.contents_size
}

// One copy of a group, and its `copy_size`.
type SizedCopy { id: Id, path: Text, size: Int }

fn Volume.sized_copy(self, id: Id) -> SizedCopy {
  SizedCopy { id, path: @index.path_of(id), size: @copy_size(id) }
}

// The bytes for the directories above a group, on a drive that had just these ones.
fn Volume.path_cost_beside(self, id: Id, directories: Set<Id>) -> Int {
  @size_above(id, directory => not directories.has(directory))
}

// Adds the directories above a group to a set, and returns the bytes for those that it lacked.
fn Volume.add_directories(self, id: Id, edit directories: Set<Id>) -> ignorable Int {
  @size_above(id, directory => directories.add(directory))
}

// Adds up the directories above a group, from the nearest, and stops at one that isn't new.
fn Volume.size_above(self, id: Id, is_new: fn(Id) -> Bool) -> Int {
  var at = @index.parent(id), size = 0
  while at != tree.root and is_new(at) {
    size += format.stored_size(@index.name(at), :ancestor)
    at = @index.parent(at)
  }

  size
}
