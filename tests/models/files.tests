// A plain file system with no drives, written from the spec and the README. It shares no code with
// the package.

pub type Node = group(Int) | folder | file(Text)

pub type Change =
  | declare(Text, Int)
  | set_copies(Text, Int)
  | write(Text, Text)
  | make_folder(Text)
  | rename(Text, Text)
  | remove(Text)
  | remove_tree(Text)

// The path that a change is about, which for a rename is the old one.
pub fn Change.path(self) -> Text {
  match self {
    :declare(path, _) | :set_copies(path, _) => path
    :write(path, _) | :rename(path, _) => path
    :make_folder(path) | :remove(path) | :remove_tree(path) => path
  }
}

// Where a path is after the change.
pub fn Change.moved(self, path: Str) -> Text {
  if self is :rename(from, to) and is_within(path, from) { "{to}{path[from.size..]}" } else { path }
}

// The directories above groups aren't stored, since they follow from the groups.
pub data Model { nodes: Map<Text, Node> = Map() }

pub fn is_within(path: Str, top: Str) -> Bool { "{path}/".starts_with("{top}/") }

// The directories above a path, apart from the root.
pub fn parents(path: Str) -> List<Text> {
  var found = List<Text>()
  for at in 1..path.size {
    if path[at] == '/' { found.push(path[..at]) }
  }

  found
}

pub fn Model.groups(self) -> List<Text> {
  @nodes.keys().filter(path => @nodes[path] is :group(_)).sorted()
}

pub fn Model.copies(self, group: Str) -> Int {
  :group(copies) = @nodes[group] else panic("that isn't a group")
  copies
}

pub fn Model.group_above(self, path: Str) -> Text? {
  parents(path).first_where(parent => @nodes.get(parent) is some(:group(_)))
}

pub fn Model.has(self, path: Str) -> Bool { @nodes.any((other, _) => is_within(other, path)) }

// Whether each of a group's files is whole on one of these drives. `damaged` has the drive and the
// path of each damaged file.
pub fn Model.has_each_file_whole(self, group: Str, numbers: [Int], damaged: [(Int, Text)]) -> Bool {
  @nodes.all((path, _) => {
    not is_within(path, group) or numbers.any(number => not damaged.has((number, path)))
  })
}

fn Model.can_hold_file(self, path: Str) -> Bool {
  @group_above(path) is not none
    and not parents(path).any(parent => @nodes.get(parent) is some(:file(_)))
}

fn Model.put(edit self, path: Str, node: Node) {
  for parent in parents(path) {
    if @group_above(parent) is not none { @nodes[parent] = :folder }
  }

  @nodes[path] = node
}

// Makes a change, or returns false if it makes no sense.
pub fn Model.apply(edit self, change: Change) -> Bool {
  match change {
    :declare(path, copies) => {
      if @has(path) or @group_above(path) is not none { return false }
      @put(path, :group(copies))
    }
    :set_copies(path, copies) => {
      if not @groups().has(path) { return false }
      @put(path, :group(copies))
    }
    :write(path, contents) => {
      if not @can_hold_file(path) or @nodes.get(path) == :folder { return false }
      @put(path, :file(contents))
    }
    :make_folder(path) => {
      if not @can_hold_file(path) or @has(path) { return false }
      @put(path, :folder)
    }
    :rename(from, to) => {
      if not @has(from) or @has(to) or is_within(to, from) { return false }
      is_in_group = @group_above(from) is not none
      if is_in_group and not @can_hold_file(to) { return false }
      if not is_in_group and @group_above(to) is not none { return false }
      moving = @nodes.filter((path, _) => is_within(path, from))
      @nodes.retain((path, _) => not is_within(path, from))
      for path, node in moving { @put("{to}{path[from.size..]}", node) }
    }
    :remove(top) => {
      if @nodes.any((path, _) => path != top and is_within(path, top)) { return false }
      return @nodes.swap_remove(top) is not none
    }
    :remove_tree(top) => {
      if not @nodes.has(top) { return false }
      @nodes.retain((path, _) => not is_within(path, top))
    }
  }

  true
}

// The paths that a drive with these groups needs.
pub fn Model.paths(self, groups: [Text]) -> List<Text> { @view(groups).keys() }

// All that a drive with these groups should show: each path, with a file's contents or its kind.
pub fn Model.view(self, groups: [Text]) -> Map<Text, Text> {
  var view = Map<Text, Text>()
  for group in groups {
    for parent in parents(group) { view[parent] = "a folder" }
  }

  for path, node in @nodes {
    if not groups.any(group => is_within(path, group)) { continue }
    view[path] = match node {
      :group(_) => "a group"
      :folder => "a folder"
      :file(contents) => contents
    }
  }

  view
}
