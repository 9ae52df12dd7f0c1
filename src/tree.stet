// A tree of named nodes. Each drive has one for what it holds, and a volume has one for its groups.
//
// The nodes are in one list, and one hash table finds a child by its parent and its name. So a
// folder costs no more than a file, and moving one takes the same time whatever is in it. Nothing
// here recurses, since a path may be of any depth.
import xxh
import ./path

// The same changes to a new tree always give the same ids, so a drive's log can refer to them.
pub type Id = u32

pub const root: Id = 0

// This many would use up every id.
const max_nodes = 1 << 32

// The root is nobody's child, so its id is free to end a chain of links.
const no_link: Id = 0

type Node<T: Owned> {
  name: Text,
  value: T,
  is_in_use: Bool = true,
  parent: Id = root,
  first_child: Id = no_link,
  next_sibling: Id = no_link,
  previous_sibling: Id = no_link,
}

// The hash is kept here so that a search reads no node but the one that it's after.
data Slot { id: Id = no_link, hash: u32 = 0 }

// The table is probed linearly. Its size is a power of two, and at least twice the number of nodes.
pub type Tree<T: Owned> { nodes: List<Node<T>>, slots: List<Slot>, vacant: List<Id> = [] }
  // Every id that it stores is a node's, so following one can't go out of range.
  claim 1 <= @nodes.size <= max_nodes and @slots.size >= 1
  claim every node in @nodes { node.links_below(@nodes.size) }
  claim every slot in @slots { slot.id < @nodes.size }
  claim every id in @vacant { id < @nodes.size }

spec fn Node.links_below(self, size: Int) -> Bool {
  @parent < size and @first_child < size and @next_sibling < size and @previous_sibling < size
}

// Each id below this is a node's, which may have been removed.
pub spec fn Tree.id_limit(self) -> Int { @nodes.size }

pub fn Tree.new(take root_value: T) -> Tree<T> {
  Tree { nodes: [Node { name: "", value: root_value }], slots: [Slot {}, Slot {}] }
}

pub fn Tree.has(self, id: Id) -> Bool { id < @nodes.size and @nodes[id].is_in_use }
pub fn Tree.is_full(self) -> Bool { @nodes.size == max_nodes and @vacant.is_empty() }
pub fn Tree.value(self, id: Id) -> edit T { @nodes[id].value }
pub fn Tree.name(self, id: Id) -> Str { @nodes[id].name }
pub fn Tree.parent(self, id: Id) -> Id { @nodes[id].parent }
pub fn Tree.is_leaf(self, id: Id) -> Bool { @nodes[id].first_child == no_link }

pub fn Tree.child(self, parent: Id, name: Str) -> Id? {
  hash = hash_of(parent, name)
  var at = @wrapped(hash)
  while @slots[at].id != no_link {
    slot = @slots[at]
    if slot.hash == hash and @parent(slot.id) == parent and @name(slot.id) == name {
      return slot.id
    }

    at = @wrapped(at + 1)
  }

  none
}

// Follows a path as far as it exists. Returns the last node on it, and the part that's missing.
pub fn Tree.follow(self, full_path: Str) -> (Id, Str) {
  from full_path

  var id = root, rest = full_path
  while path.split_first(rest) is some((name, below)) {
    id = @child(id, name) else break
    rest = below
  }

  (id, rest)
}

pub fn Tree.find(self, full_path: Str) -> Id? {
  (id, rest) = @follow(full_path)
  if rest.is_empty() { id } else { none }
}

pub fn Tree.path_of(self, id: Id) -> Text {
  var chain = List<Id>(), at = id, text = ""
  while at != root {
    chain.push(at)
    at = @parent(at)
  }

  for link in reverse chain { text.add("/{@name(link)}") }
  text
}

// Whether `id` is `top` or is somewhere below it.
pub fn Tree.is_within(self, id: Id, top: Id) -> Bool {
  var at = id
  while at != top and at != root { at = @parent(at) }
  at == top
}

pub fn Tree.each_child(self, parent: Id, visit: fn(Id)) {
  var id = @nodes[parent].first_child
  while id != no_link {
    invariant id < @id_limit()

    visit(id)
    id = @nodes[id].next_sibling
  }
}

// Returns `top` and all that's below it, level by level, with children in their parents' order.
pub fn Tree.subtree(self, top: Id) -> List<Id> {
  claim every id in result { id < @id_limit() }

  var ids: List<Id> = [top], done = 0
  while done < ids.size {
    parent = ids[done]
    @each_child(parent, id => ids.push(id))
    done += 1
  }

  ids
}

// The parent mustn't have a child of this name yet.
pub fn Tree.add(edit self, parent: Id, name: Str, take value: T) -> Id {
  claim result < @id_limit() and @id_limit() >= (old self).id_limit()

  node = Node { name, value }
  id = @vacant.pop() else u32(@nodes.size)
  if id < @nodes.size { @nodes[id] = node } else { @nodes.push(node) }
  if 2 * @nodes.size > @slots.size { @grow_table() }
  @link(id, parent)
  id
}

// The new parent mustn't be within the node, or have a child of this name.
pub fn Tree.move(edit self, id: Id, parent: Id, name: Str) {
  claim @id_limit() == (old self).id_limit()

  @unlink(id)
  @nodes[id].name = name
  @link(id, parent)
}

// Removes a node and all that's below it.
pub fn Tree.remove(edit self, top: Id) {
  require top != root
  claim @id_limit() == (old self).id_limit()

  for id in reverse @subtree(top) {
    @unlink(id)
    @nodes[id].is_in_use = false
    @vacant.push(id)
  }
}

fn hash_of(parent: Id, name: Str) -> u32 { u32.wrap(xxh.xxh64(name, parent)) }

fn Tree.wrapped(self, position: Int) -> Int {
  claim 0 <= result < @slots.size

  position & (@slots.size - 1)
}

fn Tree.link(edit self, id: Id, parent: Id) {
  sibling = replace(edit @nodes[parent].first_child, id)
  if sibling != no_link { @nodes[sibling].previous_sibling = id }

  edit node = @nodes[id]
  node.parent = parent
  node.next_sibling = sibling
  node.previous_sibling = no_link
  @add_slot(Slot { id, hash: hash_of(parent, @name(id)) })
}

fn Tree.unlink(edit self, id: Id) {
  next = @nodes[id].next_sibling
  previous = @nodes[id].previous_sibling
  if next != no_link { @nodes[next].previous_sibling = previous }
  if previous != no_link {
    @nodes[previous].next_sibling = next
  } else {
    @nodes[@parent(id)].first_child = next
  }

  @remove_slot(id)
}

fn Tree.add_slot(edit self, slot: Slot) {
  proved require slot.id < @nodes.size

  var at = @wrapped(slot.hash)
  while @slots[at].id != no_link { at = @wrapped(at + 1) }
  @slots[at] = slot
}

fn Tree.remove_slot(edit self, id: Id) {
  var gap = @wrapped(hash_of(@parent(id), @name(id)))
  while @slots[gap].id != id { gap = @wrapped(gap + 1) }

  // A search stops at a gap, so any later slot whose search would cross this one moves into it.
  var at = @wrapped(gap + 1)
  while @slots[at].id != no_link {
    if @wrapped(at - Int(@slots[at].hash)) >= @wrapped(at - gap) {
      @slots[gap] = @slots[at]
      gap = at
    }

    at = @wrapped(at + 1)
  }

  @slots[gap] = Slot {}
}

fn Tree.grow_table(edit self) {
  larger = List.filled(2 * @slots.size, Slot {})
  for slot in replace(edit @slots, larger) {
    if slot.id != no_link { @add_slot(slot) }
  }
}
