// One simulated drive. It's a whole file system by itself, and knows nothing of what others hold.
//
// Every change is a record that's added to the image and applied to the tree, and opening an image
// applies its records again. The volume decides whether a change is allowed and has room, so a
// change that makes no sense here is a bug, and panics.
import crc
import ./format { Damaged, File, Item, Label, Record, Version }
import ./path
import ./tree { Id, Tree, root }

// A small log isn't worth rewriting until it has this much waste.
const tolerated_waste = 4096

// `offset` is where a file's contents are in the image.
internal data Stored { item: Item, offset: Size = 0 }

pub type Drive {
  pub readonly label: Label,
  pub readonly image: List<u8>,

  // The size that the image would have without the records that later ones have overridden.
  pub readonly used: Size,
  pub readonly group_count: Size = 0,
  drive_count: u32,
  log_checksum: u32 = 0,
  internal readonly nodes: Tree<Stored> = Tree.new(Stored { item: :ancestor }),
}

// Returns an empty drive, whose image can be opened once `commit` has been called.
pub fn Drive.new(label: Label, drive_count: u32) -> Drive {
  size = format.header_size(drive_count)
  Drive { label, drive_count, image: List.filled(size, u8(0)), used: size }
}

// Reads an image, and returns the drive with the versions that it last knew of.
pub fn open(take image: List<u8>) -> (Drive, List<Version>) fails Damaged {
  // Not even if the log is forged, and has the right checksums.
  claim never panics
  claim if succeeds { result.0.image == old image }

  header = format.read_header(image)
  var drive = Drive(header.label, u32(header.versions.size))
  var at = drive.image.size
  while at < image.size {
    (record, size) = format.read_record(image[at..])
    drive.log_checksum = crc.crc32c(drive.log_checksum, image[at..at + size])
    at += size
    drive.apply(record, offset: at)
    if record is :put(_, _, :file(file)) { at += file.size }
  }

  if drive.log_checksum != header.log_checksum or drive.is_overfull(header.versions) {
    fail Damaged {}
  }

  if drive.nodes.subtree(root).any(id => drive.is_needless(id)) { fail Damaged {} }
  drive.image = image
  (drive, header.versions)
}

pub fn Drive.into_image(take self) -> List<u8> { take @image }

// The last eighth of a drive is kept for its log, so that a full one isn't rewritten at each
// change.
pub fn usable_size(capacity: Size) -> Int { capacity - capacity / 8 }

// It's negative if the header has grown into the part that's kept back.
pub fn Drive.room(self) -> Int { usable_size(@label.capacity) - @used }

// A change that needs no more room always fits.
pub fn Drive.can_grow_by(self, growth: Int) -> Bool { growth <= 0 or growth <= @room() }

// Only the header's entries for added drives may take from the part that's kept back.
fn Drive.is_overfull(self, versions: [Version]) -> Bool {
  @room() < 0 and -@room() > format.version_size * format.added_count(versions)
}

pub fn file_item(contents: [u8]) -> Item {
  :file(File { size: contents.size, checksum: crc.crc32c(0, contents) })
}

// Returns the last item on a path that exists, and the part of the path that's missing.
pub fn Drive.follow(self, full_path: Str) -> (Item, Str) {
  from full_path

  (id, rest) = @nodes.follow(full_path)
  (@item(id), rest)
}

// Returns a file's contents, or none if the path isn't a file's.
pub fn Drive.read(self, full_path: Str) -> [u8]? {
  from self

  id = try @nodes.find(full_path)
  if @item(id) is :file(_) { @contents(id) } else { none }
}

// Whether there's nothing below a path, or none if the drive lacks it.
pub fn Drive.is_leaf(self, full_path: Str) -> Bool? { @nodes.is_leaf(try @nodes.find(full_path)) }

pub fn Drive.each_child(self, folder: Str, visit: fn(Str, Item)) {
  @nodes.each_child(@id_of(folder), id => visit(@nodes.name(id), @item(id)))
}

// Returns each group's path and its number of copies.
pub fn Drive.groups(self) -> List<(Text, u32)> {
  @nodes.subtree(root).filter_map(id => {
    :group(copies) = @item(id) else return none
    (@nodes.path_of(id), copies)
  })
}

// The bytes that the directories above the groups take.
pub fn Drive.ancestors_size(self) -> Int {
  @nodes.subtree(root)[1..].filter(id => @item(id) is :ancestor).sum(id => @size_of_node(id))
}

// Whether each file at a path or below it matches its checksum.
pub fn Drive.is_intact(self, full_path: Str) -> Bool {
  not @nodes.subtree(@id_of(full_path)).any(id => @is_damaged(id))
}

// The paths of the files below a path that don't match their checksums.
pub fn Drive.damaged_files(self, full_path: Str) -> List<Text> {
  @nodes.subtree(@id_of(full_path)).filter(id => @is_damaged(id)).map(id => @nodes.path_of(id))
}

// The bytes that the missing directories above a path would take.
pub fn Drive.path_cost(self, full_path: Str) -> Int {
  var rest = @nodes.follow(path.split_last(full_path).0).1, cost = 0
  while path.split_first(rest) is some((name, below)) {
    cost += format.stored_size(name, :folder)
    rest = below
  }

  cost
}

// The bytes that a path and all that's below it take.
pub fn Drive.size_of(self, full_path: Str) -> Int {
  @nodes.subtree(@id_of(full_path)).sum(id => @size_of_node(id))
}

// The bytes that all that's below a path takes.
pub fn Drive.size_below(self, full_path: Str) -> Int {
  @nodes.subtree(@id_of(full_path))[1..].sum(id => @size_of_node(id))
}

// Adds or replaces an item, and makes the directories above it. Only a file has contents.
pub fn Drive.put(edit self, full_path: Str, item: Item, contents: [u8] = "") {
  (folder, name) = path.split_last(full_path)
  _ = @record(:put(@make_directories(folder), name, item), contents)
}

// Makes the directories above `to`, and drops the ancestors that only `from` needed.
pub fn Drive.move(edit self, from: Str, to: Str) {
  (folder, name) = path.split_last(to)
  _ = @record(:move(@id_of(from), name, @make_directories(folder)))
}

// Removes a path with all that's below it, and the ancestors that only it needed.
pub fn Drive.remove(edit self, full_path: Str) { _ = @record(:remove(@id_of(full_path))) }

// Copies a path of another drive, with all that's below it, to a path that's free here. A file may
// also replace a file.
pub fn Drive.copy_from(edit self, source: Drive, from: Str, to: Str) {
  (folder, name) = path.split_last(to)
  top = source.id_of(from)
  id = @record(:put(@make_directories(folder), name, source.item(top)), source.contents(top))
  @copy_children(source, top, id)
}

// The image says so from the next commit.
pub fn Drive.set_unsettled(edit self, is_unsettled: Bool) { @label.is_unsettled = is_unsettled }

// Ends a change, after which the image is valid again, and within the drive's capacity.
pub fn Drive.commit(edit self, versions: [Version]) {
  require @used <= @label.capacity, not @is_overfull(versions)

  if @image.size > min(@label.capacity, 2 * @used + tolerated_waste) {
    self = @compacted(@drive_count)
  }

  format.write_header(edit @image, @label, versions, @log_checksum)
}

// Records how far another drive has got. That's no change to this one, whose version stays.
pub fn Drive.witness(edit self, number: Int, version: Version) {
  format.write_version(edit @image, number, version)
  format.finish_header(edit @image, @label, @drive_count, @log_checksum)
}

// Whether there's room for a header that lists this many drives, even in the part that's kept back.
pub fn Drive.can_list(self, drive_count: u32) -> Bool { @used_with(drive_count) <= @label.capacity }

// The log starts where the header ends, so it has to be rewritten.
pub fn Drive.grow_header(edit self, drive_count: u32) { self = @compacted(drive_count) }

fn Drive.used_with(self, drive_count: u32) -> Int {
  @used - format.header_size(@drive_count) + format.header_size(drive_count)
}

fn Drive.compacted(self, drive_count: u32) -> Drive {
  var fresh = Drive(@label, drive_count)
  fresh.image.reserve(@used_with(drive_count))
  fresh.copy_children(self, root, root)
  fresh
}

// A file keeps its recorded checksum, so that damage isn't made to look right by being copied.
fn Drive.copy_children(edit self, source: Drive, from: Id, to: Id) {
  var pending: List<(Id, Id)> = [(from, to)]
  while pending.pop() is some((original, parent)) {
    source.nodes.each_child(original, child => {
      id = @record(
        :put(parent, source.nodes.name(child), source.item(child)),
        source.contents(child),
      )
      if not source.nodes.is_leaf(child) { pending.push((child, id)) }
    })
  }
}

internal fn Drive.item(self, id: Id) -> Item { @nodes.value(id).item }

internal fn Drive.id_of(self, full_path: Str) -> Id {
  @nodes.find(full_path) else panic("a drive lacks a path that the volume expects of it")
}

internal fn Drive.contents(self, id: Id) -> [u8] {
  stored = @nodes.value(id)
  size = if stored.item is :file(file) { file.size } else { 0 }
  @image[stored.offset..stored.offset + size]
}

internal fn Drive.is_damaged(self, id: Id) -> Bool {
  @item(id) is :file(_) and @item(id) != file_item(@contents(id))
}

fn Drive.make_directories(edit self, full_path: Str) -> Id {
  (last, missing) = @nodes.follow(full_path)
  item: Item = if @item(last) is :ancestor { :ancestor } else { :folder }
  var id = last, rest = missing
  while path.split_first(rest) is some((name, below)) {
    id = @record(:put(id, name, item))
    rest = below
  }

  id
}

// Adds a record to the log and applies it. Returns the node that it's about.
fn Drive.record(edit self, record: Record, contents: [u8] = "") -> Id {
  start = @image.size
  format.write_record(edit @image, record)
  @log_checksum = crc.crc32c(@log_checksum, @image[start..])
  offset = @image.size
  @image.extend(contents)
  @apply(record, offset) catch _ { panic("the volume asked a drive for an impossible change") }
}

// Fails if the record would break the shape of the tree, as one from a damaged image may.
fn Drive.apply(edit self, record: Record, offset: Size) -> ignorable Id fails Damaged {
  match record {
    :put(parent, name, item) => {
      if not @may_add(parent, name, item) { fail Damaged {} }
      id = if @nodes.child(parent, name) is some(taken) {
        if not may_replace(@item(taken), item) { fail Damaged {} }
        @count(taken, -1)
        @nodes.value(taken) = Stored { item, offset }
        taken
      } else {
        if @nodes.is_full() { fail Damaged {} }
        @nodes.add(parent, name, Stored { item, offset })
      }

      @count(id, 1)
      id
    }
    :move(id, name, parent) => {
      if not @nodes.has(id) or not @may_add(parent, name, @item(id)) { fail Damaged {} }
      if @nodes.is_within(parent, id) or @nodes.child(parent, name) is not none { fail Damaged {} }
      old_parent = @nodes.parent(id)
      @count(id, -1)
      @nodes.move(id, parent, name)
      @count(id, 1)
      @prune(old_parent)
      id
    }
    :remove(id) => {
      if id == root or not @nodes.has(id) { fail Damaged {} }
      parent = @nodes.parent(id)
      @drop(id)
      @prune(parent)
      id
    }
  }
}

fn Drive.may_add(self, parent: Id, name: Str, item: Item) -> Bool {
  if item is :group(copies) and not 1 <= copies <= @drive_count { return false }
  @nodes.has(parent) and path.is_name(name) and may_hold(@item(parent), item)
}

table may_hold(parent: Item, child: Item) -> Bool {
  :ancestor            | :ancestor or :group(_) => true
  :group(_) or :folder | :folder or :file(_)    => true
  _                    | _                      => false
}

table may_replace(before: Item, after: Item) -> Bool {
  :file(_)  | :file(_)  => true
  :group(_) | :group(_) => true
  _         | _         => false
}

fn Drive.size_of_node(self, id: Id) -> Int { format.stored_size(@nodes.name(id), @item(id)) }

// Adds a node to the totals, or with a sign of -1 takes it away. A sound tree's totals are in
// range, but that isn't proved, and opening an image mustn't panic.
fn Drive.count(edit self, id: Id, sign: Int) fails Damaged {
  @used = Size.of(@used + sign * @size_of_node(id)) else fail Damaged {}
  if @item(id) is :group(_) {
    @group_count = Size.of(@group_count + sign) else fail Damaged {}
  }
}

fn Drive.drop(edit self, top: Id) {
  for id in @nodes.subtree(top) { @count(id, -1) }
  @nodes.remove(top)
}

// Whether a node is an ancestor that leads to no group.
fn Drive.is_needless(self, id: Id) -> Bool {
  id != root and @item(id) is :ancestor and @nodes.is_leaf(id)
}

fn Drive.prune(edit self, from: Id) {
  var id = from
  while @is_needless(id) {
    invariant id == from or id < @nodes.id_limit()

    parent = @nodes.parent(id)
    @drop(id)
    id = parent
  }
}
