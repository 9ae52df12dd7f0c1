// Makes groups, files and folders, and has the checks that other changes share. Each change makes
// all of its checks before it touches a drive.
part of drives

// Makes an empty group, on `copies` different drives. The directories above it come with it.
pub fn Volume.declare(edit self, path: Str, copies: Int = 1) fails Error {
  full = parse(path)
  count = @checked_copies(copies)
  @check_every_drive()
  @check_free_for_group(full)

  item: Item = :group(count)
  size = format.stored_size(paths.split_last(full).1, item)
  holders = @choose_drives(full, size, count, except: []) else fail :no_room
  for number in holders { @drive(number).put(full, item) }
  @commit(holders)
  id = @index_path(full)
  @set_group(id, count, contents_size: 0, holders)
}

// Creates or replaces a file in every copy of its group, and makes the folders that lead to it.
pub fn Volume.write(edit self, path: Str, contents: [u8]) fails Error {
  full = parse(path)
  id = @group_to_change(full)
  freed = match @existing_item(id, full) {
    none => 0
    some(:file(file)) => format.stored_size(paths.split_last(full).1, :file(file))
    some(_) => fail :is_a_folder
  }

  @put(id, full, drives.file_item(contents), contents, freed)
}

// Makes an empty folder inside a group, and the folders that lead to it.
pub fn Volume.make_folder(edit self, path: Str) fails Error {
  full = parse(path)
  id = @group_to_change(full)
  if @existing_item(id, full) is not none { fail :already_exists }
  @put(id, full, :folder, "", freed: 0)
}

// `freed` is the size of the item that this one replaces.
fn Volume.put(edit self, id: Id, path: Str, item: Item, contents: [u8], freed: Int) fails Error {
  size = format.stored_size(paths.split_last(path).1, item)
  growth = @source(id).path_cost(path) + size - freed
  @make_room(id, growth)
  @note_growth(id, growth)
  holders = copy @group(id).holders
  for number in holders { @drive(number).put(path, item, contents) }
  @commit(holders)
}

fn Volume.checked_copies(self, copies: Int) -> u32 fails Error {
  if not 1 <= copies <= @drive_count() { fail :bad_copies }
  u32(copies)
}

// A missing drive may carry any directory above the groups, or have taken any name there.
fn Volume.check_every_drive(self) fails Error {
  if not @has_every_drive() { fail :drive_missing }
}

fn Volume.check_free_for_group(self, path: Str) fails Error {
  match @place_of(path) {
    :nowhere => {}
    :ancestor(_) | :group(_) => fail :already_exists
    :in_group(_) => fail :inside_group
  }
}

// Returns the group that a path is in, if it can be changed.
fn Volume.group_to_change(self, path: Str) -> Id fails Error {
  id = match @place_of(path) {
    :nowhere => fail @unknown_path(if_sure: :outside_group)
    :ancestor(_) => fail :outside_group
    :group(found) | :in_group(found) => found
  }

  @check_can_change(id)
  id
}

// Fails unless a change would reach all of a group's copies.
fn Volume.check_can_change(self, id: Id) fails Error {
  group = @group(id)
  if group.holders.is_empty() { fail :unavailable }
  if not group.damaged.is_empty() { fail :needs_repair }
  if group.holders.size < group.copies { @check_every_drive() }
}

// Returns what's at a path in a group, or none if something could be made there.
fn Volume.existing_item(self, id: Id, path: Str) -> Item? fails Error {
  (last, rest) = @source(id).follow(path)
  if rest.is_empty() { return last }
  if last is :file(_) { fail :not_a_folder }
  none
}
