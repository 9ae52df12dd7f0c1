// Renames files, folders, groups and the directories above them.
part of drives

// Moves a file, a folder, a group or a directory of groups to a path that's free, on every drive
// that carries it, and makes the directories that lead there. What's in a group may move to another
// one.
pub fn Volume.rename(edit self, from: Str, to: Str) fails Error {
  source = parse(from)
  target = parse(to)
  if paths.is_below(target, source) { fail :into_itself }
  match @place_of(source) {
    :nowhere => fail @unknown_path()
    :ancestor(id) | :group(id) => @rename_groups(id, source, target)
    :in_group(_) => @rename_contents(source, target)
  }
}

// No file is copied, since each drive moves its own part of the directory.
fn Volume.rename_groups(edit self, id: Id, from: Str, to: Str) fails Error {
  @check_every_drive()
  @check_free_for_group(to)
  numbers = @drives_with(from)
  for number in numbers {
    drive = @drive(number)
    if not drive.can_grow_by(drive.path_cost(to) + name_growth(from, to)) { fail :no_room }
  }

  for number in numbers { @drive(number).move(from, to) }
  @commit(numbers)
  @move_in_index(id, to)
}

fn Volume.rename_contents(edit self, from: Str, to: Str) fails Error {
  old_group = @group_to_change(from)
  _ = @item_at(old_group, from)
  new_group = @group_to_change(to)
  if @existing_item(new_group, to) is not none { fail :already_exists }

  // A drive that has both groups moves the item in place, and needs room only for its new path.
  in_place = @source(new_group).path_cost(to) + name_growth(from, to)
  leaving = if new_group == old_group { 0 } else { @source(old_group).size_of(from) }
  copied = in_place + leaving
  cramped = @group(new_group).holders.filter(number => {
    growth = if @group(old_group).holders.has(number) { in_place } else { copied }
    not @drive(number).can_grow_by(growth)
  })

  @move_copies(new_group, cramped, growth: copied)
  @note_growth(old_group, -leaving)
  @note_growth(new_group, copied)

  old_holders = copy @group(old_group).holders
  new_holders = copy @group(new_group).holders
  gaining = new_holders.filter(number => not old_holders.has(number))
  for number in gaining { @copy_between(old_holders[0], number, from, to) }
  for number in old_holders {
    if new_holders.has(number) {
      @drive(number).move(from, to)
    } else {
      @drive(number).remove(from)
    }
  }

  @commit(old_holders + gaining)
}

fn name_growth(from: Str, to: Str) -> Int {
  format.stored_size(paths.split_last(to).1, :folder)
    - format.stored_size(paths.split_last(from).1, :folder)
}
