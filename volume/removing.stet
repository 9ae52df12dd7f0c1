// Removes files, folders and groups.
part of drives

// Removes a file, or a folder or group that's empty.
pub fn Volume.remove(edit self, path: Str) fails Error {
  if not @is_leaf(parse(path)) { fail :not_empty }
  @remove_tree(path)
}

// Whether there's nothing inside what's at a path.
fn Volume.is_leaf(self, path: Str) -> Bool fails Error {
  match @place_of(path) {
    :nowhere => fail @unknown_path()
    :ancestor(id) => @index.is_leaf(id)
    :group(id) | :in_group(id) => @source(id).is_leaf(path) else fail :not_found
  }
}

// Removes a file, or a folder or group with all that's in it.
pub fn Volume.remove_tree(edit self, path: Str) fails Error {
  full = parse(path)
  match @place_of(full) {
    :nowhere => fail @unknown_path()
    :ancestor(_) => fail :outside_group
    :group(id) => {
      @check_every_drive()
      @remove_from(@drives_with(full), full)
      @unindex(id)
    }
    :in_group(_) => {
      id = @group_to_change(full)
      _ = @item_at(id, full)
      @note_growth(id, -@source(id).size_of(full))
      @remove_from(copy @group(id).holders, full)
    }
  }
}

fn Volume.remove_from(edit self, numbers: [Int], path: Str) {
  for number in numbers { @drive(number).remove(path) }
  @commit(numbers)
}
