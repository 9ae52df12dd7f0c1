// Reads files and directories, and says which drives have them.
part of drives

// A file's case holds its size in bytes.
pub type Kind = folder | group | file(Size)
pub data Entry { name: Text, kind: Kind }

// Returns all of a file, without copying it.
pub fn Volume.read(self, path: Str) -> [u8] fails Error {
  from self

  // A volume that may omit losses denies a file only if it has a whole copy of the file's group.
  claim if fails :not_found and @losses.may_omit {
    @place_of(path) is :group(id) | :in_group(id) and not @group(id).holders.is_empty()
  }

  full = parse(path)
  match @place_of(full) {
    :nowhere => fail @unknown_path()
    :ancestor(_) => fail :is_a_folder
    :group(id) | :in_group(id) => {
      source = @source(id)
      if source.read(full) is some(contents) { return contents }
      fail if source.follow(full).1.is_empty() { Error.is_a_folder } else { Error.not_found }
    }
  }
}

// Returns what's in a directory, sorted by name. Above the groups, a volume that was mounted
// without some drive lists only what the others have.
pub fn Volume.list(self, path: Str) -> List<Entry> fails Error {
  full = parse(path)
  var entries = List<Entry>()
  match @place_of(full) {
    :nowhere => fail @unknown_path()
    :ancestor(id) => @index.each_child(id, child => {
      kind: Kind = if @index.value(child) is none { :folder } else { :group }
      entries.push(Entry { name: @index.name(child), kind })
    })
    :group(id) | :in_group(id) => {
      if @item_at(id, full) is :file(_) { fail :not_a_folder }
      @source(id).each_child(full, (name, item) => {
        kind: Kind = if item is :file(file) { :file(file.size) } else { :folder }
        entries.push(Entry { name, kind })
      })
    }
  }

  entries.sort_by(entry => entry.name[..])
  entries
}

// The drives that have a whole copy of the group that a path is in, in order.
pub fn Volume.holders(self, path: Str) -> List<Int> fails Error {
  match @place_of(parse(path)) {
    :nowhere => fail @unknown_path()
    :ancestor(_) => fail :outside_group
    :group(id) | :in_group(id) => @group(id).holders.sorted()
  }
}

fn Volume.item_at(self, id: Id, path: Str) -> Item fails Error {
  (last, rest) = @source(id).follow(path)
  if not rest.is_empty() { fail :not_found }
  last
}
