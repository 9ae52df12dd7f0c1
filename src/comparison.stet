// Compares the copies of a group that different drives have.
//
// Two copies differ if any name, size or recorded checksum does, or any byte of a file that's
// undamaged in both. The bytes have to be compared, since all the files that end in their own
// checksum have the same one.
import crc
import ./drive as drives { Drive }
import ./tree { Id }

// This much of a file stays in the processor's cache while its copies are compared.
const piece_size = 1 << 16

pub data Diverged {}

// The copies that a volume already has. They agree with each other, so a whole one speaks for them
// all. If none is whole, each speaks for the files that are undamaged in it.
pub type Accepted = nothing | whole(read Drive) | damaged(List<read Drive>)

// Returns the numbers of the newcomers whose copies are damaged. It fails if a new copy differs
// from another, or from those that were accepted. That's found in the same pass as the damage,
// since fetching a large file a second time would take longer than either test.
pub inline fn find_damaged(full_path: Str, newcomers: [read Drive], accepted: Accepted) -> List<Int>
    fails Diverged {
  (first, others) = match accepted {
    :nothing if newcomers is [only] => {
      return if only.is_intact(full_path) { [] } else { [only.label.number] }
    }
    :nothing => (newcomers[0], newcomers[1..])
    :whole(drive) => (drive, newcomers)
    :damaged(all) => (all[0], newcomers)
  }

  ids = first.nodes.subtree(first.id_of(full_path))
  twins = others.map(other => twins_of(first, ids, other, full_path))
  var files = List<[u8]>(), damaged = List<Int>()
  for at, id in ids {
    :file(file) = first.item(id) else continue
    files.clear()
    files.push(first.contents(id))
    for n, other in others { files.push(other.contents(twins[n][at])) }

    // Bytes that are the same as a whole copy's need no checksum.
    if are_alike(files, checksum: if accepted is :whole(_) { none } else { file.checksum }) {
      continue
    }

    var undamaged: [u8]? = none
    for n, contents in files.last_items(newcomers.size) {
      if drives.file_item(contents) != :file(file) {
        damaged.push_unique(newcomers[n].label.number)
      } else if (undamaged else accepted.undamaged(id)) is some(other) and other != contents {
        fail Diverged {}
      } else {
        undamaged = contents
      }
    }
  }

  damaged
}

// Returns a file's contents, from a copy in which it's undamaged. `id` is its node in the first.
fn Accepted.undamaged(self, id: Id) -> [u8]? {
  match self {
    :nothing => none
    :whole(drive) => drive.contents(id)
    :damaged(all) => {
      if not all[0].is_damaged(id) { return all[0].contents(id) }
      if all.size == 1 { return none }
      file = all[0].nodes.path_of(id)
      source = try all[1..].first_where(drive => drive.is_intact(file))
      source.read(file)
    }
  }
}

// Whether files of one size have the same bytes, and the checksum if one is given. Fetching them
// takes longer than either test, so it goes a piece at a time, and fetches each only once.
fn are_alike(files: [[u8]], checksum: u32?) -> Bool {
  var found: u32 = 0
  for start in 0..files[0].size by piece_size {
    end = min(start + piece_size, files[0].size)
    piece = files[0][start..end]
    if files[1..].any(other => other[start..end] != piece) { return false }
    if checksum is not none { found = crc.crc32c(found, piece) }
  }

  checksum is none or checksum == found
}

// Returns the other drive's node for each of `ids`, and fails unless the two have the same names,
// sizes and checksums below the path. `ids` have to be in the order that `Tree.subtree` gives,
// where children follow their parents' order, since the search for a parent only goes forward.
fn twins_of(first: Drive, ids: [Id], other: Drive, full_path: Str) -> List<Id> fails Diverged {
  top = other.id_of(full_path)
  if other.item(top) != first.item(ids[0]) { fail Diverged {} }

  var twins: List<Id> = [top], parent_at = 0
  twins.reserve(ids.size)
  for id in ids[1..] {
    while ids[parent_at] != first.nodes.parent(id) { parent_at += 1 }
    twin = other.nodes.child(twins[parent_at], first.nodes.name(id)) else fail Diverged {}
    if other.item(twin) != first.item(id) { fail Diverged {} }
    twins.push(twin)
  }

  if other.nodes.subtree(top).size != ids.size { fail Diverged {} }
  twins
}
