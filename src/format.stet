// The bytes of a drive: a header, and then a log of changes to the drive's own tree.
//
// Numbers are little-endian. The header is
//
//     "LDGDRV01"
//     u32  CRC-32C of the rest of the header
//     u32  CRC-32C of the log's records, without the files' contents
//     u64  size of the log, with the top bit set if the drive is unsettled
//     u64  volume id
//     u64  capacity
//     u32  this drive's number
//     u32  number of drives, and then for each,
//          u32 generation, with the top bit set if the drive was added after the formatting,
//              and the next if it's retired
//          u32 changes apart, u40 changes and u24 changes alone
//
// A record starts with a tag and a u32 node id. A name is a varint size and UTF-8.
//
//     1 parent name                        an ancestor
//     2 parent name u32-copies             a group
//     3 parent name                        a folder
//     4 parent name varint-size u32-CRC    a file, which its contents follow
//     5 node name u32-parent               a move
//     6 node                               a removal

import crc
import cursor { Cursor }
import leb128

const magic = "LDGDRV01"
const checked_from = 12
const versions_at = 48
pub const version_size = 16
const unsettled_bit: u64 = 1 << 63
const added_bit: u32 = 1 << 31
const retired_bit: u32 = 1 << 30

// The bytes aren't a drive, or have been changed or cut short.
pub data Damaged {}

// What a drive says of itself. It's unsettled if groups may have been lost that no repair has
// accounted for. volume/losses.stet says when that starts and stops.
pub data Label { volume: u64, number: u32, capacity: Size, is_unsettled: Bool = false }

// Which drives were present for a change: all of them, some, or only the one that was changed.
pub type Company = together | apart | alone

// How far a drive has got. A drive that replaces another starts the next generation. `changes` were
// made together, `changes_apart` since the last of those, and `changes_alone` since the last of
// either. They rank in that order, so that an old image doesn't catch up by being changed where no
// drive knows that it's old. Retirement outranks them all. `is_added` is the same in all the
// versions of one drive number.
pub data Version {
  is_added: Bool = false,
  is_retired: Bool = false,
  generation: Generation = 0,
  changes: ChangeCount = 0,
  changes_apart: u32 = 0,
  changes_alone: AloneCount = 0,
}

const max_generation = (1 << 30) - 1
pub type Generation = u32 where it <= max_generation

// These two share a u64, since the header of a full drive has no room to grow.
const change_bits = 40
const max_changes = (1 << change_bits) - 1
const max_changes_alone = (1 << (64 - change_bits)) - 1
pub type ChangeCount = Int where 0 <= it <= max_changes
pub type AloneCount = Int where 0 <= it <= max_changes_alone

pub Version is Ordered

pub fn Version.after_change(self, company: Company) -> Version {
  claim if company is :alone and @changes_alone == max_changes_alone {
    result == self
  } else {
    result > self
  }

  claim result.is_added == @is_added and result.is_retired == @is_retired

  // Whatever was ahead by a change that was made together stays ahead.
  claim if company is :together { result.is_well_ahead_of(self) }
  claim every ahead: Version {
    if company is not :together and @changes_apart < u32.max_value() {
      if ahead.is_well_ahead_of(self) { ahead > result }
    }
  }

  // A change that isn't made alone reaches a version that none made alone can catch up with.
  claim if company is not :alone { result.changes_alone == 0 }
  claim every ahead: Version {
    if company is :alone and ahead > self and ahead.changes_alone == 0 { ahead > result }
  }

  // The count of changes made alone stops when it's full, since a carry would catch up. The others
  // carry, so that each change that another drive sees has a version of its own.
  if company is :alone {
    Version { ..self, changes_alone: min(@changes_alone + 1, max_changes_alone) }
  } else if company is :apart and @changes_apart < u32.max_value() {
    Version { ..self, changes_apart: @changes_apart + 1, changes_alone: 0 }
  } else if @changes < max_changes {
    Version { ..self, changes: @changes + 1, changes_apart: 0, changes_alone: 0 }
  } else {
    @next_generation()
  }
}

pub fn Version.next_generation(self) -> Version {
  Version { is_added: @is_added, is_retired: @is_retired, generation: @generation + 1 }
}

pub fn Version.retired(self) -> Version {
  // No image of the drive can catch up, since none that's accepted says that it's retired itself.
  claim every other: Version {
    if other.is_added == @is_added and not other.is_retired {
      result > other and other.is_given_up_by(result)
    }
  }

  Version { is_added: @is_added, is_retired: true }
}

// Whether the drive was replaced or retired between this version and a later one.
pub fn Version.is_given_up_by(self, later: Version) -> Bool {
  (@is_retired, @generation) < (later.is_retired, later.generation)
}

// Whether it was given up, or changed with every drive present, between this version and a later
// one.
pub fn Version.is_far_behind(self, later: Version) -> Bool {
  (@is_retired, @generation, @changes) < (later.is_retired, later.generation, later.changes)
}

// How many of the drives came after the volume was formatted.
pub fn added_count(versions: [Version]) -> Size { versions.count(version => version.is_added) }

spec fn Version.is_well_ahead_of(self, other: Version) -> Bool {
  self > other and (@generation > other.generation or @changes > other.changes)
}

pub data Header { label: Label, versions: List<Version>, log_checksum: u32 }

// An ancestor is a directory above a group, and a folder is one inside a group.
pub type Item = ancestor | group(u32) | folder | file(File)
pub data File { size: Size, checksum: u32 }

// A put of a name that's taken replaces its item.
pub type Record = put(u32, Str, Item) | move(u32, Str, u32) | remove(u32)

pub fn header_size(drive_count: u32) -> Size { versions_at + version_size * Int(drive_count) }

// Brings the header up to date with the log that follows it.
pub fn write_header(edit image: [u8], label: Label, versions: [Version], log_checksum: u32) {
  require versions.size <= u32.max_value(), header_size(u32(versions.size)) <= image.size

  for number, version in versions { write_version(edit image, number, version) }
  finish_header(edit image, label, u32(versions.size), log_checksum)
}

// The header isn't valid again until it has been finished.
pub fn write_version(edit image: [u8], number: Int, version: Version) {
  at = versions_at + version_size * number
  edit slot = image[at..at + version_size]
  added: u32 = if version.is_added { added_bit } else { 0 }
  retired: u32 = if version.is_retired { retired_bit } else { 0 }
  generation_and_flags = version.generation | added | retired
  slot.store_le64(0, u64(generation_and_flags) | (u64(version.changes_apart) << 32))
  slot.store_le64(8, u64(version.changes) | (u64(version.changes_alone) << change_bits))
}

// Writes all of a header but its versions.
pub fn finish_header(edit image: [u8], label: Label, drive_count: u32, log_checksum: u32) {
  require header_size(drive_count) <= image.size

  size = header_size(drive_count)
  flag: u64 = if label.is_unsettled { unsettled_bit } else { 0 }
  image[..magic.size].copy_from(magic)
  image.store_le32(12, log_checksum)
  image.store_le64(16, u64(image.size - size) | flag)
  image.store_le64(24, label.volume)
  image.store_le64(32, u64(label.capacity))
  image.store_le32(40, label.number)
  image.store_le32(44, drive_count)
  image.store_le32(magic.size, crc.crc32c(0, image[checked_from..size]))
}

pub fn read_header(image: [u8]) -> Header fails Damaged {
  claim never panics
  claim if succeeds {
    result.label.number < result.versions.size <= u32.max_value()
  }

  claim if succeeds { not result.versions[result.label.number].is_retired }

  var input = cursor.new(image)
  {
    if input.bytes(magic.size) != magic.bytes { fail Damaged {} }
    checksum = input.le32()
    log_checksum = input.le32()
    size_and_flag = input.le64()
    log_size = Size.of(size_and_flag & ~unsettled_bit) else fail Damaged {}
    is_unsettled = (size_and_flag & unsettled_bit) != 0
    volume = input.le64()
    capacity = read_size(edit input)
    number = input.le32()
    var versions = List<Version>()
    for _ in 0..input.le32() { versions.push(read_version(edit input)) }

    checked = image.slice(checked_from, input.position()) else fail Damaged {}
    if crc.crc32c(0, checked) != checksum or input.remaining() != log_size { fail Damaged {} }
    if number >= versions.size or image.size > capacity { fail Damaged {} }
    if versions[number].is_retired { fail Damaged {} }
    Header { label: Label { volume, number, capacity, is_unsettled }, versions, log_checksum }
  } catch cursor.Error(_) {
    fail Damaged {}
  }
}

fn read_size(edit input: Cursor) -> Size { Size.of(input.le64()) else fail Damaged {} }

fn read_version(edit input: Cursor) -> Version {
  generation_and_flags = input.le32()
  generation = generation_and_flags & max_generation
  is_added = (generation_and_flags & added_bit) != 0
  is_retired = (generation_and_flags & retired_bit) != 0
  changes_apart = input.le32()
  counts = input.le64()
  changes = Int(counts & max_changes)
  changes_alone = Int(counts >> change_bits)

  // No drive lives to count this high, and a forged count mustn't overflow at the next change.
  if generation > 1 << 29 { fail Damaged {} }
  Version { is_added, is_retired, generation, changes, changes_apart, changes_alone }
}

// The bytes that an item takes in the log, with a file's contents.
pub fn stored_size(name: Str, item: Item) -> Int {
  5 + varint_size(name.size) + name.size + match item {
    :ancestor | :folder => 0
    :group(_) => 4
    :file(file) => varint_size(file.size) + 4 + file.size
  }
}

fn varint_size(n: Size) -> Int { max(n.bit_width(), 1).ceil_div(7) }

// Writes all of a record but a file's contents.
pub fn write_record(edit log: List<u8>, record: Record) {
  match record {
    :put(parent, name, item) => {
      log.push(match item {
        :ancestor => 1
        :group(_) => 2
        :folder => 3
        :file(_) => 4
      })

      log.put_le32(parent)
      cursor.put_length_prefixed(edit log, name)
      match item {
        :ancestor | :folder => {}
        :group(copies) => log.put_le32(copies)
        :file(file) => {
          leb128.put(edit log, u64(file.size))
          log.put_le32(file.checksum)
        }
      }
    }
    :move(node, name, parent) => {
      log.push(5)
      log.put_le32(node)
      cursor.put_length_prefixed(edit log, name)
      log.put_le32(parent)
    }
    :remove(node) => {
      log.push(6)
      log.put_le32(node)
    }
  }
}

// Reads the record at the start of `log`. Returns it and its size, without a file's contents.
pub fn read_record(log: [u8]) -> (Record, Size) fails Damaged {
  claim never panics
  claim if succeeds { result.1 <= log.size }
  claim if succeeds and result.0 is :put(_, _, :file(file)) { result.1 + file.size <= log.size }

  var input = cursor.new(log)
  {
    tag = input.u8()
    id = input.le32()
    if tag == 6 { return (:remove(id), input.position()) }

    name = input.length_prefixed().utf8() else fail Damaged {}
    record: Record = match tag {
      1 => :put(id, name, :ancestor)
      2 => :put(id, name, :group(input.le32()))
      3 => :put(id, name, :folder)
      4 => {
        size = input.varint_size()
        checksum = input.le32()
        if size > input.remaining() { fail Damaged {} }
        :put(id, name, :file(File { size, checksum }))
      }
      5 => :move(id, name, input.le32())
      else => fail Damaged {}
    }

    (record, input.position())
  } catch cursor.Error(_) {
    fail Damaged {}
  }
}
