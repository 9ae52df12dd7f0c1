const label = Label { volume: 7, number: 1, capacity: 1000 }

const versions: List<Version> = [
  Version { changes: 3 },
  Version { generation: 1, changes: 9, changes_apart: 2, changes_alone: 4 },
]

fn image_with_a_log() -> List<u8> {
  var image = List.filled(header_size(2) + 5, u8(0))
  write_header(edit image, label, versions, 99)
  image
}

test "a header reads back" {
  expect read_header(image_with_a_log()) == Header { label, versions, log_checksum: 99 }
}

test "a header says whether its drive is unsettled" {
  var image = image_with_a_log()
  unsettled = Label { ..label, is_unsettled: true }
  write_header(edit image, unsettled, versions, 99)
  expect image[16..24] == [5, 0, 0, 0, 0, 0, 0, 0x80]
  expect read_header(image) == Header { label: unsettled, versions, log_checksum: 99 }
}

test "a version has the documented layout" {
  expect image_with_a_log()[64..80] == [1, 0, 0, 0, 2, 0, 0, 0, 9, 0, 0, 0, 0, 4, 0, 0]
}

test "a version's flags have the documented layout" {
  var image = image_with_a_log()
  write_version(edit image, 1, Version { generation: 1, is_added: true })
  expect image[64..68] == [1, 0, 0, 0x80]
  write_version(edit image, 1, Version { generation: 1 }.retired())
  expect image[64..68] == [0, 0, 0, 0x40]
}

test "a drive can still be changed apart when that count is full" {
  full = Version { generation: 1, changes: 9, changes_apart: u32.max_value() }
  expect full.after_change(:apart) == Version { generation: 1, changes: 10 }
}

test "a drive can still be changed with every drive when that count is full" {
  expect Version { changes: max_changes }.after_change(:together) == Version { generation: 1 }
}

test "a drive can still be changed alone when that count is full, and doesn't catch up" {
  full = Version { changes: 9, changes_alone: max_changes_alone }
  expect full.after_change(:alone) < Version { changes: 9 }.after_change(:apart)
}

test "a version reads back" (version: Version) {
  var image = image_with_a_log()
  write_header(edit image, label, [version, Version {}], 99)
  if version.generation > 1 << 29 {
    expect read_header(image) fails Damaged {}
  } else {
    expect read_header(image).versions == [version, Version {}]
  }
}

test "a change to any bit of a header is noticed" {
  for at in 0..header_size(2) {
    for bit in 0..8 {
      var image = image_with_a_log()
      image[at] ^= u8(1) << bit
      expect read_header(image) fails Damaged {}
    }
  }
}

test "an image that's cut short or too long is refused" {
  image = image_with_a_log()
  for size in 0..image.size { expect read_header(image[..size]) fails Damaged {} }
  expect read_header(concat([image, "x"])) fails Damaged {}
}

test "a record reads back" (id: u32, name: Text, number: u32, size: u16) {
  file = File { size, checksum: number }
  records: List<Record> = [
    :put(id, name, :ancestor),
    :put(id, name, :group(number)),
    :put(id, name, :folder),
    :put(id, name, :file(file)),
    :move(id, name, number),
    :remove(id),
  ]

  for record in records {
    var log = List<u8>()
    write_record(edit log, record)
    record_size = log.size
    if record is :put(_, _, :file(_)) { log.grow_by(size, 0) }
    expect read_record(log) == (record, record_size)
    expect read_record(log[..log.size - 1]) fails Damaged {}
    if record is :put(_, _, item) { expect stored_size(name, item) == log.size }
  }
}

// Images outlive the program that wrote them, so these bytes mustn't change.
test "a file's record has the documented layout" {
  var log = List<u8>()
  write_record(edit log, :put(2, "ab", :file(File { size: 300, checksum: 0x01020304 })))
  expect log == [4, 2, 0, 0, 0, 2, 'a', 'b', 0xac, 2, 4, 3, 2, 1]
}

expect stored_size("north", :ancestor) == 11
expect stored_size("n".repeat(127), :folder) == 133 and stored_size("n".repeat(128), :folder) == 135

test "a header that contradicts itself is refused, even with the right checksum" {
  var image = image_with_a_log()
  wrong = each(Label { ..label, number: 2 }, Label { ..label, capacity: image.size - 1 })
  write_header(edit image, wrong, versions, 99)
  expect read_header(image) fails Damaged {}
}

test "a header that says its own drive is retired is refused" {
  var image = image_with_a_log()
  write_header(edit image, label, [Version {}, Version {}.retired()], 99)
  expect read_header(image) fails Damaged {}
}

test "a count that couldn't be increased is refused" {
  var image = image_with_a_log()
  forged = Version { generation: max_generation }
  write_header(edit image, label, [forged, Version {}], 99)
  expect read_header(image) fails Damaged {}
}
