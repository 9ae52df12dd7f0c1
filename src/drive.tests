const label = Label { volume: 7, number: 0, capacity: 2000 }
const versions: List<Version> = [Version { changes: 1 }, Version {}]

fn Drive.write(edit self, full_path: Str, contents: [u8]) {
  @put(full_path, file_item(contents), contents)
}

fn Drive.paths(self) -> List<Text> {
  @nodes.subtree(root)[1..].map(id => @nodes.path_of(id)).sorted()
}

fn Drive.reopened(edit self) -> Drive {
  @commit(versions)
  open(@image).0
}

fn sample() -> Drive {
  var drive = Drive(label, 2)
  drive.put("/north/pumps", :group(2))
  drive.write("/north/pumps/start/steps", "prime, then start")
  drive.commit(versions)
  drive
}

test "an image opens with its files and versions" {
  (drive, known) = open(sample().image)
  expect known == versions and drive.label == label and drive.group_count == 1
  expect drive.read("/north/pumps/start/steps") == "prime, then start".bytes
  expect drive.read("/north/pumps/start") is none and drive.read("/north/pumps/x") is none
  expect drive.follow("/north/x/y") == (:ancestor, "/x/y")
  expect drive.follow("/north/pumps/start") == (:folder, "")
  expect drive.used == drive.image.size
}

test "an ancestor goes with its last group, and a folder stays" {
  var drive = sample()
  drive.remove("/north/pumps/start/steps")
  drive.move("/north/pumps", "/south/east/pumps")
  expect drive.paths() == ["/south", "/south/east", "/south/east/pumps", "/south/east/pumps/start"]
  expect drive.reopened().paths() == drive.paths() and drive.reopened().used == drive.used

  drive.remove("/south/east/pumps")
  expect drive.reopened().paths().is_empty()
  expect drive.used == format.header_size(2) and drive.group_count == 0
}

test "a change to any byte but a file's contents is noticed" {
  image = sample().image
  for at in 0..image.size - "prime, then start".size {
    var changed = copy image
    changed[at] ^= 1
    expect open(changed) fails Damaged {}
  }
}

// In the sample, node 1 is north, 2 is pumps, 3 is start and 4 is steps.
test "a record that would break the tree is refused, even with the right checksum" {
  empty = file_item("")
  records: List<Record> = [
    :put(9, "x", :folder),
    :put(1, "outside a group", empty),
    :put(2, "nested", :group(1)),
    :put(4, "in a file", empty),
    :put(2, "start", empty),
    :put(2, "a/b", :folder),
    :put(0, "no copies", :group(0)),
    :put(0, "too many copies", :group(3)),
    :put(0, "needless", :ancestor),
    :move(0, "root", 1),
    :move(3, "into itself", 3),
    :move(4, "start", 2),
    :move(9, "x", 2),
    :remove(0),
    :remove(9),
  ]

  var drive = sample()
  start = drive.image.size
  format.write_record(edit drive.image, records[each(0..15)])
  drive.log_checksum = crc.crc32c(drive.log_checksum, drive.image[start..])
  expect drive.reopened() fails Damaged {}
}

test "a copy takes the space that was predicted" {
  source = sample()
  var target = Drive(label, 2)
  target.put("/north/fans", :group(1))
  expect target.path_cost("/north/pumps") == 0 and target.path_cost("/north/old/pumps") == 9

  room = target.room()
  target.copy_from(source, "/north/pumps", "/north/old/pumps")
  expect room - target.room() == 9 + source.size_of("/north/pumps")
  expect target.reopened().read("/north/old/pumps/start/steps") == "prime, then start".bytes
}

test "rewriting a file for ever stays within the capacity" {
  var drive = sample()
  for n in 0..200 {
    contents = "{n % 10}".repeat(1500)
    drive.write("/north/pumps/log", contents)
    reopened = drive.reopened()
    expect drive.image.size <= label.capacity and reopened.used == drive.used
    expect reopened.read("/north/pumps/log") == contents.bytes
    expect reopened.read("/north/pumps/start/steps") == "prime, then start".bytes
  }
}

test "a huge drive doesn't keep its waste" {
  var drive = Drive(Label { ..label, capacity: 1 << 50 }, 2)
  drive.put("/g", :group(1))
  for _ in 0..200 {
    drive.write("/g/log", "x".repeat(1000))
    drive.commit(versions)
  }

  expect drive.image.size < 8000
}
