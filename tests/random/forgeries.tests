// Forges logs whose checksums are right. A mount has to refuse each, or give a volume that works.
import crc
import drives { Volume }
import random { Rng }
import /src/format { File, Label, Record, Version }
import ../support/helpers { mounted, view_of }

const capacity = 600
const names: List<Text> = ["a", "b", "c", "a", "b", "c", "", "..", "a/b"]
const contents = "the contents of every file, whatever its checksum says"

test "a forged log is refused, or mounts as a volume that works" (seed: u64) {
  set_time_limit(120s)
  var rng = random.new(seed), logs = [List<u8>(), List<u8>()]
  for _ in 0..1000 {
    number = rng.below(2)
    log = forged_from(edit rng, logs[number])
    alone = Volume.mount([sealed(number, log)]) catch :no_drives { continue }

    // Only a log that was accepted is built on, so that the trees get deep.
    logs[number] = log
    check_works(alone)
    both = Volume.mount([sealed(0, logs[0]), sealed(1, logs[1])]) catch :diverged { continue }
    check_works(both)
  }
}

test "a log that holds more than its drive may is refused" {
  // An eighth of the drive is kept back, the header takes 80, the group 11 and the file's
  // record 13. If the second drive was added, its entry in the header may be in that eighth.
  is_added = each(false, true)
  most = if is_added { 421 + 16 } else { 421 }
  for size in [most, most + 1] {
    var log = List<u8>()
    format.write_record(edit log, :put(0, "g", :group(1)))
    format.write_record(edit log, :put(1, "f", :file(File { size, checksum: 0 })))
    log.grow_by(size, 0)
    volume = Volume.mount([sealed(0, log, is_added), sealed(1, [], is_added)])
    expect volume.missing_drives() == if size == most { [] } else { [0] }
  }
}

// Adds a few records, since an ancestor is refused without a group below it, or changes any byte.
fn forged_from(edit rng: Rng, before: [u8]) -> List<u8> {
  var log = copy before
  if not log.is_empty() and rng.chance(0.15) {
    log[rng.below(log.size)] = u8(rng.below(if rng.chance(0.5) { 8 } else { 256 }))
    return log
  }

  for _ in 0..rng.between(1, 2) {
    record = random_record(edit rng)
    format.write_record(edit log, record)
    if record is :put(_, _, :file(_)) { log.extend(contents) }
  }

  log
}

fn random_record(edit rng: Rng) -> Record {
  from constants

  id = u32(rng.below(rng.between(1, 10)))
  name = names[rng.below(names.size)]
  checksum = if rng.chance(0.8) { crc.crc32c(0, contents) } else { 0 }
  match rng.below(10) {
    0 | 1 => :put(id, name, :ancestor)
    2 | 3 => :put(id, name, :group(u32(rng.below(4))))
    4 | 5 => :put(id, name, :folder)
    6 => :put(id, name, :file(File { size: contents.size, checksum }))
    7 | 8 => :move(id, name, u32(rng.below(8)))
    else => :remove(id)
  }
}

// Returns an image of one of two drives, with the checksums that a mount expects of this log.
fn sealed(number: Int, log: [u8], is_added: Bool = false) -> List<u8> {
  var checksum: u32 = 0, at = 0
  while at < log.size {
    (record, size) = format.read_record(log[at..]) catch _ { break }
    checksum = crc.crc32c(checksum, log[at..at + size])
    at += size + if record is :put(_, _, :file(file)) { file.size } else { 0 }
  }

  var image = List.filled(format.header_size(2), u8(0))
  image.extend(log)
  label = Label { volume: 7, number: u32(number), capacity }
  format.write_header(edit image, label, [Version {}, Version { is_added }], checksum)
  image
}

// All that it lists can be read and survives a repair, and removing the groups frees every byte.
fn check_works(take volume: Volume) {
  view = view_of(volume)
  for number in volume.missing_drives() { _ = volume.replace(number, capacity) }
  expect volume.repair().lost == []
  expect view_of(mounted(volume, [0, 1])) == view

  for path, kind in view {
    if kind == "a group" { volume.remove_tree(path) }
  }

  expect view_of(mounted(volume, [0, 1])).is_empty()
  expect volume.usage().drives
    .all(drive => drive.used == format.header_size(2) and drive.groups == 0)
}
