// Each drive's copy of a group is written separately, and then damaged at random. Most files end in
// their own CRC-32C, so that only their bytes tell them apart.
import crc
import drives { Volume }
import random { Rng }
import ../support/helpers { damage_file, mounted, new_volume }

type DriveCount = Int where 2 <= it <= 5

const paths: List<Text> = ["/g/one", "/g/two", "/g/folder/three"]

// One drive's copy. It has what was written to each path, and the paths that were then damaged.
type Twin { image: List<u8>, files: Map<Text, List<u8>>, damaged: List<Text> }

test "copies go together just if their undamaged files are alike" (seed: u64, count: DriveCount) {
  set_time_limit(120s)
  var rng = random.new(seed)
  for _ in 0..40 {
    twins = random_twins(edit rng, count)
    check_mount(twins)
    check_plugging_in(twins)
  }
}

fn random_twins(edit rng: Rng, count: DriveCount) -> List<Twin> {
  var start = new_volume(count), twins = List<Twin>()
  start.declare("/g", copies: count)
  size = rng.between(30, 300)
  damage_chance = rng.float() * 0.7
  for number in 0..count {
    var side = mounted(start, start.present_drives())
    files = Map.of(paths, path => (copy path, random_contents(edit rng, path, size)))
    for path, contents in files { side.write(path, contents) }

    var image = side.unplug(number)
    damaged = paths.filter(_ => rng.chance(damage_chance))
    for path in damaged { damage_file(edit image, "<{path}>", at: rng.below(2)) }
    twins.push(Twin { image, files, damaged })
  }

  rng.shuffle(edit twins)
  twins
}

// Now and then one byte is unusual. If that's in the checksum at the end, the file's own differs.
fn random_contents(edit rng: Rng, path: Str, size: Size) -> List<u8> {
  var contents = "<{path}>".pad_end(size).into_bytes()
  if rng.chance(0.15) { contents[rng.between(20, size - 1)] ^= 1 }
  contents.put_le32(crc.crc32c(0, contents))
  if rng.chance(0.02) { contents[contents.size - 1] ^= 1 }
  contents
}

// All that's known of a damaged file is the checksum that it was written with.
fn Twin.differs_from(self, other: Twin) -> Bool {
  paths.any(path => {
    if @damaged.has(path) or other.damaged.has(path) {
      crc.crc32c(0, @files[path]) != crc.crc32c(0, other.files[path])
    } else {
      @files[path] != other.files[path]
    }
  })
}

fn check_mount(twins: [Twin]) {
  images = twins.map(twin => copy twin.image)
  if twins.any(twin => twins.any(other => twin.differs_from(other))) {
    expect Volume.mount(images) fails :diverged
    return
  }

  var volume = Volume.mount(images)
  check_reads(volume, twins)

  // Whichever copies a repair takes its files from, it gets the same ones.
  if not volume.repair().short.is_empty() { return }
  for twin in twins {
    for path, contents in twin.files {
      if not twin.damaged.has(path) { expect volume.read(path) == contents }
    }
  }
}

fn check_plugging_in(twins: [Twin]) {
  var volume = Volume.mount([twins[0].image]), present = copy twins[..1]
  for twin in twins[1..] {
    if present.any(other => twin.differs_from(other)) {
      expect volume.plug_in(twin.image) fails :diverged
    } else {
      _ = volume.plug_in(twin.image)
      present.push(twin)
    }

    check_reads(volume, present)
  }
}

// The harm: a file reads the same from every whole copy that the volume has.
fn check_reads(volume: Volume, twins: [Twin]) {
  holders = volume.holders("/g")
  expect holders.size == twins.count(twin => twin.damaged.is_empty())
  for number in holders {
    alone = mounted(volume, [number])
    for path in paths { expect alone.read(path) == volume.read(path) }
  }
}
