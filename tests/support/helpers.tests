// The volumes that tests start from, the answers that they often expect, and ways to look at both.
import drives { Repair, SetAside, Volume }
import random { Rng }

pub const all_clear = Repair { lost: [], short: [], may_omit_losses: false }
pub const warning = Repair { lost: [], short: [], may_omit_losses: true }
pub const first_is_old = [SetAside { position: 0, reason: :out_of_date }]

pub fn new_volume(drive_count: Size, capacity: Size = 10_000) -> Volume {
  Volume.format(7, List.filled(drive_count, capacity))
}

// The black start procedure is on drives 0 and 1, pumps on 2, and fans on 3.
pub fn control_room() -> Volume {
  var volume = new_volume(4)
  volume.declare("/north/black-start", copies: 2)
  volume.declare("/north/plant/pumps")
  volume.declare("/south/fans")
  volume.write("/north/black-start/steps", "start the diesel")
  volume.write("/north/black-start/maps/yard", "a map")
  volume.write("/north/plant/pumps/steps", "prime")
  volume.write("/south/fans/steps", "spin")
  volume
}

// /a, /b and /c are on drives 0, 1 and 2.
pub fn three_procedures() -> Volume {
  var volume = new_volume(3)
  for group in ["/a", "/b", "/c"] {
    volume.declare(group)
    volume.write("{group}/steps", "steps of {group}")
  }

  volume
}

// /a, /b and /c are on drives 0, 1 and 2, and /v is on 0 and 1.
pub fn four_procedures() -> Volume {
  var volume = new_volume(3)
  for (group, copies) in [("/a", 1), ("/b", 1), ("/c", 1), ("/v", 2)] {
    volume.declare(group, copies)
    volume.write("{group}/steps", "old")
  }

  volume
}

pub fn text_at(volume: Volume, path: Str) -> Text { volume.read(path).utf8_lossy() }

pub fn names_in(volume: Volume, path: Str) -> List<Text> {
  volume.list(path).map(entry => entry.name)
}

pub fn group_counts(volume: Volume) -> List<Int> {
  volume.usage().drives.map(drive => drive.groups)
}

pub fn images_of(volume: Volume, numbers: [Int]) -> List<List<u8>> {
  numbers.map(number => copy volume.image(number))
}

// Mounts copies of some of a volume's drives.
pub fn mounted(volume: Volume, numbers: [Int]) -> Volume {
  Volume.mount(images_of(volume, numbers))
}

pub fn remounted(take volume: Volume) -> Volume { Volume.mount(volume.unmount()) }

// Flips a bit of each file that has this text, `at` bytes into the text. Any earlier contents that
// are still in the drive's log get the same.
pub fn damage_file(edit image: [u8], text: Str, at: Size = 0) {
  require at < text.size

  var start = 0
  while image[start..].find_bytes(text) is some(offset) {
    image[start + offset + at] ^= 0x80
    start += offset + 1
  }
}

// Mounts a volume again, after damaging a file on one drive.
pub fn with_damage(take volume: Volume, number: Int, text: Str) -> Volume {
  var images = volume.unmount()
  expect images[number].contains(text)
  damage_file(edit images[number], text)
  Volume.mount(images)
}

// Opens everything that a volume lists. A group with no whole copy shows nothing inside.
pub fn view_of(volume: Volume) -> Map<Text, Text> {
  var view = Map<Text, Text>(), pending: List<Text> = [""]
  while pending.pop() is some(folder) {
    for entry in volume.list(if folder.is_empty() { "/" } else { folder }) {
      path = "{folder}/{entry.name}"
      view[path] = match entry.kind {
        :group => "a group"
        :folder => "a folder"
        :file(_) => text_at(volume, path)
      }

      if entry.kind is :group and volume.holders(path).is_empty() { continue }
      if entry.kind is not :file(_) { pending.push(path) }
    }
  }

  view
}

pub fn mount_shuffled(edit rng: Rng, take images: List<List<u8>>) -> Volume {
  rng.shuffle(edit images)
  Volume.mount(images)
}

// The harm: apart from the notes, all that's shown is current, and all that isn't is unavailable.
pub fn check_nothing_went_back(mixed: Volume, current: Volume) {
  shown = view_of(mixed).filter((path, _) => not path.ends_with("/note"))
  wanted = view_of(current)
  expect shown.all((path, contents) => wanted.get(path) == contents)
  for path, _ in wanted {
    if not shown.has(path) { expect mixed.read(path) fails :unavailable }
  }
}

// Writes notes over a few mounts. They're small, so that none moves its group.
pub fn changed_apart(edit rng: Rng, take images: List<List<u8>>) -> Volume {
  var volume = Volume.mount(images)
  for _ in 0..rng.below(30) {
    if rng.chance(0.1) { volume = Volume.mount(volume.unmount()) }
    if volume.usage().drives.any(drive => drive.room < 20) { break }
    group = rng.choice(volume.report(volume.present_drives()).served) else break
    volume.write("{group}/note", "x") catch :drive_missing {}
  }

  volume
}
