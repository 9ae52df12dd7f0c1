// The volumes that tests start from, the answers that they often expect, and ways to look at both.
import drives { Error, Repair, Report, SetAside, Volume }

pub const all_clear = Repair { lost: [], short: [], may_omit_losses: false }
pub const warning = Repair { lost: [], short: [], may_omit_losses: true }
pub const first_is_old = [SetAside { position: 0, reason: :out_of_date }]

pub fn new_volume(drive_count: Size, capacity: Size = 10_000) -> Volume {
  Volume.format(7, List.filled(drive_count, capacity))
}

// The black start procedure is on drives 0 and 1, pumps on 2, and fans on 3.
pub fn control_room() -> Volume {
  var volume = new_volume(4)
  volume.declare("/north/black-start", copies: 2)
  volume.declare("/north/plant/pumps")
  volume.declare("/south/fans")
  volume.write("/north/black-start/steps", "start the diesel")
  volume.write("/north/black-start/maps/yard", "a map")
  volume.write("/north/plant/pumps/steps", "prime")
  volume.write("/south/fans/steps", "spin")
  volume
}

// /a, /b and /c are on drives 0, 1 and 2.
pub fn three_procedures() -> Volume {
  var volume = new_volume(3)
  for group in ["/a", "/b", "/c"] {
    volume.declare(group)
    volume.write("{group}/steps", "steps of {group}")
  }

  volume
}

// /a, /b and /c are on drives 0, 1 and 2, and /v is on 0 and 1.
pub fn four_procedures() -> Volume {
  var volume = new_volume(3)
  for (group, copies) in [("/a", 1), ("/b", 1), ("/c", 1), ("/v", 2)] {
    volume.declare(group, copies)
    volume.write("{group}/steps", "old")
  }

  volume
}

pub fn text_at(volume: Volume, path: Str) -> Text { volume.read(path).utf8_lossy() }

pub fn names_in(volume: Volume, path: Str) -> List<Text> {
  volume.list(path).map(entry => entry.name)
}

pub fn group_counts(volume: Volume) -> List<Int> {
  volume.usage().drives.map(drive => drive.groups)
}

pub fn in_service(volume: Volume) -> List<Int> {
  (volume.present_drives() + volume.missing_drives()).sorted()
}

pub fn served_groups(volume: Volume) -> List<Text> { volume.report(volume.present_drives()).served }

// All that a report names, as served or as lost.
pub fn named_groups(volume: Volume) -> List<Text> {
  report = volume.report(volume.present_drives())
  report.served + report.lost
}

pub fn images_of(volume: Volume, numbers: [Int]) -> List<List<u8>> {
  numbers.map(number => copy volume.image(number))
}

// Mounts copies of some of a volume's drives.
pub fn mounted(volume: Volume, numbers: [Int]) -> Volume {
  Volume.mount(images_of(volume, numbers))
}

pub fn remounted(take volume: Volume) -> Volume { Volume.mount(volume.unmount()) }

// Unplugs every drive, and mounts them as a second volume.
pub fn carried_away(edit volume: Volume) -> Volume {
  var images = List<List<u8>>()
  for number in volume.present_drives() { images.push(volume.unplug(number)) }
  Volume.mount(images)
}

pub fn bring_back(edit volume: Volume, elsewhere: Volume, numbers: [Int]) {
  for number in numbers { expect volume.plug_in(elsewhere.image(number)) == number }
}

// Flips a bit of each file that has this text, `at` bytes into the text. Any earlier contents that
// are still in the drive's log get the same.
pub fn damage_file(edit image: [u8], text: Str, at: Size = 0) {
  require at < text.size

  var start = 0
  while image[start..].find_bytes(text) is some(offset) {
    image[start + offset + at] ^= 0x80
    start += offset + 1
  }
}

// Mounts a volume again, after damaging a file on one drive.
pub fn with_damage(take volume: Volume, number: Int, text: Str) -> Volume {
  var images = volume.unmount()
  expect images[number].contains(text)
  damage_file(edit images[number], text)
  Volume.mount(images)
}

// Opens everything that a volume lists. A group with no whole copy shows nothing inside.
pub fn view_of(volume: Volume) -> Map<Text, Text> {
  var view = Map<Text, Text>(), pending: List<Text> = [""]
  while pending.pop() is some(folder) {
    for entry in volume.list(if folder.is_empty() { "/" } else { folder }) {
      path = "{folder}/{entry.name}"
      view[path] = match entry.kind {
        :group => "a group"
        :folder => "a folder"
        :file(_) => text_at(volume, path)
      }

      if entry.kind is :group and volume.holders(path).is_empty() { continue }
      if entry.kind is not :file(_) { pending.push(path) }
    }
  }

  view
}

// What a mount of `three_procedures` says after drive 0 was replaced, until a repair settles that.
pub fn expect_unsettled(volume: Volume, served: List<Text>) {
  expect volume.set_aside == []
  expect volume.report([0, 1, 2]) == Report { served, lost: [], may_omit_losses: true }
  expect volume.read("/a/steps") fails :unavailable
  expect text_at(volume, "/b/steps") == "steps of /b"
}

// What it says after that repair.
pub fn expect_settled(volume: Volume, served: List<Text>) {
  expect volume.set_aside == []
  expect volume.report([0, 1, 2]) == Report { served, lost: [], may_omit_losses: false }
  expect volume.read("/a/steps") fails :not_found
}

// Plugs in an image that has to be refused, and checks that nothing has changed.
pub fn expect_refused(edit volume: Volume, image: List<u8>, reason: Error) {
  present = volume.present_drives()
  before = (images_of(volume, present), view_of(volume), volume.report(present))
  expect volume.plug_in(image) fails reason
  expect volume.present_drives() == present
  expect (images_of(volume, present), view_of(volume), volume.report(present)) == before
}
