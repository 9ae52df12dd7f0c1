// Where a random test keeps the drives that aren't in its volume.
import drives { Volume }

// It has the last image of each drive that's in no volume, and hasn't been given up.
pub data Shelf { images: Map<Int, List<u8>> = Map() }

pub fn Shelf.has(self, number: Int) -> Bool { @images.has(number) }
pub fn Shelf.is_empty(self) -> Bool { @images.is_empty() }
pub fn Shelf.numbers(self) -> List<Int> { @images.keys() }

// A drive's last image, whether it's here or in the volume.
pub fn Shelf.image(self, volume: Volume, number: Int) -> List<u8> {
  if @has(number) { copy @images[number] } else { copy volume.image(number) }
}

pub fn Shelf.images_of(self, volume: Volume, numbers: [Int]) -> List<List<u8>> {
  numbers.map(number => @image(volume, number))
}

// Returns whether the drive was here.
pub fn Shelf.discard(edit self, number: Int) -> ignorable Bool {
  @images.swap_remove(number) is not none
}

// Puts a drive here, unless it's already out.
pub fn Shelf.unplug(edit self, edit volume: Volume, number: Int) {
  if volume.present_drives().has(number) { @images[number] = volume.unplug(number) }
}

// Mounts these drives in the volume's place. Those that it then lacks are left here.
pub fn Shelf.mount(edit self, edit volume: Volume, numbers: [Int]) {
  for number in volume.present_drives() { @images[number] = volume.image(number) }
  volume = Volume.mount(@images_of(volume, numbers))
  @images.retain((number, _) => not volume.present_drives().has(number))
}

// Plugs in a drive from here, checks that no image changes, and returns whether it went in. It may
// be refused only because of a contested drive.
pub fn Shelf.plug_in(
  edit self,
  edit volume: Volume,
  number: Int,
  replacements: [Int] = [],
) -> ignorable Bool {
  numbers = volume.present_drives() + [number]
  before = @images_of(volume, numbers)
  answer = volume.plug_in(@images[number]) catch error {
    twice = contested(replacements)
    expect (error is :out_of_date and twice.has(number))
      or (error is :outdates_drive and twice.any(other => not @has(other)))
    return false
  }

  @discard(number)
  expect answer == number and @images_of(volume, numbers) == before
  true
}

// A volume that was mounted from these drives has them all, apart from any that are contested.
pub fn check_mounted(volume: Volume, numbers: [Int], replacements: [Int] = []) {
  set_aside = volume.set_aside.map(image => numbers[image.position])
  expect volume.set_aside.all(image => image.reason is :out_of_date)
  expect set_aside.all(number => contested(replacements).has(number))
  expect (volume.present_drives() + set_aside).sorted() == numbers.sorted()
}

// Drives that never met can each replace the same one, and then the later may count as out of date.
// `replacements` has the drive's number for each one since the last repair.
fn contested(replacements: [Int]) -> List<Int> {
  replacements.filter(number => replacements.count(other => other == number) > 1)
}
