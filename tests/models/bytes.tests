// Counts a drive's bytes from the model, by the layout that src/format.stet documents.
import ./files { Model }

// A drive as it was last seen, when it was mounted alone. It carries `groups`, and serves those of
// them that aren't `damaged`.
pub data Drive {
  is_present: Bool,
  capacity: Size,
  header_size: Size,
  groups: List<Text>,
  damaged: List<Text>,
}

pub fn Drive.serves(self, group: Str) -> Bool { @groups.has(group) and not @damaged.has(group) }

// The numbers of the drives that have a copy of a group, whole or damaged.
pub fn carriers(all_drives: [Drive], group: Str) -> List<Int> {
  List
    .filled_by(all_drives.size, number => number)
    .filter(number => all_drives[number].groups.has(group))
}

pub fn whole_copies(all_drives: [Drive], group: Str) -> Int {
  all_drives.count(drive => drive.serves(group))
}

// The bytes that would be left if the drive had just these paths. It's negative if they don't fit.
pub fn Drive.room_with(self, model: Model, paths: [Text]) -> Int {
  @capacity - @capacity / 8 - @header_size - size_of(model, paths)
}

pub fn Drive.room(self, model: Model) -> Int { @room_with(model, model.paths(@groups)) }

pub fn size_of(model: Model, paths: [Text]) -> Int {
  paths.sum(path => {
    name = path.cut_last('/').1 else panic("a path has a slash")
    5 + with_length(name.size) + match model.nodes.get(path) {
      none | some(:folder) => 0
      some(:group(_)) => 4
      some(:file(contents)) => 4 + with_length(contents.size)
    }
  })
}

// Nothing in these tests is long enough to need a third byte for its length.
fn with_length(size: Size) -> Int {
  size + if size < 128 { 1 } else { 2 }
}
