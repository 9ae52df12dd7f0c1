// The size that a volume keeps for each group is checked against the drives themselves.

table Name | text: Str {
  short    | "a"
  long     | "a longer name"
}

// A path in one of two groups, which is one or two names deep.
data Spot { is_in_second: Bool, name: Name, below: Name? }

type Step =
  | write(Spot, u8)
  | make_folder(Spot)
  | rename(Spot, Spot)
  | remove_tree(Spot)
  | rename_group_and_back
  | write_elsewhere(Spot, u8)
  | mount

fn Spot.path(self) -> Text {
  top = "/{if @is_in_second { "second" } else { "first" }}/{@name.text}"
  if @below is some(name) { "{top}/{name.text}" } else { top }
}

test "a group's size is kept up to date through every change" (steps: List<Step>) {
  var volume = Volume.format(7, [600, 1000, 1500])
  volume.declare("/first", copies: 2)
  volume.declare("/second")
  for step in steps {
    match step {
      :write(spot, size) => volume.write(spot.path(), "x".repeat(size)) catch _ {}
      :make_folder(spot) => volume.make_folder(spot.path()) catch _ {}
      :rename(from, to) => volume.rename(from.path(), to.path()) catch _ {}
      :remove_tree(spot) => volume.remove_tree(spot.path()) catch _ {}
      :rename_group_and_back => {
        volume.rename("/first", "/1")
        check_sizes(volume)
        volume.rename("/1", "/first")
      }
      :write_elsewhere(spot, size) => {
        var elsewhere = Volume.mount([volume.unplug(0), volume.unplug(1), volume.unplug(2)])
        elsewhere.write(spot.path(), "x".repeat(size)) catch _ {}
        for image in elsewhere.unmount() { _ = volume.plug_in(image) }
      }
      :mount => volume = Volume.mount(volume.unmount())
    }

    check_sizes(volume)
  }
}

fn check_sizes(volume: Volume) {
  for id in volume.group_ids() {
    for number in volume.group(id).carriers() {
      expect volume.copy_size(id) == volume.drive(number).size_of(volume.index.path_of(id))
    }
  }
}
