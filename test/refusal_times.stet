// However much a volume holds, refusing a call takes about as long as making a small write.
import drives { Error, Volume }

const count = 50_000

// A refusal that looks at all that a group holds takes hundreds of times as long as a write.
const most_writes = 20

table Call        | error: Error {
  write           | :no_room
  overwrite       | :no_room
  make_folder     | :no_room
  lengthen_name   | :no_room
  lengthen_folder | :no_room
  move_file_in    | :no_room
  add_copy        | :no_room
  declare         | :no_room
  remove_folder   | :not_empty
  remove_group    | :not_empty
  remove_areas    | :not_empty
}

fn make(edit volume: Volume, call: Call) {
  match call {
    :write => volume.write("/logs/new/file", "tripped")
    :overwrite => volume.write("/logs/small", "longer than it was")
    :make_folder => volume.make_folder("/logs/new")
    :lengthen_name => volume.rename("/logs/small", "/logs/smaller")
    :lengthen_folder => volume.rename("/logs/all", "/logs/all of them")
    :move_file_in => volume.rename("/areas/0/file", "/logs/a longer name")
    :add_copy => volume.set_copies("/logs", 3)
    :declare => volume.declare("/areas/new", copies: 2)
    :remove_folder => volume.remove("/logs/all")
    :remove_group => volume.remove("/logs")
    :remove_areas => volume.remove("/areas")
  }
}

// What the large group is full of. `loose` files are directly inside it, and the rest in one
// folder.
type Shape = files | folders | nested | loose

// Drives 0 and 1 each have every group, and no room. Drive 2 is too small for the large one.
fn full_volume(shape: Shape) -> Volume {
  var volume = Volume.format(1, [10_000_000, 10_000_000, 120])
  volume.declare("/logs", copies: 2)
  for n in 0..count {
    volume.declare("/areas/{n}", copies: 2)
    match shape {
      :files => volume.write("/logs/all/{n}", "tripped")
      :folders => volume.make_folder("/logs/all/{n}")
      :nested => volume.write("/logs/all/{n % 200}/{n}", "tripped")
      :loose => volume.write("/logs/{n}", "tripped")
    }
  }

  volume.write("/areas/0/file", "tripped")
  volume.write("/logs/all/first", "tripped")
  volume.write("/logs/small", "tripped")

  // The filler's record takes 20 bytes.
  volume.write("/logs/filler", "x".repeat(volume.usage().drives[0].room - 20))
  volume
}

// The best of several tries, since other programs may have the processor for some of them.
fn time_of<E>(work: fn() fails E) -> Duration fails E {
  var best = forever
  for _ in 0..10 {
    start = Clock.monotonic()
    for _ in 0..100 { work() }
    best = min(best, Clock.monotonic() - start)
  }

  best
}

fn expect_refused(edit volume: Volume, call: Call) {
  make(edit volume, call) catch error {
    if error == call.error { return }
  }

  panic("{call} got the wrong answer")
}

fn main() -> u8 {
  var slow = List<Text>()
  for shape in Shape.all {
    var volume = full_volume(shape)
    write_time = time_of(() => volume.write("/logs/small", "tripped"))
    for call in Call.all {
      time = time_of(() => expect_refused(edit volume, call))
      if time > write_time * most_writes {
        slow.push("{call}, with {shape}: {time}, against {write_time} for writes")
      }
    }
  }

  for line in slow { Console.print(line) }
  if slow.is_empty() { 0 } else { 1 }
}
