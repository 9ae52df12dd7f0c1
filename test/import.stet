// An import goes on after the volume is full, and its refusals mustn't hold it up.
import drives { Volume }

// It takes under a second. The rest is for a slow or busy machine.
const time_limit = 20s

fn main() {
  start = Clock.monotonic()
  var volume = Volume.format(1, List.filled(3, 100_000_000))
  volume.declare("/logs")
  contents = "x".repeat(200)
  for i in 0..420_000 {
    var is_written = true
    volume.write("/logs/{i / 1000}/event{i}.txt", contents) catch :no_room { is_written = false }
    if is_written != (i < 385_936) { panic("write {i} got the wrong answer") }
    if Clock.monotonic() - start > time_limit {
      panic("it had only got to write {i} after {time_limit}")
    }
  }

  if volume.holders("/logs") != [0] { panic("the group moved") }
  Console.print("The import took {Clock.monotonic() - start}.")
}
