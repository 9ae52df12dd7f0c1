// A folder's files are removed one by one, and after each the folder is tried, as by `rmdir -p`.
import drives { Volume }

const count = 100_000

// It takes about a tenth of a second. The rest is for a slow or busy machine.
const time_limit = 10s

fn main() {
  start = Clock.monotonic()
  var volume = Volume.format(1, List.filled(3, 1 << 30))
  volume.declare("/logs")
  for i in 0..count { volume.write("/logs/0/event{i}.txt", "tripped") }
  for i in 0..count {
    volume.remove("/logs/0/event{i}.txt")
    var is_removed = true
    volume.remove("/logs/0") catch :not_empty { is_removed = false }
    if is_removed != (i == count - 1) { panic("the wrong answer came after file {i}") }
    if Clock.monotonic() - start > time_limit {
      panic("it had only got to file {i} after {time_limit}")
    }
  }

  Console.print("Filling and clearing the folder took {Clock.monotonic() - start}.")
}
