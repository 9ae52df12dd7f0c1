// Times a million small files, and then a gigabyte of large ones. Its argument is the number of
// drives, which is 8 if it's left out.
import drives { Volume }
import random

const group_count = 100_000
const files_per_group = 10

data BadDriveCount {}

fn timed<E>(title: Str, count: Int, work: fn() fails E) fails E {
  start = Clock.monotonic()
  work()
  print_time(title, count, start)
}

fn print_time(title: Str, count: Int, start: MonotonicTime) {
  micros = (Clock.monotonic() - start).micros()
  Console.print("{title.pad_end(34)}{micros / 1000} ms, {micros * 1000 / count} ns each")
}

fn small_files(drive_count: Size) {
  var rng = random.new(1), volume = Volume.format(1, List.filled(drive_count, 1 << 30))
  groups = List.filled_by(group_count, n => "/area{n % 10}/station{n % 2000}/procedure{n}")
  var files = groups.flat_map(group => List.filled_by(files_per_group, n => "{group}/page{n}.txt"))
  contents = rng.bytes(200)

  timed("declare a group", groups.size, () => {
    for n, group in groups {
      volume.declare(group, copies: if n % 7 == 0 { 3 } else { 1 })
    }
  })

  timed("write 200 bytes", files.size, () => {
    for file in files { volume.write(file, contents) }
  })

  timed("read, in order", files.size, () => read_all(volume, files, contents.size))
  rng.shuffle(edit files)
  timed("read, at random", files.size, () => read_all(volume, files, contents.size))
  timed("overwrite, at random", 2 * files.size, () => {
    for _ in 0..2 {
      for file in files { volume.write(file, contents) }
    }
  })

  timed("rename a tenth of the volume", 2000, () => {
    for _ in 0..1000 {
      volume.rename("/area0", "/moved")
      volume.rename("/moved", "/area0")
    }
  })

  timed("report, for each group", groups.size, () => { _ = volume.report([0, 1]) })
  volume = remounted(volume, "mount, for each file", files.size)
  usage = volume.usage()
  timed("unplug a drive and plug it in", 1, () => { _ = volume.plug_in(volume.unplug(0)) })
  timed("replace a drive", 1, () => {
    volume.unplug(0)
    _ = volume.replace(0, 1 << 30)
  })

  timed("add a drive", 1, () => { _ = volume.add_drive(1 << 30) })
  timed("even out", 1, () => { _ = volume.even_out() })
  timed("retire a present drive", 1, () => { _ = volume.retire(1) })
  timed("retire a missing drive", 1, () => {
    volume.unplug(2)
    _ = volume.retire(2)
  })

  used = usage.drives.sum(drive => drive.used)
  Console.print("{usage.duplicated_directories} of {used} bytes are duplicated directories")
}

fn remounted(take volume: Volume, title: Str, count: Int) -> Volume {
  start = Clock.monotonic()
  mounted = Volume.mount(volume.unmount())
  print_time(title, count, start)
  mounted
}

fn read_all(volume: Volume, files: [Text], size: Size) {
  for file in files {
    if volume.read(file).size != size { panic("a file has the wrong size") }
  }
}

fn large_files(drive_count: Size) {
  var rng = random.new(2), volume = Volume.format(2, List.filled(drive_count, 1 << 30))
  contents = rng.bytes(1 << 20)
  timed("write 1 MB", 1000, () => {
    for n in 0..1000 {
      volume.declare("/scans/{n}")
      volume.write("/scans/{n}/scan", contents)
    }
  })

  _ = remounted(volume, "mount, for each MB", 1000)
}

fn main() {
  drive_count = if Env.args() is [word] { word.to_int() else fail BadDriveCount {} } else { 8 }
  if not 3 <= drive_count <= 10_000 { fail BadDriveCount {} }
  small_files(drive_count)
  large_files(drive_count)
}
