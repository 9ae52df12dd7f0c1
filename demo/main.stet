// A grid control room keeps its procedures on four drives, and then loses two of them.
import drives { Volume }

const capacity = 1_000_000

fn file_procedures() -> Volume {
  var volume = Volume.format(id: 1, capacities: List.filled(4, capacity))
  for (folder, copies) in [
    ("/grid/black-start", 3),
    ("/north/load-shedding", 1),
    ("/north/switching", 1),
    ("/south/load-shedding", 1),
    ("/south/switching", 1),
  ] {
    volume.declare(folder, copies)
    volume.write("{folder}/steps.txt", "1. Call the shift engineer.")
    volume.write("{folder}/diagrams/yard.svg", "<svg/>")
  }

  volume
}

fn print_report(title: Str, volume: Volume) {
  Console.print(title)
  report = volume.report(volume.present_drives())
  for group in report.served { Console.print("  {group} is on {volume.holders(group)}") }
  for group in report.lost { Console.print("  {group} is lost") }
}

fn print_file(volume: Volume, path: Str) {
  contents = volume.read(path) catch :unavailable {
    Console.print("  {path} is unavailable")
    return
  }

  Console.print("  {path} says: {contents.utf8_lossy()}")
}

fn main() {
  var volume = file_procedures()
  volume.rename("/north", "/highlands")
  print_report("With every drive:", volume)
  Console.print("Duplicated directories take {volume.usage().duplicated_directories} bytes.")

  volume.unplug(0)
  volume.unplug(1)
  print_report("After drives 0 and 1 fail:", volume)

  Console.print("Drive 3, alone in the backup room:")
  alone = Volume.mount([copy volume.image(3)])
  print_file(alone, "/highlands/load-shedding/steps.txt")
  print_file(alone, "/grid/black-start/steps.txt")

  for number in volume.missing_drives() {
    repair = volume.replace(number, capacity) else continue
    Console.print("Restore from a backup: {(repair.lost + repair.unreadable).join(", ")}")
  }

  print_report("With two new drives:", volume)
}
