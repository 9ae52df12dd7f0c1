// What `report` and `usage` say.
import drives { DriveUsage, Report }
import random
import ./support/helpers { control_room, mounted, new_volume }

test "a report names what the survivors serve and what's lost" {
  expect control_room().report([3, 1, 3]) == Report {
    served: ["/north/black-start", "/south/fans"],
    lost: ["/north/plant/pumps"],
    may_omit_losses: false,
  }

  expect control_room().report([]).served == []
}

test "a partial mount admits that it can't name every loss" {
  partial = mounted(control_room(), [2, 3])
  expect partial.report([3])
    == Report { served: ["/south/fans"], lost: ["/north/plant/pumps"], may_omit_losses: true }
  expect partial.report([0]) fails :drive_missing
  expect partial.report([each(-1, 4)]) fails :no_such_drive
}

test "usage counts each extra copy of a directory" {
  usage = control_room().usage()

  // /north takes 11 bytes, and is on three drives.
  expect usage.duplicated_directories == 22

  // The header takes 112 bytes, the two directories 22, the group 15 and its file 21.
  expect usage.drives[2]
    == DriveUsage { number: 2, groups: 1, used: 170, room: 8580, directories: 22 }
}

test "usage leaves out the drives that are missing" {
  var volume = control_room()
  volume.unplug(2)
  expect volume.usage().drives.map(drive => drive.number) == [0, 1, 3]
  expect volume.usage().duplicated_directories == 11
}

test "shared directories are seldom copied, and no drive has much more than its share" {
  var paths = List.filled_by(4000, n => "/area{n % 5}/station{n % 200}/procedure{n}")
  if each(true, false) {
    paths.sort()
  } else {
    var rng = random.new(1)
    rng.shuffle(edit paths)
  }

  var volume = new_volume(8, capacity: 1 << 20)
  for path in paths { volume.declare(path) }

  // Dealing the groups out at random would put each station on 7 of the 8 drives.
  usage = volume.usage()
  once = usage.drives.sum(drive => drive.directories) - usage.duplicated_directories
  expect usage.duplicated_directories < once
  expect usage.drives.all(drive => 400 <= drive.groups <= 625)
}
