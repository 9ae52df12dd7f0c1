// Says what any set of drives could serve, and how their space is spent.
part of drives

// The paths of groups, sorted. Every file of a served group can be read, and none of a lost one.
//
// `may_omit_losses` says that there may be other groups, which the volume can't name. Either it was
// mounted without some drive, or while a replacement or retirement was unsettled. Or a drive that
// was plugged in showed that, elsewhere, a drive was replaced or retired, a change was made with
// every drive, or a group came to be above or inside one that was only remembered. It lasts until a
// repair, or until plugging in leaves no drive missing or unsettled.
pub data Report { served: List<Text>, lost: List<Text>, may_omit_losses: Bool }

// Says what would be left if only these drives survived. They have to be present, in any order.
pub fn Volume.report(self, survivors: [Int]) -> Report fails Error {
  claim if succeeds { result.may_omit_losses == @losses.may_omit }

  var survives = List.filled(@drives.size, false)
  for number in survivors {
    @check_present(number)
    survives[number] = true
  }

  var served = List<Text>(), lost = List<Text>()
  for id in @group_ids() {
    edit side = if @group(id).holders.any(number => survives[number]) { served } else { lost }
    side.push(@index.path_of(id))
  }

  Report { served: served.sorted(), lost: lost.sorted(), may_omit_losses: @losses.may_omit }
}

// Sizes are in bytes. `directories` is the part of `used` that's spent on those above the groups.
// `room` is negative if the drive was full when another was added.
pub data DriveUsage { number: Int, groups: Int, used: Int, room: Int, directories: Int }

// `duplicated_directories` counts every copy of a directory above the groups but the first.
pub data Usage { drives: List<DriveUsage>, duplicated_directories: Int }

// Says how the space on the present drives is spent.
pub fn Volume.usage(self) -> Usage {
  each_drive = @present_drives().map(number => {
    drive = @drive(number)
    DriveUsage {
      number,
      groups: drive.group_count,
      used: drive.used,
      room: drive.room(),
      directories: drive.ancestors_size(),
    }
  })

  all_copies = each_drive.sum(drive => drive.directories)
  Usage { drives: each_drive, duplicated_directories: all_copies - @size_of_directories() }
}

// The bytes for one copy of each directory that a present drive has above its groups.
fn Volume.size_of_directories(self) -> Int {
  var seen = Set<Id>(), size = 0
  for id in @group_ids() {
    if not @group(id).is_absent() { size += @add_directories(id, edit seen) }
  }

  size
}
