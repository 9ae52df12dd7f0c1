// What a volume owes its user. It's kept from the calls and their answers, and never from an image.
import drives { Repair, Volume }
import ./helpers { named_groups, text_at }

// The groups that haven't been removed, and that no repair has accounted for. Each has what was
// last written to its file named steps, or none if the test doesn't follow that.
pub data Ledger { owed: Map<Text, Text?> = Map() }

pub fn Ledger.remove(edit self, group: Str) { _ = @owed.swap_remove(group) }

// Strikes off the groups that a repair has just named as lost, or has warned that it may omit.
pub fn Ledger.take_account(edit self, volume: Volume, repair: Repair) {
  // A group whose copies are all damaged is still there, and so is still owed.
  kept = named_groups(volume)
  expect not repair.lost.any(group => kept.has(group))
  expect repair.unreadable == volume.report(volume.present_drives()).lost
  @owed.retain((group, _) => {
    kept.has(group) or not (repair.may_omit_losses or repair.lost.has(group))
  })
}

// The harm, whatever the rule for warnings may be: each group is as it was last written, or else
// the user is told that it isn't there. The volume needn't say so of those that are `excused`.
pub fn Ledger.check(self, volume: Volume, excused: [Text] = []) {
  report = volume.report(volume.present_drives())
  for group, contents in @owed {
    if report.served.has(group) {
      if contents is some(text) { expect text_at(volume, "{group}/steps") == text }
    } else if not excused.has(group) {
      expect report.may_omit_losses or report.lost.has(group)
      expect volume.read("{group}/steps") fails :unavailable
    }
  }
}
