// Replaces missing drives, and gives groups back the copies that they lack.
part of drives

// `lost` are the groups that had no copy left, and are now gone. `short` are those that still have
// fewer whole copies than they should, and `unreadable` are the short ones that have only damaged
// copies. Each list is sorted. `may_omit_losses` is as in a Report.
pub data Repair {
  lost: List<Text>,
  short: List<Text>,
  unreadable: List<Text> = [],
  may_omit_losses: Bool,
}

// Gives up on a missing drive, and puts a blank one in its place. The old one can still be mounted
// alone, but not with this volume. Once no drive is missing, it repairs the volume and says how
// that went. Until then it returns none, and the replacement is unsettled: a volume that's mounted
// before the next repair can't name what was lost, even with every drive present.
pub fn Volume.replace(edit self, number: Int, capacity: Size) -> Repair? fails Error {
  claim if succeeds and result is none { @losses.may_omit == old @losses.may_omit }
  claim if succeeds and result is some(repair) {
    repair.may_omit_losses or not old @losses.may_omit
  }

  @check_in_service(number)
  if @drives[number] is not none { fail :drive_present }
  count = u32(@drives.size)
  check_capacity(capacity, count)

  @drives[number] = Drive(Label { volume: @id, number: u32(number), capacity }, count)
  @versions[number] = @versions[number].next_generation()
  @owe_account(heirs: [number])
  @take_attendance()

  // Each drive is told, so that any of them can tell that the old one is out of date.
  @commit(@present_drives())
  if @has_every_drive() { @repair() } else { none }
}

// Gives each group back the copies that it lacks, as far as there's room. One with no whole copy is
// first rebuilt from its damaged ones, unless some file is damaged in them all. Then it's named as
// unreadable, and left for its owner to remove. The account settles every replacement and
// retirement.
pub fn Volume.repair(edit self) -> Repair fails Error {
  claim if succeeds { result.may_omit_losses == old @losses.may_omit }

  @check_every_drive()

  // The damaged copies give up their room before any group is restored, in case it runs out.
  var lost = List<Text>(), unreadable = List<Text>(), restorable = List<Id>()
  for id in @short_ids() {
    if @group(id).holders.is_empty() { @rebuild(id) }
    if not @group(id).holders.is_empty() {
      @drop_damaged_copies(id)
      restorable.push(id)
    } else if @group(id).damaged.is_empty() {
      lost.push(@index.path_of(id))
      @unindex(id)
    } else {
      unreadable.push(@index.path_of(id))
    }
  }

  @restore_copies(restorable)
  may_omit_losses = @settle()
  Repair {
    lost: lost.sorted(),
    short: @short_groups(),
    unreadable: unreadable.sorted(),
    may_omit_losses,
  }
}

// The paths of the known groups that have fewer whole copies present than they should, sorted.
pub fn Volume.short_groups(self) -> List<Text> {
  @short_ids().map(id => @index.path_of(id)).sorted()
}

fn Volume.short_ids(self) -> List<Id> {
  @group_ids().filter(id => @group(id).holders.size < @group(id).copies)
}

// Makes the first damaged copy whole, if each file that's damaged there is whole in another. The
// copies list the same files, or they wouldn't have been admitted, so this needs no more room.
fn Volume.rebuild(edit self, id: Id) {
  target = @group(id).damaged.first() else return
  others = copy @group(id).damaged[1..]
  var sources = List<(Text, Int)>()
  for file in @drive(target).damaged_files(@index.path_of(id)) {
    source = others.first_where(number => @drive(number).is_intact(file)) else return
    sources.push((file, source))
  }

  for (file, source) in sources { @copy_between(source, target, file, file) }
  @commit([target])
  @group(id) = Group { ..@group(id), holders: [target], damaged: others }
}

fn Volume.drop_damaged_copies(edit self, id: Id) {
  @remove_from(@group(id).damaged.take(), @index.path_of(id))
}

// Gives each group its second copy, then each its third, and so on. In each round, those that
// should have the most copies go first. Room only shrinks, so a group that finds none needn't try
// again.
fn Volume.restore_copies(edit self, ids: [Id]) {
  var waiting = ids.sorted_by(id => -Int(@group(id).copies)), count = 1
  while not waiting.is_empty() {
    for id in waiting {
      if @group(id).holders.size == count { @restore_copy(id) }
    }

    waiting.retain(id => count < @group(id).holders.size < @group(id).copies)
    count += 1
  }
}

// Gives a group one more copy, if some drive has room.
fn Volume.restore_copy(edit self, id: Id) {
  homes = @new_homes(id, 1, growth: 0) else return
  @add_copies(id, homes)

  // The source is told too, so that an image of the new home from before this is out of date.
  @commit([@group(id).holders[0], homes[0]])
}
