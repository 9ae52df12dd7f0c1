# Notes

## Rules that must always hold
1. Any one drive, mounted alone, opens every file of every group that it holds, by its full path.
2. Two copies of a group are never on the same drive.
3. I get all of a file, as it was last written, or none of it. If its drives are missing, I'm told
   that it's unavailable, and never that it doesn't exist.
4. After a rename, no drive has the old path, and each drive that had it has the new one.
5. The report for a set of survivors names exactly the groups that those drives can open.
6. A change that's refused changes nothing on any drive.
7. A drive spends no space on a directory that none of its groups needs.
8. Unless I remove a group or use its path for another, it's never "not found" until a repair has named
   it as lost, or has warned me that it may omit losses. That holds whether its drives were replaced or
   retired. If a running volume remembers the group on a drive that's then given up, here or elsewhere,
   it's never "not found" there until that volume's own repair has named it.
9. A report that says it omits no losses names every group, as served or as lost, apart from those
   that I removed or that a repair has accounted for. After a repair, each group that the volume knew of
   can be read, or the account names it as lost or unreadable.
10. If I put one drive back to an earlier image, beside the current drives that were there for all
    that it missed, I get each file as it was last written or am told that it's unavailable.
11. A rebuilt group has every one of its files, exactly as it was last written.
12. A repair never gives a group another copy while a group with fewer could have had that room.
13. Adding a drive, evening out or retiring a present drive changes no file, and costs no group a whole
    copy unless it's left on every drive.
14. Plugging a drive in changes no file on any drive. If I unplug one and plug it straight back in,
    every read, listing and report is as before.
15. A file reads the same from every whole copy of its group that the volume has.

## Other rules that a user would notice
These are besides the ones in SPEC.md and README.md.

### Paths
- Groups don't nest, and every file is in one.
- A directory above the groups exists only while a group is under it, and can't be removed by itself.
  A folder inside a group stays until it's removed.
- A file or folder may be renamed into another group, but not out of all groups, and a group can't move
  into one.

### Room
- Adding a drive is refused for lack of room only if some drive can't hold the longer header, even in the
  eighth that's kept for its log.
- Only the group that's being changed is moved to make room. Renaming a group or a directory above
  one moves none. A rename needs room for the new path before the old one is freed. So one full drive
  can stop the renaming of a directory that it carries, though the others are empty.
- What's renamed into another group needs room for its contents only on the drives that lack them.
  But if that group has to move, its new drive needs room for all of it, beside all that's there.

### Repairs
- Rebuilding a group needs no free room, and it then regains its other copies like any with one whole
  copy. A group in which some file is damaged in every copy is left as it is.
- A repair first drops each damaged copy of a group that has a whole one, so that room may go to another
  group. Each copy that it adds goes to a group with the fewest whole copies, among the short groups
  that a drive has room for. Among equals, it goes to one that should have the most copies.

### Losses
- While a volume *warns*, which means that its reports say `may_omit_losses`, any path outside the groups
  that it knows is "unavailable", even one that never existed. It says "not found" only when it's sure.
- Replacing or retiring a missing drive leaves the volume *unsettled* until a repair has given its
  account, whether that repair was asked for or came with giving up the last missing drive. Changes,
  mounts, plugging in and retiring a present drive settle nothing. A volume that's mounted while it's
  unsettled warns even with every drive, and so does its next repair, which settles it for later mounts.
  An image from before headers had the unsettled flag warns if some drive hasn't changed since it missed
  a replacement, and otherwise counts as settled.
- An unsettled volume allows every change. If it can't name what it lost, a group can be declared at,
  above or inside a lost one's path, or renamed to there. What the new group lacks is then "not found",
  and reports still warn.
- A plugged-in image starts the warning if it shows that, elsewhere, a change was made with every drive
  or a drive was replaced or retired. Until an image shows such a change, the volume says "not found" of
  a group that was declared there, or renamed to that path. If it gives up that group's drives first, it
  may never hear, and rules 8 and 9 don't cover the group.
- A plugged-in group takes the place of any that the volume only remembers at, above or inside its path.
  Unless their paths are the same, that starts the warning too.
- Plugging in stops the warning once no drive is missing, unless the volume is unsettled. It then forgets
  the groups that no drive has only if every drive that was missing has itself come back. If one was
  replaced or retired instead, here or elsewhere, and this volume has given no account since, it keeps
  them all as lost, even if a repair elsewhere has settled the drives. A drive that was both added and
  given up elsewhere counts as one that was missing, since a remembered group may have moved to it.
- The lost groups that a volume remembers are unavailable, and its reports name them. They keep their
  paths until they're removed, a plugged-in group takes their place, or its own repair names them.

### Old and diverged images
- An old image serves what it had then when it's mounted alone. Beside the drives that show it up, it's
  set aside with all of its groups, and with whatever it was given since. It's never brought up to date,
  so replacing it gives up the groups that have no other copy. One that goes unnoticed, in the ways that
  README.md lists, is taken for its drive, and rules 3, 8 and 9 don't cover what it lacks. Rule 10 needs
  all the drives that were present at one of the changes that it missed, with none left out or replaced.
- A change to just one drive is also noted in the header of its *witness*, the first other drive that's
  present, and evening out tells a moved group's other drives in the same way. Their bytes change, but
  their earlier images aren't out of date.
- Evening out changes only the drives that give or take a copy. A repair that settles a replacement
  changes the new drive, and any that was missing when it was put in. Once a drive has been retired
  while it was missing or unsettled, that repair may change every drive. The earlier images of the drives
  that change are out of date.
- A mount believes any image that says another drive was added, replaced or retired, even one that it
  sets aside. So if a replaced or retired drive is made the start of a new volume, mounting it with the
  first sets both sides aside. A running volume believes what a plugged-in image says of its missing
  drives, including how far they've got, but learns nothing from one that it refuses.
- If two drives, mounted apart, each replace the same third one, either replacement may be set aside
  as out of date when they meet. If one of them retires it instead, it stays retired.
- Images with the same id are of different volumes only if they were formatted with different numbers of
  drives.
- `mount` and `plug_in` both fail as `diverged` if drives disagree about where a group is, have more
  copies of it than were asked for, or have copies that differ. Copies differ if any name, size or
  recorded checksum does, or any byte of a file that's undamaged in both, even where another of their
  files is damaged. Either side can still be mounted by itself.
- `plug_in` gives the first refusal that applies, in the order of README.md's table, and never changes
  `set_aside`. It goes by all that the volume knows of a drive, even changes that were made alone. A
  present drive that a refused image outdates serves its old files until it's unplugged, and the image
  then goes in.

### Adding, retiring and evening out
- Adding a drive moves nothing. Its number is one above the highest that the volume has ever had.
- A retired drive is neither present nor missing, and its number is "no such drive". Some other drive
  has to be present to record a retirement, or it's refused as `no_drives`. Retiring a missing drive is a
  replacement with no new drive, and follows the same rules.
- Retiring a present drive repairs nothing, and needs all the copies of its groups to be undamaged. Its
  copies move largest first, and by path among equals, each placed as a new copy is. A group that's on
  every other drive just loses its copy. If any other finds no room, the call is refused, though another
  packing might have fitted.
- `declare` and `set_copies` refuse more copies than there are drives in service, even if the group
  already asks for that many.
- Only `even_out` spreads groups out again. It takes a drive's smallest groups first, whatever their
  directories cost, and leaves a group that has a damaged copy where it is. It ends when no other copy
  could move to a drive that lacks it, has room for it, and holds at least two fewer groups. Where neither
  room nor damage is in the way, it moves as few copies as it can.
