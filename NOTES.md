# Notes

## Open questions about the spec
- **Does a drive that was both added and given up elsewhere count as one that was missing?** It does
  here, since a remembered group may have moved to it and been lost. So the volume keeps the groups that
  no drive has, even if all the drives that it knew have come back.

## Rules that must always hold
1. Any one drive, mounted alone, opens every file of every group that it holds, by its full path.
2. Two copies of a group are never on the same drive.
3. I get all of a file, as it was last written, or none of it. If its drives are missing, I'm told
   that it's unavailable, and never that it doesn't exist.
4. After a rename, no drive has the old path, and each drive that had it has the new one.
5. The report for a set of survivors names exactly the groups that those drives can open.
6. A change that's refused changes nothing on any drive.
7. A drive spends no space on a directory that none of its groups needs.
8. No group that I didn't remove becomes "not found" until a repair has named it as lost, or has
   warned me that it may omit losses, unless I use its path again for another group.
9. A report that says it omits no losses names every group, as served or as lost, apart from those
   that I removed or that a repair has accounted for.
10. If I put one drive back to an earlier image, beside the current drives that were there for all
    that it missed, I get each file as it was last written or am told that it's unavailable.
11. A rebuilt group has every one of its files, exactly as it was last written.
12. A repair never gives a group another copy while a group with fewer could have had that room.
13. Adding a drive, evening out or retiring a present drive changes no file, and costs no group a whole
    copy unless it's left on every drive.
14. A group that's lost with a retired drive is never "not found" until a repair has named it or warned
    me, unless I use its path again.
15. Plugging a drive in changes no file on any drive.
16. If I unplug a drive and plug it straight back in, every read, listing and report is as before.
17. A file reads the same from every whole copy of its group that the volume has.
18. After a repair, each group that the volume knew of can be read, or the account names it as lost or
    unreadable.
19. A group that a running volume remembers on a drive that's then given up, here or elsewhere, is never
    "not found" there until its own repair has named it, unless I remove it or use its path again.

## Other rules that a user would notice
- A group is a declared folder with all that's under it. Groups don't nest, and every file is in one.
- A volume that was mounted without some drive says "unavailable" of any path outside the groups that
  it has, even one that never existed. It says "not found" only when it's sure.
- While a drive is missing, a volume may change only inside a group whose copies are all there. Any
  other change is refused until that drive is plugged in, mounted again, replaced or retired.
- A directory above the groups exists only while a group is under it, and can't be removed by itself.
  A folder inside a group stays until it's removed.
- A rename never replaces what's at its target. A file or folder may move to another group, but not
  out of all groups, and a group can't move into one.
- One damaged file makes that copy of its group serve nothing. If another copy is whole, it's read
  instead, and the group can't be changed until `repair`. If none is, the group is unavailable.
- A repair rebuilds a group that has no whole copy, if each of its files is whole in some copy. That
  needs no free room, and the group then regains its other copies like any with one whole copy. If some
  file is damaged in every copy, the group is left as it is, and serves nothing until it's removed.
  Until then, each account names it as both short and unreadable.
- A repair first drops each damaged copy of a group that has a whole one. So a damaged copy's room
  may go to another group.
- Each copy that a repair adds goes to a group with the fewest whole copies, among the short groups
  that a drive has room for. Among equals, it goes to one that should have the most copies.
- Damage to a drive's header or to its log's records, even to just one, makes the whole drive count as
  missing.
- A volume remembers the groups of a drive that's unplugged while it runs. One that was mounted
  without the drive can't name them, so it doesn't list them, and its reports say `may_omit_losses`.
  `list` itself gives no warning. It learns a drive's groups when that's plugged in, and stops warning
  once no drive is missing, unless a replacement or retirement is unsettled.
- A replacement is unsettled until a repair has given its account, whether that repair was asked for
  or came with replacing or retiring the last missing drive. It gives up the groups that have no copy
  left, which are then "not found".
- A volume that's mounted while a replacement is unsettled, even with every drive, says
  `may_omit_losses` in each report, and "unavailable" of a path outside its groups. That lasts through
  any changes and mounts. The next repair says `may_omit_losses` too, and settles it for later mounts.
- An unsettled volume allows every change. If it can't name what it lost, a group can be declared at,
  above or inside a lost one's path, or renamed to there. What the new group lacks is then "not found".
  Reports still warn.
- An image from before headers had the unsettled flag warns if some drive hasn't changed since it
  missed a replacement, and otherwise counts as settled.
- A repair that settles a replacement changes the new drive, and any that was missing when it was put
  in, so their earlier images are out of date. Once a drive has been retired while it was missing or
  unsettled, that repair may change every drive.
- If two drives, mounted apart, each replace the same third one, either replacement may be set aside
  as out of date when they meet. If one of them retires it instead, it stays retired.
- A mount believes any image that says another drive was added, replaced or retired, even one that it
  sets aside. So if a replaced or retired drive is made the start of a new volume, mounting it with the
  first sets both sides aside.
- An image that lacks a change to its drive is out of date whenever it's mounted with all the other
  drives that were present at that change, if there were any, as they now are. It stays so, however
  often it's then changed as the only drive present, while another is missing. Mounted alone, it serves
  what it had then.
- Rule 10 needs all the drives that were present at one of the changes that the image missed. It doesn't
  hold if one of those is left out, or has been replaced, since a write doesn't reach every drive.
- An old image that has retired every other drive is the start of a new volume, as if it had replaced
  them. It's then a whole volume, so its changes count as made with every drive, and can catch up.
- An old image that goes unnoticed is taken for its drive, so rules 3, 8 and 9 don't cover what it
  lacks. README.md says when that can happen.
- A drive that's one save behind isn't brought up to date. It's set aside with all of its groups. They
  can be read by mounting it alone, but replacing it gives up those that have no other copy.
- A change to just one drive is also noted in the header of its *witness*, the first other drive
  that's present. So the witness's bytes change, but its earlier images aren't out of date.
- An image that missed a change made with every drive present stays old, even if it's then changed
  *apart*, which means while some drive is missing. What it was given there goes aside with it.
- Mounting fails if two copies of a group differ, or drives disagree about where a group is, as can
  happen when two copies of one image were each changed. Either side can still be mounted by itself.
- Copies differ if any name, size or recorded checksum does, or any byte of a file that's undamaged in
  both, even where another of their files is damaged. The same goes for plugging in.
- An eighth of each drive is kept for its log, and can't be filled. Only the header may grow into it, by
  16 bytes for each drive that's added. A drive's `room` is then negative until that much is freed, and
  it takes just the changes that need no more room.
- Only the group that's being changed is moved to make room. Renaming a group or a directory above
  one moves none. A rename needs room for the new path before the old one is freed. So one full drive
  can stop the renaming of a directory that it carries, though the others are empty.
- What's renamed into another group needs room for its contents only on the drives that lack them.
  But if that group has to move, its new drive needs room for all of it, beside all that's there.
- Drives are balanced by their number of groups, and not by bytes or capacity. Groups are spread out
  again only by `even_out`.
- Adding a drive needs every drive, and moves nothing. Its number is one above the highest that the
  volume has ever had. It's refused for lack of room only if some drive can't hold the longer header.
- A retired drive is neither present nor missing, and its number is "no such drive". The others are the
  drives *in service*, which `drive_count` counts. Some other drive has to be present to record a
  retirement, or it's refused as `no_drives`.
- Retiring a present drive needs every drive, and no damaged copy of any of its groups. Its copies move
  largest first, and by path among equals, each placed as a new copy is. A group that's on every other
  drive just loses its copy. If any other finds no room, the call is refused, though another packing
  might have fitted. It repairs and settles nothing.
- Retiring a missing drive is a replacement with no new drive, and the rules above hold for it.
- Adding or retiring changes every present drive. Beside any of them, their earlier images and the
  retired drive's are out of date. Images with the same id are of different volumes only if they were
  formatted with different numbers of drives.
- A group that should have more copies than there are drives in service stays short, and can be changed.
  `declare` and `set_copies` refuse such a number, even one that the group already has.
- Evening out needs every drive, and leaves a group that has a damaged copy where it is. It ends when no
  other copy could move to a drive that lacks it, has room for it, and holds at least two fewer groups.
  Where neither room nor damage is in the way, it moves as few copies as it can.
- Evening out takes a drive's smallest groups first, whatever their directories cost. It changes only
  the drives that give or take a copy. A moved group's other drives are told, as a witness is.
- Plugging in refuses an image that's unreadable, another volume's, of a present drive, out of date, or
  that outdates a present drive or disagrees with one about a group, in that order. An image is out of
  date if it lacks any change that the volume knows of, even one made alone, or its drive was replaced
  or retired. The volume learns nothing from an image that it refuses, and `set_aside` stays as it is.
- An image that shows a present drive to be out of date is refused as `outdates_drive`, where a mount of
  both would set the present one aside, since dropping that drive would throw its bytes away. It serves
  its old files until it's unplugged, and the image then goes in.
- Plugging in settles nothing. If another drive was replaced or retired meanwhile, the groups that the
  volume remembers as lost stay unavailable, and keep their paths, until they're removed or a repair
  names them.
- A volume believes what a plugged-in image says of its missing drives: how far they've got, and that
  they were added, replaced or retired.
- If a plugged-in image shows that, elsewhere, a change was made with every drive or a drive was
  replaced or retired, the volume warns as if it had been mounted without its missing drives. It still
  names the groups that it remembers.
- When its warning stops, a volume forgets the groups that no drive has only if every drive that was
  missing has itself come back. If one was replaced or retired instead, here or elsewhere, and this
  volume has given no account since, it keeps them all as lost, even if a repair elsewhere has settled
  the drives. A repair in this volume, or its replacing or retiring the last missing drive, names them.
- A running volume hears of changes made elsewhere only from the images that are plugged in. Until one
  shows them, it says "not found" of a group that was declared there, or renamed to that path. If it
  gives up that group's drives first, it may never hear, and rules 8 and 9 don't cover the group.
- A plugged-in group takes the place of any that the volume only remembers at, above or inside its path.
  Unless their paths are the same, that starts the warning too.
