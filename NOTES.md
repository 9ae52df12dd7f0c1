# Notes

## Open questions about the spec
- **What is a group?** The spec opens one "by its full path", so a group is a declared folder with
  all that's under it. Groups don't nest, and every file is in one.
- **How does a lone drive know that a file is on a missing one?** It can't, unless every drive lists
  every name, which is the duplication that the spec wants small. So a volume that was mounted
  without some drive says "unavailable" of any path outside the groups that it has, even one that
  never existed. It says "not found" only when it's sure.
- **May a volume change while a drive is missing?** Only inside a group whose copies are all there.
  Any other change might leave the missing drive with a wrong path, so it's refused until that drive
  is mounted again or replaced.

## Rules that must always hold
1. Any one drive, mounted alone, opens every file of every group that it holds, by its full path.
2. Two copies of a group are never on the same drive.
3. I get all of a file, as it was last written, or none of it. If its drives are missing, I'm told
   that it's unavailable, and never that it doesn't exist.
4. After a rename, no drive has the old path, and each drive that had it has the new one.
5. The report for a set of survivors names exactly the groups that those drives can open.
6. A change that's refused changes nothing on any drive.
7. A drive spends no space on a directory that none of its groups needs.

## Other rules that a user would notice
- A directory above the groups exists only while a group is under it, and can't be removed by itself.
  A folder inside a group stays until it's removed.
- A rename never replaces what's at its target. A file or folder may move to another group, but not
  out of all groups, and a group can't move into one.
- One damaged file makes that copy of its group serve nothing. If another copy is whole, it's read
  instead, and the group can't be changed until `repair`. If none is, the group is unavailable until
  it's removed.
- Damage to a drive's header or to its log's records makes the whole drive count as missing.
- A volume remembers the groups of a drive that's unplugged while it runs. One that was mounted
  without the drive can't name them, so it doesn't list them, and its reports say `may_omit_losses`.
- Replacing the last missing drive gives up the groups that have no copy left, which are then "not
  found".
- An old image is recognized only beside a drive that has changed since. Mounted alone, it serves
  what it had then.
- Mounting fails if two copies of a group differ, or drives disagree about where a group is, as can
  happen when two copies of one image were each changed. Either side can still be mounted by itself.
- An eighth of each drive is kept for its log, and can't be filled.
- Only the group that's being changed is moved to make room. Renaming a group or a directory above
  one moves none. A rename needs room for the new path before the old one is freed.
- Drives are balanced by their number of groups, and not by bytes or capacity. Groups aren't spread
  out again after a removal or a replacement.
