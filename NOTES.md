# Notes

## Open questions about the spec
- **What is a group?** The spec opens one "by its full path", so a group is a declared folder with
  all that's under it. Groups don't nest, and every file is in one.
- **How does a lone drive know that a file is on a missing one?** It can't, unless every drive lists
  every name, which is the duplication that the spec wants small. So a volume that was mounted
  without some drive says "unavailable" of any path outside the groups that it has, even one that
  never existed. It says "not found" only when it's sure.
- **May a volume change while a drive is missing?** Only inside a group whose copies are all there.
  Any other change might leave the missing drive with a wrong path, so it's refused until that drive
  is mounted again or replaced.

## Rules that must always hold
1. Any one drive, mounted alone, opens every file of every group that it holds, by its full path.
2. Two copies of a group are never on the same drive.
3. I get all of a file, as it was last written, or none of it. If its drives are missing, I'm told
   that it's unavailable, and never that it doesn't exist.
4. After a rename, no drive has the old path, and each drive that had it has the new one.
5. The report for a set of survivors names exactly the groups that those drives can open.
6. A change that's refused changes nothing on any drive.
7. A drive spends no space on a directory that none of its groups needs.
