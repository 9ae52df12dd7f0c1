# Reviews

## 2027-01-09, at cb3c2f7 (after `plug_in`)
**No bug found.** The gaps below are all named in README.md or NOTES.md, but could hurt a user.

### What I tried
- 180,000 random runs of 200 steps, in which two running volumes pass drives to each other and change,
  damage, add and give up drives. In 30,000 of them, saved old images were plugged in too. Nothing
  panicked, each volume always served what a mount of its drives would, and a drive that went straight
  back in changed no answer. In 884 runs a drive was refused, always after one had been added and one
  given up. Six more ended with two separate volumes, which my ledger couldn't follow.
- An image cut short at every length, doubled, and with each bit flipped. It was refused, or just the
  damaged group went unserved. No wrong byte was read.
- Odd names, a name of 3 MB, a path 200,000 deep, a drive's image stored on that drive, a capacity of
  2^56, a file over 4 GiB, and the ticket's 600 groups on six drives. All were right.
- Times on 100,000 groups. Plugging in took a sixth of a mount or less, on 8 or 1,000 evenly filled
  drives. It goes by the drive's share of the files, so for a drive that has them all it takes as long
  as a mount (109 ms against 114). Evening out and retiring took under 0.3 s.

### For the owner to decide, worst first
Each starts as the ticket's cases do: /a, /b and /c on drives 0, 1 and 2, /v on 0 and 1, and a file named
steps in each that holds "old".

1. **`plug_in` can take an image that lacks a write which the volume itself made.** Save all three
   images, write "new" to /a/steps, and unplug 0. Mount the saved images, write /a/note twice there, and
   plug that drive 0 in. It's accepted, /a/steps is "old", and nothing warns. Unplug it, and the real
   drive 0 is refused as `out_of_date`. If "new" was written with only drive 0 present, it's enough to
   mount the saved 0 alone and write once. README.md's "Old images" allows both. But its table of
   refusals, and NOTES.md, say that an image is refused if it lacks a change that the volume knows of.
2. **`plug_in` can forget lost groups that no repair has named.** Unplug all three, and the report names
   all four groups as lost. Mount 0 elsewhere and retire 1 and 2 there, which gives an account that names
   nothing and may omit losses. Plug that drive in. /b/steps and /c/steps are now "not found", and the
   report and a repair name no loss and give no warning. The real drive 1 is refused. Replacing 1 and 2
   ends with /b and /c forgotten too. Rule 8 allows it, since the other volume warned, but only this one
   knew the names. NOTES.md says both that such groups stay until a repair names them, and that they're
   forgotten when the warning stops.
3. **A group that was declared elsewhere can be lost with no warning.** Unplug all three, mount them
   elsewhere, and declare and write /d there. Plug in 1. /d/steps is "not found", and the report omits no
   losses. Replace 0 and 2, and the account names /a and /c and omits no losses. A mount of 1 would warn.
4. **A volume goes on serving a drive that it has been shown is old** (NOTES.md's open question). Save 0,
   write "new" to /a/steps, and mount the saved 0 with 2. Plugging in 1 is refused as `outdates_drive`,
   and /a/steps is still "old". Replace 1, and it stays "old" in a volume that no longer warns.
5. **An old image passes without the one drive that was told.** Save 1, write "new" to /b/steps, and mount
   the saved 1 with 2. Nothing is set aside, and /b/steps is "old".
6. **A little damage costs a lot.** One flipped bit in a header or a log record makes the whole drive
   unreadable. One in /a/steps makes /a's other, sound files unreadable too, and no call gets them out.
7. **A drive that's one save behind loses groups that didn't change.** Save 0, write /v/steps, and mount
   the saved 0 with 1 and 2. /a is unavailable, and `list("/")` leaves it out without saying so. Replacing
   0 gives it up, with a warning but without its name.
8. **An account can name a group that's safe.** Unplug all three, rename /a to /z elsewhere, plug in 0 and
   1, and replace 2. The account names /a as lost, so a user may restore an old copy beside /z.
9. **Two volumes with the same id and number of drives pass for each other.** Drive 0 of one went into
   the other, whose own group on drive 0 was then "not found", with no warning.
