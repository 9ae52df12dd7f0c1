# Reviews

## 2027-01-09, at 84a67fb (a second look)
**Three bugs found:** a wrong answer that needs unusual files, and two jobs that take minutes. "The four
procedures" are the ticket's: /a, /b and /c on drives 0, 1 and 2, /v on 0 and 1, and a file named steps in
each that holds "old".

### Bugs, worst first
1. **Two different copies of a group pass for the same, if the file ends in its own checksum.**
   - Input: save the images of the four procedures, and mount them twice, as A and B. In A, write to
     /v/steps "open 12" and then its CRC-32C, little-endian (hex `6f70656e20313293a2b93d`). In B, write
     "shut 47" in the same way (`73687574203437a83599ad`). Mount A's drives 0 and 2 with B's drive 1.
   - Right answer: `diverged`, which is what the same steps give without those last four bytes. NOTES.md
     says "Mounting fails if two copies of a group differ", and README.md says that `plug_in` refuses an
     image that disagrees with a present drive about a group.
   - What it did: it mounted, with nothing set aside or short, and no warning. /v/steps began "open 12".
     After drive 0 was unplugged and plugged straight back in, it began "shut 47", which breaks rule 16.
     A repair found nothing to do. A's `plug_in` took B's drive 1 too. The bytes weren't searched for:
     they're just two records of one length that each carry their checksum at the end.
2. **On a full volume, each refused write to a large group takes thousands of times as long as a write.**
   - Input: three drives of 100,000,000 bytes, and one group, /logs. For i in `0..420_000`, write 200
     bytes to `/logs/{i / 1000}/event{i}.txt`, and go on after `no_room`, as an import that lists what
     didn't fit would.
   - Right answer: the same refusals, in about a second for the whole job, since a refusal stores nothing.
   - What it did: the 385,936 writes that fitted took 0.4 s. The other 34,064 took **274 s**, or 8 ms each.
3. **Removing files, and each one's folder once it's empty, takes quadratic time.**
   - Input: three drives of 1 GiB, and the group /logs. Write "tripped" to `/logs/2026/event{i}.txt`, for
     i in `0..100_000`. Then `remove` each file, and after each call `remove("/logs/2026")` and ignore
     `not_empty`, as `rmdir -p` does. No call says more cheaply whether a folder is empty.
   - Right answer: the same result in under a second. Removing just the files takes 0.08 s.
   - What it did: it took **103 s**. With 50,000 files it took 30 s, and with 10,000 it took 0.7 s.

### What else I tried
All of it was from a separate project that added this package with `stet add`.
- 40,000 random runs of 300 steps, which began with one to seven drives of unequal sizes, most of them
  tight. They mixed every kind of change with adding, retiring, evening out, damage, replacing, plugging
  in and mounting, and used names of 127 and 128 bytes. After each step, every present drive was mounted
  alone and compared with tests/model.tests. Nothing panicked, no real image was refused or set aside, and
  no group was lost without being named or warned of.
- Times for 100,000 groups of mixed sizes on 8, 200 and 1,000 drives, with small drives added among large
  ones. Evening out and retiring took under 0.5 s, and replacing half of 1,000 drives took 7 s.

### For the owner to decide, worst first
These are besides the nine in the review below. Each starts from the four procedures, unless it says not.

1. **An account's `lost` leaves out a group that can no longer be read.** Damage /v/steps on drive 0, and
   then unplug and retire 1. The account has /b as lost and /v only as short, just as if /v had a whole
   copy left, and it omits no losses. A report does name /v as lost. But README.md's "Carrying on without
   a spare" prints only the account's `lost`, so its user is never told to restore /v.
2. **One stray image can put the good drives aside.** Save 0, add a drive, and retire 0. Mount the saved 0
   alone, and retire 1 and 2 there. Mount that image with the real 1, 2 and 3. It succeeds with only 3
   present. Drives 1 and 2 are set aside and count as retired, so no drive is missing. Reports do warn.
3. **Declaring a lost group's path hides the loss.** Unplug 0 and 2, replace 0, and mount all three.
   /a/steps is unavailable, but `declare("/a")` succeeds, so a program that declares its groups whenever it
   starts won't notice. /a/steps is then "not found", and reports serve /a. After one repair, which warns
   and names nothing, no sign is left.
4. **One full drive stops a rename.** On drives of 1,000 and 100,000 bytes, declare /n/a with two copies,
   and fill the small drive. Renaming /n to /north is refused as `no_room`.

## 2027-01-09, at cb3c2f7 (after `plug_in`)
**No bug found.** The gaps below are all named in README.md or NOTES.md, but could hurt a user.

### What I tried
- 180,000 random runs of 200 steps, in which two running volumes pass drives to each other and change,
  damage, add and give up drives. In 30,000 of them, saved old images were plugged in too. Nothing
  panicked, each volume always served what a mount of its drives would, and a drive that went straight
  back in changed no answer. In 884 runs a drive was refused, always after one had been added and one
  given up. Six more ended with two separate volumes, which my ledger couldn't follow.
- An image cut short at every length, doubled, and with each bit flipped. It was refused, or just the
  damaged group went unserved. No wrong byte was read.
- Odd names, a name of 3 MB, a path 200,000 deep, a drive's image stored on that drive, a capacity of
  2^56, a file over 4 GiB, and the ticket's 600 groups on six drives. All were right.
- Times on 100,000 groups. Plugging in took a sixth of a mount or less, on 8 or 1,000 evenly filled
  drives. It goes by the drive's share of the files, so for a drive that has them all it takes as long
  as a mount (109 ms against 114). Evening out and retiring took under 0.3 s.

### For the owner to decide, worst first
Each starts as the ticket's cases do: /a, /b and /c on drives 0, 1 and 2, /v on 0 and 1, and a file named
steps in each that holds "old".

1. **`plug_in` can take an image that lacks a write which the volume itself made.** Save all three
   images, write "new" to /a/steps, and unplug 0. Mount the saved images, write /a/note twice there, and
   plug that drive 0 in. It's accepted, /a/steps is "old", and nothing warns. Unplug it, and the real
   drive 0 is refused as `out_of_date`. If "new" was written with only drive 0 present, it's enough to
   mount the saved 0 alone and write once. README.md's "Old images" allows both. But its table of
   refusals, and NOTES.md, say that an image is refused if it lacks a change that the volume knows of.
2. **`plug_in` can forget lost groups that no repair has named.** Unplug all three, and the report names
   all four groups as lost. Mount 0 elsewhere and retire 1 and 2 there, which gives an account that names
   nothing and may omit losses. Plug that drive in. /b/steps and /c/steps are now "not found", and the
   report and a repair name no loss and give no warning. The real drive 1 is refused. Replacing 1 and 2
   ends with /b and /c forgotten too. Rule 8 allows it, since the other volume warned, but only this one
   knew the names. NOTES.md says both that such groups stay until a repair names them, and that they're
   forgotten when the warning stops.
3. **A group that was declared elsewhere can be lost with no warning.** Unplug all three, mount them
   elsewhere, and declare and write /d there. Plug in 1. /d/steps is "not found", and the report omits no
   losses. Replace 0 and 2, and the account names /a and /c and omits no losses. A mount of 1 would warn.
4. **A volume goes on serving a drive that it has been shown is old** (NOTES.md's open question). Save 0,
   write "new" to /a/steps, and mount the saved 0 with 2. Plugging in 1 is refused as `outdates_drive`,
   and /a/steps is still "old". Replace 1, and it stays "old" in a volume that no longer warns.
5. **An old image passes without the one drive that was told.** Save 1, write "new" to /b/steps, and mount
   the saved 1 with 2. Nothing is set aside, and /b/steps is "old".
6. **A little damage costs a lot.** One flipped bit in a header or a log record makes the whole drive
   unreadable. One in /a/steps makes /a's other, sound files unreadable too, and no call gets them out.
7. **A drive that's one save behind loses groups that didn't change.** Save 0, write /v/steps, and mount
   the saved 0 with 1 and 2. /a is unavailable, and `list("/")` leaves it out without saying so. Replacing
   0 gives it up, with a warning but without its name.
8. **An account can name a group that's safe.** Unplug all three, rename /a to /z elsewhere, plug in 0 and
   1, and replace 2. The account names /a as lost, so a user may restore an old copy beside /z.
9. **Two volumes with the same id and number of drives pass for each other.** Drive 0 of one went into
   the other, whose own group on drive 0 was then "not found", with no warning.
