# drives

A file system over several simulated drives, in which each surviving drive stays useful. Files live
in *groups*, which are folders that you declare. A drive holds a group whole, along with the
directories above it, so losing drives costs a few complete folders and never a piece of each.

Add the package with `stet add DIR local/drives`, where DIR is this folder.

```stet
import local/drives { Volume }

fn main() {
  var volume = Volume.format(id: 1, capacities: [1_000_000, 1_000_000, 1_000_000])
  volume.declare("/north/black-start", copies: 2)
  volume.declare("/north/switching")
  volume.write("/north/black-start/steps.txt", "Start the diesel.")
  volume.write("/north/switching/steps.txt", "Open the breaker.")
  volume.rename("/north", "/highlands")

  // What if only drive 1 were left?
  Console.print("Lost: {volume.report([1]).lost.join(", ")}")

  // A drive's image is plain bytes, and is all that's needed to mount it.
  alone = Volume.mount([volume.unplug(1)])
  Console.print(alone.read("/highlands/black-start/steps.txt").utf8_lossy())
  _ = alone.read("/highlands/switching/steps.txt") catch :unavailable {
    Console.print("Switching is unavailable.")
  }
}
```
```text
Lost: /highlands/switching
Start the diesel.
Switching is unavailable.
```

demo/main.stet goes on to lose two drives and replace them. Build and run it with
`stet build demo/main.stet -o tmp/demo && tmp/demo`.

## Calls
A path starts with a slash, and has no name that's empty, `.` or `..`. Drives are numbered from 0. A
call fails with a case of `drives.Error`, and has then changed nothing. But `mount` and `plug_in` take
the images that they're given, so keep them in a variable if you'd need them after a failure.

| Call | What it does |
|-|-|
| `Volume.format(id, capacities)` | Makes an empty volume. Give each volume its own id. |
| `declare(path, copies = 1)` | Makes a group on that many different drives. |
| `set_copies(path, copies)` | Gives a group more copies, or fewer. |
| `write(path, contents)`, `make_folder(path)` | Change every copy of a group, and make the folders on the way. |
| `read(path)`, `list(path)` | Return a whole file, without copying it, or a directory's entries. |
| `rename(from, to)` | Moves anything to a free path, on every drive that carries it. |
| `remove(path)`, `remove_tree(path)` | Remove a file, a folder or a group. The first needs it to be empty. |
| `report(survivors)` | Names the groups that those drives would serve, and those that would be lost. |
| `holders(path)`, `short_groups()` | Say which drives have a group, and which groups lack a copy. |
| `usage()` | Gives each drive's space, and the bytes spent on duplicated directories. |
| `unplug(number)`, `missing_drives()`, `present_drives()` | Simulate a failure, and say which drives are left. |
| `plug_in(image)` | Makes a missing drive present again, and returns its number. |
| `image(number)`, `unmount()` | Return the bytes of one drive, or of all that are present. |
| `Volume.mount(images)` | Mounts any of the drives. One that's unreadable or out of date is listed in `set_aside`. |
| `replace(number, capacity)`, `repair()` | Put a blank drive in a missing one's place, rebuild damaged groups, and restore the copies. |
| `add_drive(capacity)` | Adds a blank drive, and returns its number, which no drive has had before. |
| `retire(number)` | Takes a drive out for good, whether it's present or missing. |
| `even_out()` | Moves copies to the drives with fewer groups, and names the groups that moved. |
| `drive_count()` | Counts the drives in service. Their numbers have a gap for each that was retired. |

While a drive is missing, you can change only the inside of groups whose copies are all present.

A repair's account names the groups that are `lost`, those that are `short` of whole copies, and those
of the short ones that are `unreadable`, since all their copies are damaged.

Replacing or retiring the last missing drive repairs the volume, and gives that account. If you give up
a missing drive and then mount before any repair, the volume can't name what that drive had, even with
every drive present. Until you call `repair`, its reports say `may_omit_losses`, and a path outside its
groups is unavailable. That repair says `may_omit_losses` too, so check the groups against a backup.

**`list` may be incomplete, and doesn't say so.** Above the groups, a volume that was mounted without
some drive, or while such a repair was owed, lists only what its drives have. A report's
`may_omit_losses` tells you whether there may be more.

## Plugging a drive back in
A drive that dropped out needs no new mount. Only its own groups are checked, and the volume still
remembers the groups of any drive that's still out.

```stet
loose = volume.unplug(0)
volume.unplug(2)
number = volume.plug_in(loose)
lost = volume.report(volume.present_drives()).lost
Console.print("Drive {number} is back. Still without: {lost.join(", ")}")
```

The drive's groups are served with whatever was written to them while it was mounted elsewhere. It
works too on a volume that was mounted without the drive, which stops warning once the last one is back.

Nothing is moved or repaired. So call `repair`, once no drive is missing, if the drive has a damaged
file, or if another was replaced or retired while it was out.

| It's refused as | If the image |
|-|-|
| `unreadable` | isn't a drive's, or has a damaged header or log |
| `mixed_volumes` | is another volume's |
| `drive_present` | is of a drive that's present |
| `out_of_date` | is behind what the volume knows of its drive, or that drive was replaced or retired. One that lacks a change but has since caught up gets in, as "Old images" says |
| `outdates_drive` | shows that a present drive is out of date. Unplug that one first, or mount them all to see which is set aside |
| `diverged` | disagrees with a present drive about a group, even in one byte of a file that's undamaged on both |

If you've declared or renamed groups in a second volume, plug all of its drives in before you give any
up. The first volume hears of those changes only from the images, and some images don't show them. From
the first that does, it warns as if it had been mounted without the drives that are still out.

When that warning stops, and every drive has itself come back, the first volume forgets the groups that
none has. But if a missing drive was replaced or retired instead, in either volume, and the first has
given no account since, it keeps them all. They're unavailable, reports name them as lost, and they keep
their paths, until you remove them, a plugged-in group takes their place, or a `repair` in that volume
names them. That has two limits:
- **A group that was only renamed or removed elsewhere may then be named as lost.** Look for it under
  another name before you restore it.
- **The names are only in memory, so a new mount can't name any of them.** It doesn't warn either, if a
  repair elsewhere has settled the drives. So call `repair` before you unmount.

## Swapping a healthy drive
Add the new drive first, and then retire the old one while it's still plugged in. Don't `unplug` and
`replace` it, which gives up the groups that have no other copy.

```stet
new_drive = volume.add_drive(4_000_000)
_ = volume.retire(0)  // Its copies move to the other drives.
moved = volume.even_out()
Console.print("Drive {new_drive} is in service, and {moved.size} more groups moved.")
```

All three calls need every drive. If `retire` fails with `no_room`, add another drive or free some
room, and if it fails with `needs_repair`, call `repair`. A group that's damaged beyond repair has to be
removed. Evening out goes by the number of groups, so a larger drive gets no more than the others.

A full drive doesn't stop an addition. Its `room` in `usage()` then goes below zero, by up to 16 bytes
for each added drive, and it still takes the changes that need no more room.

## Carrying on without a spare
Retire the drive that failed. The others are then a whole volume, in which anything can be changed.

```stet
for number in volume.missing_drives() {
  repair = volume.retire(number) else continue  // The account comes with the last of them.
  Console.print("Restore from a backup: {repair.lost.join(", ")}")
  Console.print("Remove, and then restore from a backup: {repair.unreadable.join(", ")}")
  if repair.may_omit_losses { Console.print("Check the backup for other groups too.") }
}
```

A lost group is gone, so declare it again and write its files. An unreadable one still has its path, but
only damaged copies, and every account names it until it's removed. So remove it first:

```stet
volume.remove_tree("/north/black-start")
volume.declare("/north/black-start", copies: min(2, volume.drive_count()))
volume.write("/north/black-start/steps.txt", "Start the diesel.")  // And each other file.
```

A group that should have more copies than there are drives stays short, and can still be changed. When
a spare arrives, call `add_drive`, then `repair` to restore the copies, and then `even_out`.

## Saving the images
The drives are bytes in memory, so a drive fails between two calls and never during one. Saving the
images is up to you. Never save them over the last ones: after a crash between two saves, a drive that's
left a change behind is set aside, with all of its groups. Save them as a set:

1. With no change in between, write the image of every present drive to a new folder. That includes
   those that you didn't change, since their headers record the others' changes. Copy in the last
   image of any missing drive that you mean to mount again.
2. Sync those files and the folder.
3. Switch to the new set in one atomic step, such as renaming a file that names the folder over the
   one that named the last, and sync that too. Only then delete the earlier set.

After a crash, mount just the set that's named. You lose the changes since it was saved, and no drive.

## Old images
An image that lacks a change to its drive is set aside as out of date when it's mounted with all the
other drives that were present at that change, as they now are. It stays so, however often it's then
changed as the only drive present, while another is missing. Adding or retiring a drive changes every
one that's present, and beside any of them the retired drive is out of date too.

`plug_in` refuses such an image too, and any that's still behind the one that the volume unplugged.

An old image can still go unnoticed. It then serves its old files with no warning, and may say that
newer groups are "not found". That can happen if:
- **It's mounted without a drive that saw the change.** As few as one other drive is told, so that may
  be the one that's missing, has been replaced or retired, or has itself been put back to an earlier
  image.
- **No other drive was present** for any change that it lacks.
- **It has since been changed beside another drive,** as in a second volume made of saved images, or by
  a `replace`. Enough of those changes catch up, and can then set the real drive aside. But those made
  while a drive is missing never make up for one that was made with every drive.
- **It has since retired every other drive.** It's then a whole volume, and its changes catch up too.
- **An earlier version of this package made the changes,** either those that it lacks or its own. That
  told no other drive, and counted changes made alone with the others made while a drive was missing.

## How it works
- **A drive** is a header and a checksummed log of changes to its own tree (src/format.stet). The
  log is rewritten when it fills, or is about half waste.
- **A group goes where its path is cheapest,** among the drives that hold at most a quarter more
  groups than the emptiest. A copy of a directory costs 6 bytes and its name. A group that outgrows a
  drive moves, whole, to another.
- **Nothing is shared between drives.** Mounting rebuilds the index of groups in memory. Each header
  says how far every drive had got, and a change to just one drive is noted in one other's header too,
  which shows up an old image. Changes made with every drive, with some and with only one are counted
  separately, and rank in that order. A header also says which drives were added or retired, and whether
  a repair is still owed.
- **A repair** rebuilds each group that has no whole copy, if each of its files is whole in some copy.
  It then gives groups their second copies before any gets a third, and so on, as far as there's room.
- **Retiring a present drive** plans a place for each of its copies, largest first, before it moves any.
  **Evening out** has the fullest drive give its smallest group to the emptiest, again and again.

bench/main.stet puts a million files of 200 bytes in 100,000 groups on 8 drives. On the machine where
this was written, a write took about 0.9 µs, a read 0.5 µs in order or 1.4 µs at random, renaming a
tenth of the volume 0.6 µs, and a mount about a second. Duplicated directories took 66 KB of 287 MB.
A header lists every drive, so on 1,000 drives a write took about 3.3 µs. Adding a drive
rewrites every log, and took about 0.4 s. Evening out took 0.2 s, and retiring a drive 0.1 s. Plugging a
drive back in took about an eighth of the time of a mount. It reads each of the drive's files, and one
present copy of each to compare it with.

Refusing a write or a new folder for lack of room, or refusing to remove what isn't empty, takes about as
long as a small write, however much the group or the folder holds.

## What's proved, and what's tested
The rules are numbered as in NOTES.md.

**Proved,** for calls that return or fail without a panic:
- **A call that fails has changed nothing** (rule 6), on any drive or in memory. That covers every
  public method of a mounted volume.
- **A volume never counts one drive for two copies of a group** (rule 2), whole or damaged. For a new
  copy it picks only a present drive that, by the volume's records, has none. For a copy that `retire` or
  `even_out` moves, that's instead checked on every call. That those records match the drives is only
  tested.
- **A volume that may omit losses keeps saying so** (part of rules 8 and 9). It warns from the mount
  if a drive is missing, or is marked as owing a repair. Every report then warns, until a repair has
  given the warning or `plug_in` leaves no drive missing or marked. Meanwhile `read` says "not found"
  only inside a group that it has a whole copy of. That drives get that mark and keep it, that `plug_in`
  starts and ends the warning when it should, and what other calls say of an unknown path are only
  tested.
- **Plugging a drive in changes no byte of it, or of any other drive** (part of rule 14), and never takes a
  present drive's place. Which images are accepted, and that all is as before when a drive goes straight
  back in, are only tested.
- **Adding a drive, evening out and retiring a present drive are refused while a drive is missing.**
- **The version numbers that show up an old image rank as they should** (part of rule 10):
  - Counting a change raises a drive's version, except after some 16 million in a row made as the only
    drive present.
  - Changes made as the only drive present never catch up with one made beside another drive.
  - Changes made while a drive is missing never catch up with one made with every drive, short of some
    four billion in a row.
  - No image of a drive catches up with its retirement.

  That's just the arithmetic. That each change is counted as the right kind, saved and told to another
  drive, and that `mount` and `plug_in` then turn an old image away, is only tested. **An old image can
  still get in,** by either call, in the cases under "Old images".
- **Choosing drives for a group** finds as many as were asked for, each with room for the group and its
  path, unless too few have room. Of the drives that could take a copy, the one that's picked has at most
  a quarter more groups than the emptiest, and none with as few groups would store the path for less.
  That new copies are placed this way, from the right sizes and counts, is only tested.

**Proved not to panic:** reading an image's header and replaying its log, whatever its bytes, even if
they're forged with the right checksums. That assumes enough memory. A drive's totals can't overflow
only because they're checked at each record. That the replay ends and builds the right tree is only
tested, and so is the rest of `mount` and `plug_in`, which check the files and compare the drives.

**Only tested:** all the rest. That includes that a read finds the right group and returns the file as
it was last written, that reports and repairs name the right groups, that rebuilding or moving a copy
loses nothing, and that a change isn't refused without need. All fifteen rules have tests, but those
leave out the old images and the changes made elsewhere that a volume can't notice.
- Random changes, failures, returns, damaged files, partial mounts and replacements run beside a plain
  model, on roomy drives and on tight ones. The model counts bytes, and says whether each change has to
  be made or refused, and whether a repair left a group short that it had room for. After each step
  every drive is mounted alone and compared with the model, and so are the report and the files of a
  random set of survivors.
- Other random runs lose, damage, fill, replace and mount drives beside a ledger of the groups that
  no repair has accounted for. Some add and retire drives too.
- Crowded and damaged drives are added to, retired and evened out at random. A model says where each of
  a retired drive's copies has to go, that no copy is left that could move, and how few moves would do.
- Drives are unplugged, damaged, changed in a second volume and plugged back in, at random. Each return
  is compared with a mount of the same images, and with a ledger of the groups that the volume has to
  remember. After each step, one goes out and straight back in.
- Old images are changed apart from the other drives, at random, and then mounted with them.
- Images are saved at random moments on two to five drives, changed alone, and put back beside the
  drives that saw what they missed. One that missed nothing has to mount.
- Random files are damaged on crowded drives, and some drives replaced with smaller ones. The repair
  has to save each group whose files are all whole somewhere, and give room to those that need it most.
  It has to name each of the others as lost or unreadable.
- Each copy of a group is written separately, with files that only their bytes tell apart, and damaged
  at random. They have to mount, or plug in, just if their undamaged files are alike.
- Randomly forged logs are mounted, and those that are accepted are read, repaired and emptied.
- The size that's kept for each group is compared with the drives after random changes. The scripts in
  test/ time refusals on large groups.
- Damaged, old and foreign images have tests of their own, as do images in the earlier formats.

**Checked at run time:** every checksum of an image that's mounted or plugged in, and that each record
keeps a drive's tree sound and its totals in range. An image that fails is set aside or refused, or for
a file's checksum, that copy is damaged. The copies of each group are compared byte for byte (rule 15).
A mount also checks that it doesn't count a drive twice for one group, and panics if so, as do `plug_in`,
`retire` and `even_out`.
