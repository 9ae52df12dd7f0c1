# drives

This package is a file system over several simulated drives, in which each surviving drive stays useful.
It's for those who would rather lose a few complete folders than a piece of every document.

You keep related files in a *group*, which is a folder that you declare. A drive holds a group whole,
along with the directories above it, so any one drive can be mounted alone and opens its groups by their
full paths. An important group can have copies on several drives. A file on a missing drive is reported
as unavailable, and is never returned in part.

Read [Limits](#limits) before you trust it with your only copy of anything.

## An example
Add the package with `stet add DIR local/drives`, where DIR is this folder. This program files two
procedures on three drives, and then loses two of the drives and replaces them.

```stet
import local/drives { Volume }

fn main() {
  var volume = Volume.format(id: 1, capacities: [1_000_000, 1_000_000, 1_000_000])
  volume.declare("/north/black-start", copies: 2)
  volume.declare("/north/switching")
  volume.write("/north/black-start/steps.txt", "Start the diesel.")
  volume.write("/north/switching/steps.txt", "Open the breaker.")
  volume.rename("/north", "/highlands")

  // What if only drive 1 were left?
  Console.print("At risk: {volume.report([1]).lost.join(", ")}")

  // A drive's image is plain bytes, and is all that's needed to mount it.
  alone = Volume.mount([copy volume.image(1)])
  Console.print(alone.read("/highlands/black-start/steps.txt").utf8_lossy())
  _ = alone.read("/highlands/switching/steps.txt") catch :unavailable {
    Console.print("Switching is unavailable.")
  }

  // The other two do fail. Replacing the last of them repairs the volume.
  volume.unplug(0)
  volume.unplug(2)
  for number in volume.missing_drives() {
    repair = volume.replace(number, 1_000_000) else continue
    Console.print("Restore from a backup: {(repair.lost + repair.unreadable).join(", ")}")
  }

  Console.print("Black start has {volume.holders("/highlands/black-start").size} copies again.")
}
```
```text
At risk: /highlands/switching
Start the diesel.
Switching is unavailable.
Restore from a backup: /highlands/switching
Black start has 2 copies again.
```

There's a longer one in demo/main.stet. Run it with `stet build demo/main.stet -o tmp/demo && tmp/demo`.

## Calls
A path starts with a slash, and has no name that's empty, `.` or `..`. Drives are numbered from 0. A
call fails with a case of `drives.Error`, and has then changed nothing. But `mount` and `plug_in` take
the images that they're given, so keep them in a variable if you'd need them after a failure.

| Call | What it does |
|-|-|
| `Volume.format(id, capacities)` | Makes an empty volume. Give each volume its own id. |
| `declare(path, copies = 1)` | Makes a group on that many different drives. |
| `set_copies(path, copies)` | Gives a group more copies, or fewer. |
| `write(path, contents)`, `make_folder(path)` | Change every copy of a group, and make the folders on the way. |
| `read(path)`, `list(path)` | Return a whole file, without copying it, or a directory's entries. |
| `rename(from, to)` | Moves anything to a free path, on every drive that carries it. |
| `remove(path)`, `remove_tree(path)` | Remove a file, a folder or a group. The first needs it to be empty. |
| `report(survivors)` | Names the groups that those drives would serve, and those that would be lost. |
| `holders(path)`, `short_groups()` | Say which drives have a group, and which groups lack a copy. |
| `usage()` | Gives each drive's space, and the bytes spent on duplicated directories. |
| `unplug(number)`, `missing_drives()`, `present_drives()` | Simulate a failure, and say which drives are left. |
| `plug_in(image)` | Makes a missing drive present again, and returns its number. |
| `image(number)`, `unmount()` | Return the bytes of one drive, or of all that are present. |
| `Volume.mount(images)` | Mounts any of the drives. One that's unreadable or out of date is listed in `set_aside`. |
| `replace(number, capacity)`, `repair()` | Put a blank drive in a missing one's place, rebuild damaged groups, and restore the copies. |
| `add_drive(capacity)` | Adds a blank drive, and returns its number, which no drive has had before. |
| `retire(number)` | Takes a drive out for good, whether it's present or missing. |
| `even_out()` | Moves copies to the drives with fewer groups, and names the groups that moved. |
| `drive_count()` | Counts the drives in service. Their numbers have a gap for each that was retired. |

## Looking after the drives
### When a drive fails
The volume carries on, and serves every group that still has a whole copy. You can change the inside of
a group whose copies are all present. Any other change has to wait until no drive is missing, so plug the
drive back in, replace it, or retire it and carry on without a spare.

To replace or retire a missing drive is to *give it up*. Giving up the last missing drive repairs the
volume, and so does calling `repair`. A repair restores the copies as far as there's room, and returns an
*account* that says what's left for you to do:

| Field | What it means |
|-|-|
| `lost` | These groups had no copy left, and are now "not found". Declare them again and write their files. |
| `short` | These groups have fewer whole copies than you asked for. |
| `unreadable` | These short groups have only damaged copies. Every account names them until you remove them. |
| `may_omit_losses` | Other groups may be lost that the volume can't name, so check them all against a backup. |

An unreadable group still has its path, so remove it before you restore it:

```stet
volume.remove_tree("/north/black-start")
volume.declare("/north/black-start", copies: min(2, volume.drive_count()))
volume.write("/north/black-start/steps.txt", "Start the diesel.")  // And each other file.
```

### Saving the images
The drives are bytes in memory, so saving them is up to you. Never save images over the last ones, since
a crash partway could leave one drive a change behind, and a mount would set it aside with all of its
groups. Save them as a set:

1. With no change in between, write the image of every present drive to a new folder. That includes
   those that you didn't change, since their headers record the others' changes. Copy in the last
   image of any missing drive that you mean to mount again.
2. Sync those files and the folder.
3. Switch to the new set in one atomic step, such as renaming a file that names the folder over the
   one that named the last, and sync that too. Only then delete the earlier set.

After a crash, mount just the set that's named. You lose the changes since it was saved, and no drive.

### Plugging a drive back in
A drive that dropped out needs no new mount, and nor does one that the volume was mounted without. Its
groups are checked, and then served with whatever was written to them while it was mounted elsewhere.
The volume still remembers the groups of any drive that's still out.

```stet
loose = volume.unplug(0)
volume.unplug(2)
number = volume.plug_in(loose)
lost = volume.report(volume.present_drives()).lost
Console.print("Drive {number} is back. Still without: {lost.join(", ")}")
```

Nothing is moved or repaired. So call `repair`, once no drive is missing, if the drive has a damaged
file, or if another was given up while it was out.

| It's refused as | If the image |
|-|-|
| `unreadable` | isn't a drive's, or has a damaged header or log |
| `mixed_volumes` | is another volume's |
| `drive_present` | is of a drive that's present |
| `out_of_date` | is behind what the volume knows of its drive, or that drive was replaced or retired. One that lacks a change but has since caught up gets in, as [Old images](#old-images) says |
| `outdates_drive` | shows that a present drive is out of date. Unplug that one first, or mount them all to see which is set aside |
| `diverged` | disagrees with a present drive about a group, even in one byte of a file that's undamaged on both |

### Swapping a healthy drive
Add the new drive first, and then retire the old one while it's still plugged in. Don't `unplug` and
`replace` it, which gives up the groups that have no other copy.

```stet
new_drive = volume.add_drive(4_000_000)
_ = volume.retire(0)  // Its copies move to the other drives.
moved = volume.even_out()
Console.print("Drive {new_drive} is in service, and {moved.size} more groups moved.")
```

All three calls need every drive. If `retire` fails with `no_room`, add another drive or free some
room. If it fails with `needs_repair`, call `repair`, and remove any group that's still unreadable.

### Carrying on without a spare
Retire the drive that failed. The others are then a whole volume, in which anything can be changed.

```stet
for number in volume.missing_drives() {
  repair = volume.retire(number) else continue  // The account comes with the last of them.
  Console.print("Restore from a backup: {repair.lost.join(", ")}")
  Console.print("Remove, and then restore from a backup: {repair.unreadable.join(", ")}")
  if repair.may_omit_losses { Console.print("Check the backup for other groups too.") }
}
```

A group that should have more copies than there are drives stays short, and can still be changed. When
a spare arrives, call `add_drive`, then `repair` to restore the copies, and then `even_out`.

## Limits
### Damage and room
- **The drives are simulated,** so one fails between two calls and never during one.
- **One damaged file makes that copy of its group serve nothing.** If another copy is whole, it's read
  instead, and the group can't be changed until you call `repair`. If none is, the group is unavailable,
  and a repair can rebuild it only if each of its files is whole in some copy.
- **Any damage to a drive's header or to its log's records makes the whole drive count as missing.**
- **An eighth of each drive is kept for its log,** and can't be filled. Only the header may grow into it,
  by 16 bytes for each added drive. A full drive's `room` in `usage()` then goes below zero, and it takes
  just the changes that need no more room.
- **Drives are balanced by their number of groups,** so a larger drive gets no more than the others.

### Losses that a volume can't name
- **Only a running volume remembers what a missing drive had.** One that's mounted without some drive
  can't name that drive's groups. Its reports say `may_omit_losses`, and any path outside its groups is
  unavailable, until the drives are all plugged back in or it's repaired.
- **So call `repair` before you unmount, if you've given up a drive and had no account yet.** Otherwise
  the next mount warns in the same way, even with every drive, until a repair that warns too.
- **`list` may be incomplete, and doesn't say so.** Above the groups, it shows only those that the volume
  knows of. A report's `may_omit_losses` tells you whether there may be more.

### Drives that were changed in a second volume
- **The first volume hears of those changes only from the images, and some images don't show them.** So
  if you've declared or renamed groups in the second, plug all of its drives in before you give any up.
  Otherwise a group can be lost with no warning.
- **A group that was only renamed or removed there may be named as lost,** if a drive was also replaced
  or retired in either volume. Look for it under another name before you restore it.
- **A repair in the second volume doesn't know the names that the first remembers.** Once it has settled
  the drives, a new mount neither names those losses nor warns. So call `repair` in the first volume too,
  before you unmount it.

### Old images
An image that lacks a change to its drive is set aside as out of date when it's mounted with all the
other drives that were present at that change, as they now are. It stays so, however often it's then
changed as the only drive present, while another is missing. Adding or retiring a drive changes every
one that's present, and beside any of them the retired drive is out of date too. `plug_in` refuses such
an image as well, and any that's still behind the one that the volume unplugged.

**An old image can still get in unnoticed, by either call.** It then serves its old files with no
warning, and may say that newer groups are "not found". That can happen if:
- **It's mounted without a drive that saw the change.** As few as one other drive is told, so that may
  be the one that's missing, has been replaced or retired, or has itself been put back to an earlier
  image.
- **No other drive was present** for any change that it lacks.
- **It has since been changed beside another drive,** as in a second volume made of saved images, or by
  a `replace`. Enough of those changes catch up, and can then set the real drive aside. But those made
  while a drive is missing never make up for one that was made with every drive.
- **It has since retired every other drive.** It's then a whole volume, and its changes catch up too.
- **An earlier version of this package made the changes,** either those that it lacks or its own. That
  told no other drive, and counted changes made alone with the others made while a drive was missing.

## How it works
- **A drive** is a header and a checksummed log of changes to its own tree (src/format.stet). The
  log is rewritten when it fills, or is about half waste.
- **A group goes where its path is cheapest,** among the drives that hold at most a quarter more
  groups than the emptiest (src/placement.stet). A copy of a directory costs 6 bytes and its name. A group
  that outgrows a drive moves, whole, to another.
- **Nothing is shared between drives.** A mount rebuilds the index of groups in memory
  (volume/indexing.stet), and compares each group's copies as it goes (volume/admitting.stet).
- **Each header says how far every drive had got,** which shows up an old image. Changes made with every
  drive, with some and with only one are counted separately, and rank in that order. A header also says
  which drives were added or retired, and whether a repair is still owed (volume/losses.stet).

NOTES.md has the exact rules, and each file in volume/ begins by saying what it's for. The tests are in
tests/, by subject. Those in tests/random/ run beside the plain models in tests/models/, and share the
scaffolding in tests/support/.

### Speed
bench/main.stet puts a million files of 200 bytes in 100,000 groups on 8 drives, where duplicated
directories take 66 KB of 287 MB. These were its times on the machine where it was written:

| Job | About how long it took |
|-|-|
| Writing a file | 0.9 µs, or 3.3 µs on 1,000 drives, since a header lists them all |
| Reading a file | 0.5 µs in order, or 1.4 µs at random |
| Renaming a tenth of the volume | 0.6 µs |
| Mounting | 1 s |
| Plugging a drive in | An eighth of a mount. It reads the drive's files, and one present copy of each |
| Adding a drive | 0.4 s, since it rewrites every log |
| Evening out | 0.2 s |
| Retiring a drive | 0.1 s |

Refusing a write or a new folder for lack of room, or refusing to remove what isn't empty, takes about as
long as a small write, however much the group or the folder holds.

## What's proved, and what's tested
The rules are numbered as in NOTES.md.

### Proved
These hold for every call that returns or fails without a panic.
- **A call that fails has changed nothing** (rule 6), on any drive or in memory. That covers every
  public method of a mounted volume.
- **A volume never counts one drive for two copies of a group** (rule 2), whole or damaged. For a new
  copy it picks only a present drive that, by the volume's records, has none. For a copy that's mounted,
  plugged in, or moved by `retire` or `even_out`, that's instead checked on every call. That those records
  match the drives is only tested.
- **A volume that may omit losses keeps saying so** (part of rules 8 and 9). It warns from the mount
  if a drive is missing, or is marked as owing a repair. Every report then warns, until a repair has
  given the warning or `plug_in` leaves no drive missing or marked. Meanwhile `read` says "not found"
  only inside a group that it has a whole copy of. That drives get that mark and keep it, that `plug_in`
  starts and ends the warning when it should, and what other calls say of an unknown path are only
  tested.
- **Plugging a drive in changes no byte of it, or of any other drive** (part of rule 14), and never takes
  a present drive's place. Which images are accepted, and that all is as before when a drive goes straight
  back in, are only tested.
- **Adding a drive, evening out and retiring a present drive are refused while a drive is missing.**
- **The version numbers that show up an old image rank as they should** (part of rule 10):
  - Counting a change raises a drive's version, except after some 16 million in a row made as the only
    drive present.
  - Changes made as the only drive present never catch up with one made beside another drive.
  - Changes made while a drive is missing never catch up with one made with every drive, short of some
    four billion in a row.
  - No image of a drive catches up with its retirement.

  That's just the arithmetic. That each change is counted as the right kind, saved and told to another
  drive, and that `mount` and `plug_in` then turn an old image away, is only tested. **An old image can
  still get in,** by either call, in the cases under [Old images](#old-images).
- **Choosing drives for a group** finds as many as were asked for, each with room for the group and its
  path, unless too few have room. Of the drives that could take a copy, the one that's picked has at most
  a quarter more groups than the emptiest, and none with as few groups would store the path for less.
  That new copies are placed this way, from the right sizes and counts, is only tested.
- **Reading an image's header and replaying its log can't panic,** given enough memory, even if its bytes
  are forged with the right checksums. A drive's totals can't overflow only because they're checked at
  each record. That the replay ends and builds the right tree is only tested, and so is the rest of
  `mount` and `plug_in`.

### Checked at run time
`mount` and `plug_in` test every checksum of an image, and that each record keeps the drive's tree sound
and its totals in range. An image that fails is set aside or refused, or for a file's checksum, that copy
counts as damaged. They also compare the copies of each group byte for byte (rule 15).

### Only tested
Everything else is only tested. That includes that a read finds the right group and returns the file as
it was last written, that reports and repairs name the right groups, that rebuilding or moving a copy
loses nothing, and that a change isn't refused without need. All fifteen rules have tests, but those
leave out the old images and the changes made elsewhere that a volume can't notice.

Each file in tests/random/ draws its own steps:

| File | What it does, and what it checks |
|-|-|
| rules.tests | It makes changes amid failures, damage and partial mounts. A model that counts bytes says which have to be refused, what each drive shows alone, and what any survivors serve. |
| accounts.tests, retirements.tests | They lose, replace, retire and mount drives. No group may vanish until a repair has accounted for it. |
| repairs.tests | It damages crowded drives. A repair has to save each group that it can, name the others, and give room to those that need it most. |
| reshaping.tests | It adds, retires and evens out drives. A model says where each copy has to go, and how few moves would do. |
| second_volume.tests | It changes drives elsewhere and plugs them back in. The volume has to serve what a new mount would, and remember its losses. |
| out_of_date.tests | It saves images, changes them apart and puts them back. One that missed a change has to be set aside beside the drives that saw it, and one that missed nothing has to mount. |
| divergence.tests | It writes each copy of a group separately. They have to mount, or plug in, just if their undamaged files are alike. |
| forgeries.tests | It forges logs. Those that are accepted have to be read, repaired and emptied. |

drives.tests compares the size that's kept for each group with the drives. tests/earlier_formats.tests
mounts images that earlier versions saved, and the scripts in test/ time refusals on large groups.
