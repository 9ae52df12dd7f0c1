# drives

A file system over several simulated drives, in which each surviving drive stays useful. Files live
in *groups*, which are folders that you declare. A drive holds a group whole, along with the
directories above it, so losing drives costs a few complete folders and never a piece of each.

Add the package with `stet add DIR local/drives`, where DIR is this folder.

```stet
import local/drives { Volume }

fn main() {
  var volume = Volume.format(id: 1, capacities: [1_000_000, 1_000_000, 1_000_000])
  volume.declare("/north/black-start", copies: 2)
  volume.declare("/north/switching")
  volume.write("/north/black-start/steps.txt", "Start the diesel.")
  volume.write("/north/switching/steps.txt", "Open the breaker.")
  volume.rename("/north", "/highlands")

  // What if only drive 1 were left?
  Console.print("Lost: {volume.report([1]).lost.join(", ")}")

  // A drive's image is plain bytes, and is all that's needed to mount it.
  alone = Volume.mount([volume.unplug(1)])
  Console.print(alone.read("/highlands/black-start/steps.txt").utf8_lossy())
  _ = alone.read("/highlands/switching/steps.txt") catch :unavailable {
    Console.print("Switching is unavailable.")
  }
}
```
```text
Lost: /highlands/switching
Start the diesel.
Switching is unavailable.
```

demo/main.stet goes on to lose two drives and replace them. Build and run it with
`stet build demo/main.stet -o tmp/demo && tmp/demo`.

## Calls
A path starts with a slash, and has no name that's empty, `.` or `..`. Drives are numbered from 0. A
call fails with a case of `drives.Error`, and has then changed nothing. But `mount` takes the images
that it's given, so keep them in a variable if you'd need them after it fails.

| Call | What it does |
|-|-|
| `Volume.format(id, capacities)` | Makes an empty volume. Give each volume its own id. |
| `declare(path, copies = 1)` | Makes a group on that many different drives. |
| `set_copies(path, copies)` | Gives a group more copies, or fewer. |
| `write(path, contents)`, `make_folder(path)` | Change every copy of a group, and make the folders on the way. |
| `read(path)`, `list(path)` | Return a whole file, without copying it, or a directory's entries. |
| `rename(from, to)` | Moves anything to a free path, on every drive that carries it. |
| `remove(path)`, `remove_tree(path)` | Remove a file, a folder or a group. The first needs it to be empty. |
| `report(survivors)` | Names the groups that those drives would serve, and those that would be lost. |
| `holders(path)`, `short_groups()` | Say which drives have a group, and which groups lack a copy. |
| `usage()` | Gives each drive's space, and the bytes spent on duplicated directories. |
| `unplug(number)`, `missing_drives()`, `present_drives()` | Simulate a failure, and say which drives are left. |
| `image(number)`, `unmount()` | Return the bytes of one drive, or of all that are present. |
| `Volume.mount(images)` | Mounts any of the drives. One that's unreadable or out of date is listed in `set_aside`. |
| `replace(number, capacity)`, `repair()` | Put a blank drive in a missing one's place, and restore the copies. |

While a drive is missing, you can change only the inside of groups whose copies are all present.

Replacing the last missing drive repairs the volume, and says what was lost. If you replace one and
then mount before any repair, the volume can't name what that drive had, even with every drive
present. Until you call `repair`, its reports say `may_omit_losses`, and a path outside its groups is
unavailable. That repair says `may_omit_losses` too, so check the groups against a backup.

## How it works
- **A drive** is a header and a checksummed log of changes to its own tree (src/format.stet). The
  log is rewritten when it fills, or is about half waste.
- **A group goes where its path is cheapest,** among the drives that hold at most a quarter more
  groups than the emptiest. A copy of a directory costs 6 bytes and its name. A group that outgrows a
  drive moves, whole, to another.
- **Nothing is shared between drives.** Mounting rebuilds the index of groups in memory. Each header
  says how far every drive had got, so a drive that has changed since shows up an old image. Changes
  made while a drive is missing are counted separately, and don't make up for one that was made with
  every drive. A replacement's header also says whether it still awaits a repair.

The drives are bytes in memory, so a drive fails between two calls and never during one. Saving the
images is up to you. Save them all together, since one that's left a change behind may be set aside,
with all of its groups. An old image isn't always noticed, and NOTES.md says when.

bench/main.stet puts a million files of 200 bytes in 100,000 groups on 8 drives. On the machine where
this was written, a write took about 0.8 µs, a read 0.4 µs in order or 1.3 µs at random, renaming a
tenth of the volume 0.6 µs, and a mount under a second. Duplicated directories took 66 KB of 287 MB.

## What's proved, and what's tested
The rules are numbered as in NOTES.md.

**Proved,** for calls that return or fail without a panic:
- **A call that fails has changed nothing** (rule 6), on any drive or in memory. That covers every
  public method of a mounted volume, including one that's added later.
- **A volume never counts one drive for two copies of a group** (rule 2), whole or damaged. The
  drives that it picks for new copies are all different, all present, and not among those that it
  has down as having one. That its list matches what's really on the drives is only tested.
- **A volume that may omit losses keeps saying so** (part of rules 8 and 9). A mount starts it
  warning if a drive is missing or is marked unsettled. Every report then warns until a repair has,
  and `read` says "not found" only within a group that the volume has a whole copy of. That the mark
  is set and saved, which group a path is in, that a report or a repair names the right groups, and
  what the other calls say of an unknown path are only tested.
- **A change always moves a drive's version forward.** One made while a drive is missing never catches
  up with a change made with every drive, short of some four billion of them in a row. That the volume
  tells the two kinds apart, saves its versions and sets old images aside is only tested.
- The function that chooses drives returns as many as were asked for, each one offered to it with
  room for the group and its path. It refuses only when too few are. The sizes that the volume gives
  it are only tested.
- Its step that picks one drive never takes one with over a quarter more groups than another that has
  room, or one where the path costs more than on a drive that has room and is no busier.

**Proved not to panic:** reading an image's header and replaying its log, whatever its bytes, even if
they're forged with the right checksums. That assumes enough memory. A drive's totals can't overflow
only because they're checked at each record. That the replay ends and builds the right tree is only
tested, and so is the rest of a mount, which checks the files and compares the drives.

**Tested:** all nine rules, apart from the cases in NOTES.md's open questions, and that a change isn't
refused without need.
- Random changes, failures, damaged files, partial mounts and replacements run beside a plain model,
  on roomy drives and on tight ones. The model counts bytes, and says whether each change has to be
  made or refused, and whether a repair left a group short that it had room for. After each step
  every drive is mounted alone and compared with the model, and so are the report and the files of a
  random set of survivors.
- Other random runs lose, damage, fill, replace and mount drives beside a ledger of the groups that
  no repair has accounted for.
- Old images are changed apart from the other drives, at random, and then mounted with them.
- Randomly forged logs are mounted, and those that are accepted are read, repaired and emptied.
- Damaged, old and foreign images have tests of their own, as do images in the earlier format.

**Checked at run time:** every checksum at each mount, and that each record keeps a drive's tree sound
and its totals in range. An image that fails is set aside, or for a file's checksum, that copy is
damaged. A mount also checks that it doesn't count a drive twice for one group, and panics if so.
