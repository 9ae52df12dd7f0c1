// Finds out what a drive has by mounting it alone, and holds that against the models.
import drives { Volume }
import ../models/bytes { Drive }
import ../models/files { Model }
import ./helpers { named_groups, view_of }

// Returns what a drive's image has, once it's seen to show whole and current groups, their paths,
// and nothing else. `drive_count` includes the drives that were retired.
pub fn seen_alone(
  number: Int,
  image: [u8],
  model: Model,
  capacity: Size,
  drive_count: Size,
) -> Drive {
  alone = Volume.mount([copy image])
  groups = named_groups(alone).sorted()
  damaged = alone.report([number]).lost

  // A damaged copy keeps its path, and shows nothing inside.
  shown = model.view(groups).filter((path, _) => not damaged.has(model.group_above(path) else ""))
  expect view_of(alone) == shown

  // No byte is spent on anything else.
  drive = Drive { is_present: true, capacity, header_size: 48 + 16 * drive_count, groups, damaged }
  expect image.size <= capacity and alone.usage().drives[0].room == drive.room(model)
  drive
}
