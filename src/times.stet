// Clamps the times of files and folders to the release's source epoch.
import file_details
import io
import system { FileTime }
import unix { Metadata }

// Seconds since 1970.
pub type Epoch = Int where it >= 0, "can't be negative"

// The disk kept a later time than it was given, as FAT does for any before 1980.
pub data TooEarly {}

TooEarly is Shown {
  fn text(self) -> LogLine { "the disk can't store a time as early as the source epoch" }
}

spec fn is_late(time: FileTime, epoch: Epoch) -> Bool {
  time.seconds > epoch or (time.seconds == epoch and time.subsecond_nanos > 0)
}

spec fn is_earlier_of(time: FileTime, real: FileTime, epoch: Epoch) -> Bool {
  if is_late(real, epoch) {
    time.seconds == epoch and time.subsecond_nanos == 0
  } else {
    time == real
  }
}

fn clamped(real: FileTime, epoch: Epoch) -> FileTime {
  claim not is_late(result, epoch)
  claim is_earlier_of(result, real, epoch)

  limit = FileTime.from_seconds(epoch)
  if real > limit { limit } else { real }
}

pub fn metadata_of(folder: io.Folder, path: Str) -> Metadata {
  file_details.metadata_in(folder, path) else fail folder.error(path, :missing)
}

// The same, with the times that it would have if it were made now.
pub fn as_new(real: Metadata) -> Metadata {
  now = FileTime.of(Clock.now())
  Metadata { ..real, modified: now, accessed: now }
}

// Sets the modification and access times to the earlier of the `real` ones and the epoch. An empty
// path is the folder itself.
pub fn clamp(folder: io.Folder, path: Str, real: Metadata, epoch: Epoch) {
  // Both times are set on this path, and an earlier one is set just as it was.
  claim if succeeds { file_details.set_metadata returned _ }
  claim before file_details.set_metadata(_, target, mode, new_modified, new_accessed, user, group) {
    target == path
      and mode is none
      and user is none
      and group is none
      and new_modified is some(modified)
      and is_earlier_of(modified, real.modified, epoch)
      and new_accessed is some(accessed)
      and is_earlier_of(accessed, real.accessed, epoch)
  }

  // Whatever the disk made of them, they aren't late when they're read back.
  claim before file_details.metadata_in(_, _) { file_details.set_metadata returned _ }
  claim if succeeds {
    last file_details.metadata_in(_, path) returned some(kept)
      and not is_late(kept.modified, epoch)
      and not is_late(kept.accessed, epoch)
  }

  // The disk is only blamed if it kept a later time than it was given.
  claim if fails TooEarly(_) {
    last file_details.metadata_in returned some(kept)
      and (kept.modified > clamped(real.modified, epoch)
        or kept.accessed > clamped(real.accessed, epoch))
  }

  modified = clamped(real.modified, epoch)
  accessed = clamped(real.accessed, epoch)
  file_details.set_metadata(folder, path, modified: modified, accessed: accessed)

  kept = metadata_of(folder, path)
  if kept.modified > modified or kept.accessed > accessed { fail TooEarly {} }
}

test "a time is only changed if it's past the epoch, even by a nanosecond" {
  epoch = FileTime.from_seconds(100)
  expect clamped(each(epoch, FileTime.from_seconds(100, 1), FileTime.from_seconds(1 << 40)), 100)
    == epoch

  early = each(FileTime.from_seconds(99, 999_999_999), FileTime.from_seconds(-5))
  expect clamped(early, 100) == early
}
