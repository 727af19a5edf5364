// Gives a published folder its step's mode, in a way that lets it be filled first, and lets pruning
// change what's in the others.
import file_details
import io
import unix { Metadata }
import ./modes {
  Mode, all_for_group_and_others, all_for_owner, others_may_write, owner_may_open, set_group_id,
}
import ./times

// Nobody but the owner has a right with this mode that they lack with that one.
pub spec fn exposes_no_more(mode: Int, than: Int) -> Bool { (mode & 0o077 & ~than) == 0 }

// A folder's mode while it's being filled or emptied. Stet won't replace some files in a folder
// that's like /tmp, so not everyone may write meanwhile.
pub fn while_open(mode: Mode) -> Mode {
  claim exposes_no_more(result, mode) and (result & 0o700) == 0o700

  (mode | all_for_owner) & ~others_may_write
}

// Creates the folder if it's missing. Then its owner can fill it, and it's as private as `mode`.
// Returns its metadata from before that.
pub fn open_for_filling(out: io.Folder, folder: Str, mode: Mode) -> Metadata {
  claim before io.Folder.make_folders(_, _, given, _) { given == 0o700 }
  claim before file_details.set_metadata(_, path, given, _, _, user, group) {
    path == folder
      and last io.Folder.make_folders(_, folder, some(0o700)) returned _
      and given is some(bits)
      and exposes_no_more(bits, mode)
      and user is none
      and group is none
  }

  claim if succeeds { file_details.set_metadata returned _ }

  out.make_folders(folder, mode: all_for_owner, durable: false)
  before = times.metadata_of(out, folder)
  file_details.set_metadata(out, folder, mode: while_open(mode))

  // Otherwise a power cut could keep the new files, and bring back the mode that exposes them.
  if (before.mode & ~mode & all_for_group_and_others) != 0 { out.sync_all([folder]) }
  before
}

// The folder and those below it can only be synced while their owner can open them.
pub fn until_synced(mode: Mode) -> Mode {
  claim exposes_no_more(result, mode)

  mode | owner_may_open
}

// The mode of a folder that's made in one with mode `parent`, if it would be `usual` at the top.
pub fn of_new_folder(usual: Mode, parent: Mode) -> Mode {
  (usual & ~set_group_id) | (parent & set_group_id)
}
