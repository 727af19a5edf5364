// Turns a staged hard link into a file or a symbolic link of its own.
import file_details
import io
import system
import unix { Metadata }
import ./modes { all_for_everyone, owner_may_read, owner_may_write, set_group_id, set_user_id }

// `copy_permissions` copies this attribute.
const access_list = "system.posix_acl_access"

spec fn is_new(file: io.File) -> Bool {
  any io.Folder.create_new(_) returned made { made.name == file.name }
}

// The copy differs from the link only in an owner or a group that this user can't give it, and that
// grants no rights.
pub fn replace_with_copy(out: io.Folder, location: Str, real: Metadata) {
  // Only the new file is written to.
  claim before io.File.add(file, _) { is_new(file) }
  claim before copy_attributes(_, file) { is_new(file) }
  claim before copy_ownership(_, file, _) { is_new(file) }

  claim if succeeds {
    last file_details.set_metadata(
      _,
      location,
      some(real.mode),
      some(real.modified),
      some(real.accessed),
    ) returned _
  }

  original = out.open(location)
  out.remove(location, durable: false)
  duplicate = out.create_new(location, replacing: none, mode: owner_may_read | owner_may_write)
  original.read_with(chunk => duplicate.add(chunk))

  // Reading moved the original's access time, which another output or the next run may still need.
  // Only its owner can put that back, and this copy is right either way.
  file_details.set_metadata(original, accessed: real.accessed) catch _ {}

  // The order matters, since a write or a new owner clears capabilities and set-ID bits.
  copy_ownership(original, duplicate, real)
  file_details.set_metadata(out, location, mode: (real.mode & all_for_everyone) | owner_may_write)
  copy_attributes(original, duplicate)
  file_details.set_metadata(out, location, real.mode, real.modified, real.accessed)
}

// The same, for a symbolic link that has a second name, as `cp -al` gives it.
pub fn replace_with_link(out: io.Folder, location: Str, target: [u8], real: Metadata) {
  claim before FileControl.any_link_in(written, _, _) { written == target }
  claim if succeeds {
    last file_details.set_metadata(
      _,
      location,
      none,
      some(real.modified),
      some(real.accessed),
    ) returned _
  }

  out.remove(location, durable: false)
  out.with_parent(location, (folder, name) => {
    made = FileControl.any_link_in(target, folder.handle, system.raw_name_bytes(name))
    if made is :failed(cause) { fail cause }
  })

  // A link's owner grants no rights, so it may be this user's instead.
  file_details.set_metadata(
    out,
    location,
    user: real.user,
    group: real.group,
  ) catch io.Error { reason: :denied, .. } {}
  file_details.set_metadata(out, location, modified: real.modified, accessed: real.accessed)
}

// Fails if the copy would run as someone else, or give the group's rights to another group.
fn copy_ownership(original: io.File, duplicate: io.File, real: Metadata) {
  claim before file_details.copy_permissions<io.File, io.File>(_, to) { to.name == duplicate.name }

  is_access_kept = file_details.copy_permissions(original, duplicate)
  made = file_details.metadata_of(duplicate)
  runs_as_another = ((real.mode & set_user_id) != 0 and made.user != real.user)
    or ((real.mode & set_group_id) != 0 and made.group != real.group)

  if runs_as_another or not is_access_kept { fail duplicate.error(:denied) }
}

fn copy_attributes(original: io.File, duplicate: io.File) {
  claim before FileControl.set_attribute(handle, _, _) { handle == duplicate.handle }

  for key in file_details.attributes(original) {
    name = key.utf8() else fail original.error(:unsupported)
    value = match FileInfo.get_attribute(original.handle, name) {
      :ok(found) => found
      :failed(cause) => fail original.error(cause)
    }

    // The system gives a new file some by itself, such as a security label that a user can't set.
    is_there = FileInfo.get_attribute(duplicate.handle, name) is :ok(own) and own == value
    if is_there or name == access_list { continue }

    if FileControl.set_attribute(duplicate.handle, name, value) is :failed(cause) {
      fail duplicate.error(cause)
    }
  }
}
