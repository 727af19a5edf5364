// The bits of a file's or a folder's mode.

pub type Mode = Int where 0 <= it <= 0o7777

pub const set_user_id = 0o4000
pub const set_group_id = 0o2000
pub const all_for_everyone = 0o777
pub const all_for_owner = 0o700
pub const owner_may_open = 0o500
pub const owner_may_read = 0o400
pub const owner_may_write = 0o200
pub const all_for_group_and_others = 0o077
pub const others_may_write = 0o002
