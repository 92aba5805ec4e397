// Who may use a round's files. The readers are the folder's Unix group, and nobody else gets in.
import unix { Metadata }

// With this bit, a folder's new files belong to its group and not their maker's.
pub const set_group_id = 0o2000

// Any reader may change the round.
pub const round_folder = set_group_id | 0o770
pub const umask = 0o007

// The readers may read the copies, and only the editor may change them.
pub const shelf = 0o750
pub const manuscript_copy = 0o640

pub const read_access = 0o4
pub const search_access = 0o1

pub fn lets_group(file: Metadata, group: Int, access: Int) -> Bool {
  granted = if file.group == group { file.mode >> 3 } else { file.mode }
  granted & access == access
}
