// The mode that an output gets.
import file_details
import system { OpenFile }
import unix { Metadata }

// Who may read a file that a save creates. One that's replaced keeps its own mode.
pub table Access | mode: Int? {
  usual          | none
  private        | 0o600
}

// Bits of a file's mode.
const others_may_read = 0o0004
const sticky = 0o1000
const set_group_id = 0o2000

// A file that others can't read mustn't become readable by way of one that's made from it.
pub fn access_like(source: Metadata?) -> Access {
  if source is some(file) and (file.mode & others_may_read) != 0 { :usual } else { :private }
}

// A draft only inherits the nine ordinary bits. This has to follow the last write, since a write
// may clear set-group-ID.
pub fn keep_special_bits(replaced: Metadata, draft: OpenFile) {
  special = replaced.mode & (sticky | set_group_id)
  if special == 0 { return }

  // With another group, a program would run with rights that nobody gave it.
  now = file_details.metadata_of(draft)
  kept = if now.group == replaced.group { special } else { special & sticky }
  file_details.set_metadata(draft, mode: now.mode | kept)
}
