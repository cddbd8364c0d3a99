// Which bytes a dump's options select, and so which rows it lists.
import ../choices { Choice }

pub spec fn selects(choice: Choice, file: [u8], byte: Int) -> Bool {
  0 <= byte < file.size and match choice {
    :range(start, size) => start <= byte < start + size
    :pattern(bytes) => any at in byte - bytes.size + 1..byte + 1 { appears_at(file, bytes, at) }
  }
}

// Whether the row at this offset holds a byte that this choice selects.
pub spec fn selects_row(choice: Choice, file: [u8], offset: Int) -> Bool {
  opaque

  any byte in offset..offset + 16 { selects(choice, file, byte) }
}

pub spec fn is_listed(choices: [Choice], file: [u8], offset: Int) -> Bool {
  opaque

  any choice in choices { selects_row(choice, file, offset) }
}
