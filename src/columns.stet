// Works out what a row's two columns ask for, by comparing each of them with the original.
must not panic

import ./lines { ListedRow }
import ./model/meaning { byte_asked, row_asked }
import ./rows { Row, character_of, row_size }

// The first byte of a row whose digits and character disagree.
pub data Conflict { index: Size, digits: u8, character: u8 }

// Returns none if the digits and the character were edited to disagree. `original` is none for a
// byte past the end of the original file, where both columns count as edited.
pub fn merge_byte(original: u8?, digits: u8, character: u8) -> u8? {
  spec digits_edited = original != digits
  spec character_edited = not (original is some(byte) and character_of(byte) == character)

  claim result == byte_asked(original, digits, character)
  claim (result is none)
    == (digits_edited and character_edited and character_of(digits) != character)
  claim if character_edited and not digits_edited { result == character }

  // No edit is lost: a new listing would show what was typed, in whichever column it was typed.
  claim if result is some(byte) and digits_edited { byte == digits }
  claim if result is some(byte) and character_edited and ' ' <= character <= '~' {
    character_of(byte) == character
  }

  // A byte that wasn't touched stays as it is, even if it's shown as a dot.
  claim if not digits_edited and not character_edited { result == original }

  if character == character_of(digits) { return digits }
  byte = try original
  if digits == byte { character } else if character == character_of(byte) { digits } else { none }
}

// `merge_byte` for one lane of a vector, which can't branch. The second result says whether the
// byte is accepted, and includes the parser's rule that a character has to be printable.
pub inline fn merge_lane(original: u8, digits: u8, character: u8) -> (u8, Bool) {
  claim result.1
    == (' ' <= character <= '~' and merge_byte(original, digits, character) is not none)
  claim if result.1 { merge_byte(original, digits, character) == result.0 }

  has_old_character = character == character_of(original)
  merged = if (digits == original) & (not has_old_character) { character } else { digits }
  (merged, has_old_character | (character == character_of(merged)))
}

// `original` starts at the row's offset, and is shorter than the row only where the file ends.
pub fn merge_row(original: [u8], listed: ListedRow) -> Row {
  claim succeeds == every k in 0..listed.size {
    merge_byte(original.get(k), listed.digits[k], listed.characters[k]) is not none
  }

  claim if succeeds {
    every k in 0..listed.size {
      merge_byte(original.get(k), listed.digits[k], listed.characters[k]) == result[k]
    }
  }

  // The byte that's reported is the first that disagrees.
  claim if fails Conflict { index, digits, character } {
    index < listed.size
      and (digits, character) == (listed.digits[index], listed.characters[index])
      and byte_asked(original.get(index), digits, character) is none
      and every k in 0..index {
        byte_asked(original.get(k), listed.digits[k], listed.characters[k]) is not none
      }
  }

  claim if listed.entry().is_well_formed() {
    if succeeds {
      row_asked(listed.entry(), original) == result[..listed.size]
    } else {
      row_asked(listed.entry(), original) is none
    }
  }

  var merged = [u8(0); row_size]
  for index in 0..listed.size {
    (digits, character) = (listed.digits[index], listed.characters[index])
    merged[index] = merge_byte(original.get(index), digits, character)
      else fail Conflict { index, digits, character }
  }

  merged
}
