// Works out what a row's two columns ask for, by comparing each of them with the original.
must not panic

import masks
import ./lines { ParsedRow }
import ./model/meaning { byte_asked, is_unclear_dot, row_asked }
import ./rows { Row, character_of, row_size }

// Why a row doesn't say which bytes it asks for. `index` is the first byte that's in doubt.
pub type Conflict =
  | disagreement(index: Size, digits: u8, character: u8)
  | unclear_dot(index: Size, digits: u8)

// Returns none if the digits and the character were edited to disagree. `original` is none for a
// byte past the end of the original file, where both columns count as edited.
pub fn merge_byte(original: u8?, digits: u8, character: u8) -> u8? {
  spec digits_edited = original != digits
  spec character_edited = not (original is some(byte) and character_of(byte) == character)

  claim result == byte_asked(original, digits, character)
  claim (result is none)
    == (digits_edited and character_edited and character_of(digits) != character)
  claim if character_edited and not digits_edited { result == character }

  // No edit is lost: a new listing would show what was typed, in whichever column it was typed.
  claim if result is some(byte) and digits_edited { byte == digits }
  claim if result is some(byte) and character_edited and ' ' <= character <= '~' {
    character_of(byte) == character
  }

  // A byte that wasn't touched stays as it is, even if it's shown as a dot.
  claim if not digits_edited and not character_edited { result == original }

  if character == character_of(digits) { return digits }
  byte = try original
  if digits == byte { character } else if character == character_of(byte) { digits } else { none }
}

// `merge_byte` for one lane of a vector, which can't branch. The second result says whether the
// byte is accepted, and includes the parser's rule that a character has to be printable.
pub inline fn merge_lane(original: u8, digits: u8, character: u8) -> (u8, Bool) {
  claim result.1
    == (' ' <= character <= '~' and merge_byte(original, digits, character) is not none)
  claim if result.1 { merge_byte(original, digits, character) == result.0 }

  has_old_character = character == character_of(original)
  merged = if (digits == original) & (not has_old_character) { character } else { digits }
  (merged, has_old_character | (character == character_of(merged)))
}

// An unprintable byte is shown as a dot already, so typing one over it leaves no trace. That's
// likely to have happened if the next character was typed, unless the dot ends a run of them.
fn find_unclear_dot(original: [u8], digits: [u8], characters: [u8]) -> Size? {
  proved require characters.size == digits.size
  claim if result is some(dot) { is_unclear_dot(digits, characters, original, dot) }
  claim every k in 0..(result else digits.size) {
    not is_unclear_dot(digits, characters, original, k)
  }

  for dot in 0..min(digits.size, original.size) - 1 {
    if is_still_unprintable(original[dot + 1], digits[dot + 1])
        and characters[dot + 1] != '.'
        and is_still_unprintable(original[dot], digits[dot])
        and characters[dot] == '.'
        and characters.get(dot - 1) != '.' {
      return dot
    }
  }

  none
}

// Whether `find_unclear_dot` would find one in a whole row, for vector code. Bit k of each mask is
// about byte k. So a shift right gives each byte the next one's bit, and a shift left the bit of
// the one before. Zeros come in at the ends, where a row has no such neighbor.
pub inline fn has_unclear_dot(original: Row, digits: Row, characters: Row) -> Bool {
  claim result == meaning.has_unclear_dot(digits, characters, original)

  dots = masks.bitmask_x16(k => characters[k] == '.')
  unprintable = masks.bitmask_x16(k => is_still_unprintable(original[k], digits[k]))
  typed = unprintable & ~dots
  (next_is_typed, follows_a_dot) = (typed >> 1, dots <<% 1)
  (unprintable & dots & next_is_typed & ~follows_a_dot) != 0
}

inline fn is_still_unprintable(original: u8, digits: u8) -> Bool {
  (digits == original) & (character_of(original) != original)
}

// `original` starts at the row's offset, and is shorter than the row only where the file ends.
pub fn merge_row(original: [u8], parsed: ParsedRow) -> Row {
  spec entry = parsed.entry()

  // A row that disagrees anywhere is reported for that, whatever dots it has.
  claim (fails :disagreement(_, _, _)) == any k in 0..parsed.size {
    merge_byte(original.get(k), parsed.digits[k], parsed.characters[k]) is none
  }

  claim if succeeds {
    every k in 0..parsed.size {
      merge_byte(original.get(k), parsed.digits[k], parsed.characters[k]) == result[k]
    }
  }

  // The byte that's reported is the first that disagrees.
  claim if fails :disagreement(index, digits, character) {
    index < parsed.size
      and (digits, character) == (parsed.digits[index], parsed.characters[index])
      and byte_asked(original.get(index), digits, character) is none
      and every k in 0..index {
        byte_asked(original.get(k), parsed.digits[k], parsed.characters[k]) is not none
      }
  }

  // Or else it's the first unclear dot. The byte after that wasn't typed in both columns.
  claim if fails :unclear_dot(index, digits) {
    is_unclear_dot(entry.digits, entry.characters, original, index)
      and digits == parsed.digits[index]
      and (every k in 0..index {
        not is_unclear_dot(entry.digits, entry.characters, original, k)
      })
      and character_of(parsed.digits[index + 1]) != parsed.characters[index + 1]
  }

  claim if entry.is_well_formed() {
    if succeeds {
      row_asked(entry, original) == result[..parsed.size]
    } else {
      row_asked(entry, original) is none
    }
  }

  var merged = [u8(0); row_size]
  for index in 0..parsed.size {
    (digits, character) = (parsed.digits[index], parsed.characters[index])
    merged[index] = merge_byte(original.get(index), digits, character)
      else fail Conflict.disagreement(index, digits, character)
  }

  // There's no unclear dot unless a byte was taken from its character.
  if merged == parsed.digits { return merged }
  dot = find_unclear_dot(original, parsed.digits[..parsed.size], parsed.characters[..parsed.size])
  if dot is some(index) { fail Conflict.unclear_dot(index, parsed.digits[index]) }

  merged
}
