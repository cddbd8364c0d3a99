// The wording of what's wrong with a listing. A mistake within one line has its own, in lines.stet.
import system
import ./columns
import ./offsets

// What's wrong with a listing as a whole, or with its original.
pub type Problem = no_end | past_the_end(end: Size, name: Text) | wrong_original(name: Text)

pub const line_too_long = "the line is too long to be part of a listing"
pub const text_after_the_end = "the listing goes on after its end line"

pub fn print(listing_name: Str, line_number: Size, message: Str) {
  Log.line("hexed: {system.unquoted_line("{listing_name}:{line_number}: {message}")}")
}

pub fn describe_conflict(row_offset: Size, conflict: columns.Conflict) -> Text {
  "in row {row_offset.hex(8)}, byte " + match conflict {
    :disagreement(index, digits, character) =>
      "{(row_offset + index).hex(8)} has the digits {digits.hex(2)}, but the character "
        + "'{Char(character)}', which is {character.hex(2)}"
    :unclear_dot(index, digits) =>
      "{(row_offset + index).hex(8)} has a dot that may have been typed: set its digits to 2e "
        + "for a real dot, or keep its {digits.hex(2)} by typing the next byte's digits too"
  }
}

pub fn describe_misplaced(misplaced: offsets.Misplaced) -> Text {
  match misplaced {
    :overlap(offset, expected) =>
      "offset {offset.hex(8)} overlaps the rows above, so expected {expected.hex(8)}"
    :gap(offset, expected) => "offset {offset.hex(8)} leaves a gap, so expected {expected.hex(8)}"
    :too_large => "the count is too large for any file"
  }
}

pub fn describe_problem(problem: Problem) -> Text {
  match problem {
    :no_end => "the listing stops without its end line"
    :past_the_end(end, name) => "keeping until {end.hex(8)} goes past the end of {name}"
    :wrong_original(name) => "this listing wasn't made from {name}, or that file has changed"
  }
}
