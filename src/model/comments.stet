// What a user relies on in a comment: it changes nothing, and nothing is read from it.
import ./layout
import ./meaning { is_blank_from, line_at, line_end, max_line_size, rebuilt, rebuilt_from }
import ./reading { bare_reading_of, characters_end, comment_start, reading_of }

pub spec fn is_white(text: [u8], from: Int, to: Int) -> Bool {
  0 <= from <= to <= text.size and every k in from..to { text[k].is_space() }
}

// Whether `text` has only white space from `at` up to a `#`. Anything at all may follow that.
pub spec fn has_comment_at(text: [u8], at: Int) -> Bool {
  any hash in 0..text.size { text[hash] == '#' and is_white(text, at, hash) }
}

// Whether `commented` is `line` with a comment in place of its ending, or of any blanks before it.
pub spec fn has_comment_added(line: [u8], commented: [u8]) -> Bool {
  opaque

  any at in 0..=min(line.size, commented.size) {
    line[..at] == commented[..at]
      and is_white(line, at, line.size)
      and has_comment_at(commented, at)
  }
}

// The line that starts at `at`, without a byte-order mark that starts the listing.
pub spec fn text_at(listing: [u8], at: Int) -> [u8] {
  require 0 <= at < listing.size

  line = listing[at..line_end(listing, at)]
  if at == 0 { line.strip_prefix("\u{feff}") else line } else { line }
}

// Whether `commented` from `from` on has the lines of `listing` from `at` on, with comments after
// any of them and on any new lines, and none of its lines is too long.
pub spec fn adds_comments(listing: [u8], at: Int, commented: [u8], from: Int) -> Bool {
  opaque

  require 0 <= at, 0 <= from
  decreases commented.size - from

  if from >= commented.size { return at >= listing.size }
  (text, next) = (text_at(commented, from), line_end(commented, from))
  if next - from > max_line_size { return false }
  if has_comment_at(text, 0) and adds_comments(listing, at, commented, next) { return true }
  at < listing.size
    and (text == text_at(listing, at) or has_comment_added(text_at(listing, at), text))
    and adds_comments(listing, line_end(listing, at), commented, next)
}

// The next claim would say nothing if `adds_comments` were never true.
pub proof fn comments_can_be_added() {
  spec listing = "0 23 |#|\n".bytes
  spec commented = "#\n0 23 |#| #|\n".bytes
  claim adds_comments(listing, 0, commented, 0)
}

// Whatever the comments hold, a good listing is still accepted, and gives the same file.
pub proof fn comments_never_change_the_file(listing: [u8], commented: [u8], original: [u8]) {
  require rebuilt(listing, original) is not none, adds_comments(listing, 0, commented, 0)
  claim rebuilt(commented, original) == rebuilt(listing, original)

  rest_is_rebuilt_alike(listing, 0, commented, 0, original, 0)
}

// Nor can a comment make up for a mistake: a line that's accepted reads the same without all that
// follows any `#`, unless that `#` is one of a row's characters.
pub proof fn nothing_is_read_from_a_comment(line: [u8], hash: Int) {
  require reading_of(line) is not none, line.get(hash) == '#'
  claim is_a_character(line, hash) or reading_of(line[..hash]) == reading_of(line)

  if hash >= comment_start(line) {
    comment_is_found(line, line[..hash], hash)
  } else if line.find('|') is some(bar) {
    bars_enclose_the_characters(line, bar)
  }
}

spec fn is_a_character(line: [u8], at: Int) -> Bool {
  reading_of(line) is some(:row(entry))
    and line.find('|') is some(bar)
    and bar < at <= bar + entry.digits.size
}

proof fn rest_is_rebuilt_alike(
  listing: [u8],
  at: Int,
  commented: [u8],
  from: Int,
  original: [u8],
  offset: Int,
) {
  require 0 <= at, 0 <= from, adds_comments(listing, at, commented, from)
  require rebuilt_from(listing, at, original, offset) is not none
  decreases commented.size - from
  claim rebuilt_from(commented, from, original, offset)
    == rebuilt_from(listing, at, original, offset)

  (text, next) = (text_at(commented, from), line_end(commented, from))
  if has_comment_at(text, 0) and adds_comments(listing, at, commented, next) {
    comment_reads_as_blank(text)
    rest_is_rebuilt_alike(listing, at, commented, next, original, offset)
  } else {
    line_reads_alike(text_at(listing, at), text)
    prove line_at(commented, from) == line_at(listing, at)
    after = line_end(listing, at)
    match line_at(listing, at) {
      some(:row(entry)) =>
        rest_is_rebuilt_alike(listing, after, commented, next, original, entry.end())
      some(:keep(_, end)) => rest_is_rebuilt_alike(listing, after, commented, next, original, end)
      some(:end(_, _)) => rest_stays_blank(listing, after, commented, next)
      else => rest_is_rebuilt_alike(listing, after, commented, next, original, offset)
    }
  }
}

proof fn rest_stays_blank(listing: [u8], at: Int, commented: [u8], from: Int) {
  require 0 <= at, 0 <= from, adds_comments(listing, at, commented, from)
  require is_blank_from(listing, at)
  decreases commented.size - from
  claim is_blank_from(commented, from)

  if from < commented.size {
    (text, next) = (text_at(commented, from), line_end(commented, from))
    if has_comment_at(text, 0) and adds_comments(listing, at, commented, next) {
      rest_stays_blank(listing, at, commented, next)
    } else {
      line_reads_alike(text_at(listing, at), text)
      rest_stays_blank(listing, line_end(listing, at), commented, next)
    }
  }
}

proof fn comment_reads_as_blank(text: [u8]) {
  require has_comment_at(text, 0)
  claim reading_of(text) == :blank
}

proof fn line_reads_alike(line: [u8], commented: [u8]) {
  require reading_of(line) is not none, commented == line or has_comment_added(line, commented)
  claim reading_of(commented) == reading_of(line)

  prove every at in 0..=min(line.size, commented.size) {
    if line[..at] == commented[..at]
        and is_white(line, at, line.size)
        and has_comment_at(commented, at) {
      reading_of(commented) == reading_of(line)
    }
  } by {
    comment_changes_no_line(line, commented, at)
  }
}

proof fn comment_changes_no_line(line: [u8], commented: [u8], at: Int) {
  require 0 <= at <= min(line.size, commented.size), line[..at] == commented[..at]
  require reading_of(line) is not none, is_white(line, at, line.size), has_comment_at(commented, at)
  claim reading_of(commented) == reading_of(line)

  comment_is_found(line, commented, at)
  if at <= comment_start(line) {
    hash = at + commented[at..].find_or_end('#')
    prove is_white(commented, at, hash)
    prove comment_start(line) == line.size and comment_start(commented) == hash
    trailing_space_is_trimmed(commented[..hash], at)
  }
}

// `other` has all of a good line up to its comment, and then no bar before its own next `#`.
proof fn comment_is_found(line: [u8], other: [u8], at: Int) {
  require 0 <= at <= min(line.size, other.size), line[..at] == other[..at]
  require reading_of(line) is not none
  require comment_start(line) <= at or is_white(line, at, line.size)
  require at == other.size or has_comment_at(other, at)

  claim comment_start(other)
    == if comment_start(line) < at {
      comment_start(line)
    } else {
      at + other[at..].find_or_end('#')
    }

  prove every k in 0..at { other[k] == line[k] }

  if line[..line.find_or_end('#')].find('|') is some(bar) {
    bars_enclose_the_characters(line, bar)
    prove other[..other.find_or_end('#')].find('|') == bar
  }
}

// A good line with a bar before its comment is a row, whose last bar is where its digits say.
proof fn bars_enclose_the_characters(line: [u8], bar: Int) {
  require reading_of(line) is not none, line.find('|') == bar, 0 <= bar < line.find_or_end('#')

  spec end = characters_end(line, bar)
  claim end == bar + line[..bar].word_list().size and line.get(end) == '|'
  claim reading_of(line) is some(:row(entry)) and end == bar + 1 + entry.digits.size

  code = line[..comment_start(line)]
  start = code.word_start(0)
  text = code.trim()
  only_a_row_has_bars(text, bar - start)
  space_is_no_word(line[..bar], start)
}

proof fn only_a_row_has_bars(text: [u8], bar: Int) {
  require bare_reading_of(text) is not none, text.find('|') == bar, 0 <= bar < text.size

  spec pairs = text[..bar].word_list().size - 1
  claim bare_reading_of(text) is some(:row(entry)) and entry.digits.size == pairs
  claim text.get(bar + 1 + pairs) == '|'

  if text.find_in(reading.blanks) is some(gap) {
    (rest, at) = (text[gap + 1..], bar - gap - 1)
    prove rest.find('|') == at
    end_line_has_no_bar(rest, at)
    keep_line_has_no_bar(rest, at, reading.size_in(text[..gap], 16) else 0)
    layout.offset_is_one_word(text[..bar], gap)
  }
}

proof fn end_line_has_no_bar(rest: [u8], at: Int) {
  require rest.get(at) == '|'
  claim reading.fingerprint_in(rest.trim()) is none
}

proof fn keep_line_has_no_bar(rest: [u8], at: Int, start: Int) {
  require rest.get(at) == '|'
  claim reading.keep_end_in(start, rest) is none

  bar_is_in_a_word(rest, at)
}

proof fn bar_is_in_a_word(text: [u8], at: Int) {
  require text.get(at) == '|'
  decreases text.size
  claim any word in text.word_list() { word.has('|') }

  start = text.word_start(0)
  end = text.word_end(start + 1)
  if at >= end { bar_is_in_a_word(text[end..], at - end) }
}

proof fn space_is_no_word(text: [u8], size: Int) {
  require is_white(text, 0, size)
  claim text.word_list() == text[size..].word_list()
}

proof fn trailing_space_is_trimmed(text: [u8], at: Int) {
  require is_white(text, at, text.size)
  claim text.trim() == text[..at].trim()
}
