// Checks that the lines of a listing cover the file from its start, with each byte on one line.
must not panic

import ./lines { Count, RowSize }

pub type Misplaced =
  | overlap(offset: Size, expected: Size)
  | gap(offset: Size, expected: Size)
  | too_large

// `end` is where the next line has to start.
pub type Coverage { pub readonly end: Size }

// The bytes before `start` count as covered. `rebuild.write_file` claims nothing unless they were
// rebuilt from the earlier lines, which its callers have to show.
pub fn Coverage.new(start: Size = 0) -> Coverage {
  claim result.end == start

  Coverage { end: start }
}

// Fails unless a line at `offset` starts just where the earlier ones stop.
pub fn Coverage.check(self, offset: Size) {
  claim succeeds == (offset == @end)
  claim if offset < @end { fails :overlap(_, _) }

  if offset < @end { fail Misplaced.overlap(offset, @end) }
  if offset > @end { fail Misplaced.gap(offset, @end) }
}

// Adds `count` rows of `size` bytes each.
pub fn Coverage.place(edit self, offset: Size, size: RowSize, count: Count) {
  claim succeeds == (offset == old @end and offset + size * count <= 1 << 56)
  claim @end == if succeeds { offset + size * count } else { old @end }

  @check(offset)
  @end = Size.of(offset + size * count) else fail Misplaced.too_large
}

test "a line starts where the rows before it stop" {
  var coverage = Coverage()
  expect coverage.place(16, 16, 1) fails :gap(16, 0)
  coverage.place(0, 16, 3)
  expect coverage.place(0, 16, 1) fails :overlap(0, 48)
  expect coverage.place(47, 16, 1) fails :overlap(47, 48)
  expect coverage.place(48, 16, 1 << 56) fails :too_large
  coverage.place(48, 5, 1)
  expect coverage.check(53) succeeds
}
