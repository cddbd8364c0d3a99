// Checks that the lines of a listing cover the file from its start, with each byte on one line.
must not panic

import ./lines { Count, RowSize }

pub type Misplaced =
  | overlap(offset: Size, expected: Size)
  | gap(offset: Size, expected: Size)
  | too_large

// `end` is where the next line has to start, and no line may go past `limit`.
pub type Coverage { pub readonly end: Size, pub readonly limit: Size } where end <= limit

// The bytes before `start` count as covered. `rebuild.write_file` claims nothing unless they were
// rebuilt from the earlier lines, which its callers have to show.
pub fn Coverage.new(start: Size = 0, limit: Size = Size.largest()) -> Coverage {
  proved require start <= limit
  claim result.end == start and result.limit == limit

  Coverage { end: start, limit }
}

// Fails unless a line at `offset` starts just where the earlier ones stop.
pub fn Coverage.check(self, offset: Size) {
  claim succeeds == (offset == @end)
  claim if offset < @end { fails :overlap(_, _) }

  if offset < @end { fail Misplaced.overlap(offset, @end) }
  if offset > @end { fail Misplaced.gap(offset, @end) }
}

// Adds `count` rows of `size` bytes each.
pub fn Coverage.place(edit self, offset: Size, size: RowSize, count: Count) {
  claim succeeds == (offset == old @end and offset + size * count <= @limit)
  claim @end == if succeeds { offset + size * count } else { old @end }
  claim @limit == old @limit

  @check(offset)
  if offset + size * count > @limit { fail Misplaced.too_large }
  @end = offset + size * count
}

test "a line starts where the rows before it stop" {
  var coverage = Coverage()
  expect coverage.place(16, 16, 1) fails :gap(16, 0)
  coverage.place(0, 16, 3)
  expect coverage.place(0, 16, 1) fails :overlap(0, 48)
  expect coverage.place(47, 16, 1) fails :overlap(47, 48)
  expect coverage.place(48, 16, 1 << 56) fails :too_large
  coverage.place(48, 5, 1)
  expect coverage.check(53) succeeds
}

test "no line goes past the limit" {
  var coverage = Coverage(16, limit: 48)
  expect coverage.place(16, 11, 3) fails :too_large
  expect coverage.place(16, 16, 2) succeeds
}
