// Remembers which bytes of a file have been written, so that none is written twice.
must not panic

data Extent { start: Size, end: Size }

// Neighbors are merged, so the list is about as long as the number of cores that are writing.
pub type Extents { all: List<Extent> }

pub fn Extents.new() -> Extents { Extents { all: [] } }

pub spec fn Extents.has(self, byte: Int) -> Bool {
  @all.any(extent => extent.start <= byte < extent.end)
}

// Adds the bytes from `start` up to `end`, unless any of them is there already.
pub fn Extents.try_add(edit self, start: Size, end: Size) -> Bool {
  claim result == every byte in start..end { not (old self).has(byte) }
  claim every byte: Int {
    @has(byte) == ((old self).has(byte) or (result and start <= byte < end))
  }

  if start >= end { return true }
  if @all.first_where(extent => max(start, extent.start) < min(end, extent.end)) is some(extent) {
    prove @has(max(start, extent.start))
    return false
  }

  var joined = Extent { start, end }
  if @all.find_where(extent => extent.start < extent.end == start) is some(at) {
    joined.start = @all.remove(at).start
  }

  if @all.find_where(extent => end == extent.start < extent.end) is some(at) {
    joined.end = @all.remove(at).end
  }

  @all.push(joined)
  true
}

// Forgets the bytes from `size` on.
pub fn Extents.cut_to(edit self, size: Size) {
  claim every byte: Int { @has(byte) == ((old self).has(byte) and byte < size) }

  for edit extent in @all { extent.end = min(extent.end, size) }
  @all.retain(extent => extent.start < extent.end)
}

test "neighboring extents are merged, in whichever order they come" {
  var extents = Extents()
  for start in [20, 0, 40, 10, 30] { expect extents.try_add(start, start + 10) }
  expect extents.all == [Extent { start: 0, end: 50 }]
  expect not extents.try_add(49, 60)
  extents.cut_to(49)
  expect extents.try_add(49, 60)
}
