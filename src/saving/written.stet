// The record of which bytes of each draft have been written.
import ./extents { Extents }

// What has been written to each draft, by its number. All cores share it.
type Records { drafts: List<Extents> = [] }

pub locked port Written = Records { add_draft, try_add, cut_to }
default Written = Records {}

fn Records.add_draft(edit self) -> Size {
  @drafts.push(Extents())
  @drafts.size - 1
}

fn Records.try_add(edit self, draft: Size, start: Size, end: Size) -> Bool {
  require draft < @drafts.size
  claim @drafts.size == old @drafts.size
  claim result == every byte in start..end { not (old @drafts)[draft].has(byte) }
  claim every byte: Int {
    @drafts[draft].has(byte) == ((old @drafts)[draft].has(byte) or (result and start <= byte < end))
  }

  @drafts[draft].try_add(start, end)
}

fn Records.cut_to(edit self, draft: Size, size: Size) {
  require draft < @drafts.size
  claim @drafts.size == old @drafts.size
  claim every byte: Int {
    @drafts[draft].has(byte) == ((old @drafts)[draft].has(byte) and byte < size)
  }

  @drafts[draft].cut_to(size)
}
