// Saves a listing on two cores, by cutting it into blocks of one size.
import cores
import io
import system
import tasks
import ./drawing { ending_room }
import ./dump { Lister, usual_block_size }
import ./saving/drafts { Draft }
import ./selections { Selection }

// A part of the listing, and where it goes.
type Block { at: Size, text: List<u8> }

// `rest` is what ran over the end of the last block.
type Blocks { lister: Lister, size: drafts.Step, rest: Block = Block { at: 0, text: [] } }

// One core draws the next block while another writes the last. A file takes one write at a time,
// and that's the slower half, so more cores wouldn't help.
//
// Returns whether each choice selected any byte.
pub fn save_listing(
  take input: io.Reader,
  take selection: Selection,
  draft: Draft,
  block_size: drafts.Step = usual_block_size,
) -> List<Bool> {
  proved require input.position() == 0 and input.end == system.no_limit

  var blocks = Blocks { lister: Lister(input, selection), size: block_size }

  // A short listing isn't worth a thread.
  for _ in 0..4 {
    block = blocks.next() else return blocks.lister.selection.has_matched
    draft.write_at(block.at, block.text)
  }

  cores.at_most(2)
  (_, finished) = cores.fold_stream(
    blocks,
    Blocks.next,
    :any_order,
    (),
    block => draft.write_at(block.at, block.text),
    (edit _total, take _result) => {},
  )

  finished.lister.selection.has_matched
}

spec fn Blocks.text_left(self, file: [u8]) -> List<u8> { @rest.text + @lister.text_left(file) }

fn Blocks.next(edit self) -> Block? {
  // Each block is the next part of the listing, at its place, and they go on until its end.
  claim @lister.input.name == old @lister.input.name
  claim if succeeds and result is some(block) {
    block.at == old @rest.at and @rest.at == block.at + block.text.size
  }

  claim every file: List<u8> {
    if succeeds and (old @lister).reads(file) {
      if result is some(block) {
        @lister.is_in_step(file) and (old self).text_left(file) == block.text + @text_left(file)
      } else {
        (old self).text_left(file) == []
      }
    }
  }

  if @lister.has_ended and @rest.text.is_empty() { return none }
  var text = List.filled(@size + ending_room, u8(0)), size = @rest.text.size
  text[..size].copy_from(@rest.text)
  while size < @size and not @lister.has_ended {
    invariant every file: List<u8> {
      if (old @lister).reads(file) {
        @lister.is_in_step(file)
          and (old self).text_left(file) == text[..size] + @lister.text_left(file)
      }
    }

    // A long run is read without anything being written, and Ctrl-C still has to stop it.
    if not tasks.yield_now() {
      fail io.Error { path: @lister.input.name, reason: :canceled }
    }

    size += @lister.list_batch(edit text[size..])
  }

  (at, end) = (@rest.at, min(size, @size))
  @rest = Block { at: at + end, text: copy text[end..size] }
  text.truncate(end)
  Block { at, text }
}
