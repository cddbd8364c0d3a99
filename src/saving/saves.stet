// Decides how each command's output is saved.
import file_details
import io
import system { Stat }
import tasks
import ./destinations
import ./drafts { Plan }
import ./modes { Access }

// A regular file or a free name gets a draft, even if a link leads to it. Any other output is
// special, and is left to std, which either writes it or says what's wrong. std can't be told a
// mode, but a special output is never a file to create.
pub type Save = draft(Plan) | special(path: Path, based_on: Stat?)

// `source` is the file that's dumped, or none for standard input.
pub fn for_dump(out: Path, source: read io.File?) -> Save {
  file = source else return choose(out, :usual, none)
  choose(out, modes.access_like(file_details.metadata_of(file)), none)
}

// Call this before the original is read, so that a rebuild in place notices any later change.
pub fn for_rebuild(out: Path, original: Path) -> Save {
  based_on = if io.is_same_file(original, out) { io.stat(out) } else { none }
  choose(out, modes.access_like(file_details.metadata(original, true)), based_on)
}

fn choose(out: Path, access: Access, based_on: Stat?) -> Save {
  file = destinations.regular_file_at(out) else return :special(out, based_on)
  :draft(Plan { file, access, based_on })
}

// Saves the blocks that `fill` writes, which have to come in order. If it fails, the output is left
// as it was, which is why a pipe is refused.
pub fn Save.all_or_nothing<E>(self, fill: fn(fn(Size, [u8]) fails io.Error) fails E | io.Error) {
  match self {
    :draft(plan) => drafts.save(plan, draft => fill((at, block) => draft.write_at(at, block)))

    // Of devices, std takes only /dev/null, and it words the error for the rest and for folders.
    :special(path, based_on) => io.save_with(path, add => {
      fill((_, block) => {
        // Writing never waits, so a long fold wouldn't otherwise notice Ctrl-C.
        if not tasks.yield_now() { fail io.error(path, :canceled) }
        add(block)
      })

      // std also tries again to follow a link that we couldn't, and that may lead to the original.
      drafts.expect_unchanged(path, based_on)
    })
  }
}
