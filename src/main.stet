// The command line, the files that it names, and the exit codes.
import cli
import io
import sockets
import system { Stat }
import ./blocks
import ./choices { Choice }
import ./saving/drafts
import ./saving/saves
import ./dump
import ./rebuild { Stretch }
import ./selections { Selection }
import ./stretches

// Turns a file into a hexadecimal listing, and an edited listing back into a file.
type Command =
  | dump(file: cli.FileOrDash, DumpOptions)                               // list a file's bytes
  | rebuild(listing: cli.FileOrDash, original: cli.File, RebuildOptions)  // apply an edited listing

data DumpOptions {
  out: cli.File?,  // save the listing here, instead of printing it
  parts: List<Part>,
}

// An option that selects some bytes. If there are any, only the rows with such bytes are listed.
type Part =
  | range(cli.AnyText)     // list only the rows of START..END, START+LENGTH or START..
  | find(cli.AnyText)      // list only the rows that have this text
  | find_hex(cli.AnyText)  // the same, for bytes such as "de ad"

data RebuildOptions {
  out: cli.File,  // where to save the result, which may be the original
}

Command is cli.Cli

Part is cli.Cli {
  range as "--range RANGE", find as "--find TEXT", find_hex as "--find-hex DIGITS"
}

RebuildOptions is cli.Cli { out as "-o --out FILE" }
DumpOptions is cli.Cli { out as "-o --out LISTING" }

type OutputIsInput {}
type WrongPart { name: Text, mistake: choices.Mistake }

// The option as it was given, for messages.
fn Part.describe(self) -> Text {
  match self {
    :range(text) => "--range '{text.text()}'"
    :find(text) => "--find '{text.text()}'"
    :find_hex(text) => "--find-hex '{text.text()}'"
  }
}

fn Part.choice(self) -> Choice {
  match self {
    :range(text) => choices.parse_range(text.text())
    :find(text) => choices.pattern_of(system.raw_name_bytes(text.text()))
    :find_hex(text) => choices.parse_hex(text.text())
  } catch mistake {
    fail WrongPart { name: @describe(), mistake }
  }
}

// Opens a file, or standard input, that `out` mustn't replace. Returns none for a standard input
// that can only be read in order.
fn open_input(path: Path?, out: Path?) -> io.File? {
  file = if path is some(named) { some(io.open(named)) } else { io.open_stdin() }
  if out is some(to) and io.stat(to) is some(existing) and is_input(existing, file) {
    fail OutputIsInput {}
  }

  file
}

fn is_input(existing: Stat, input: io.File?) -> Bool {
  if input is some(file) { return existing.is_same_file(file.stat()) }

  // A file that's partly read, or open for writing too, also has to be read in order.
  existing.kind is :file and io.stat("/dev/stdin") is some(stdin) and existing.is_same_file(stdin)
}

fn reader_of(input: io.File?) -> io.Reader {
  if input is some(file) { file.reader() } else { io.stdin() }
}

fn run_dump(file: Path?, parts: [Part], out: Path?) {
  has_matched = write_dump(file, Selection(parts.map(given => given.choice())), out)
  for index, given in parts {
    if not has_matched[index] {
      Log.line("hexed: {system.unquoted_line(given.describe())} selects nothing")
    }
  }
}

// Returns whether each choice selected any byte. A draft is written on two cores, and any other
// output, which may be a pipe, is written in order.
fn write_dump(file: Path?, selection: Selection, out: Path?) -> List<Bool> {
  input = open_input(file, out)
  source: read io.File? = if file is none { none } else { input }
  if out is some(path) and saves.for_dump(path, source) is :draft(plan) {
    var has_matched = List<Bool>()
    drafts.save(
      plan,
      draft => has_matched = blocks.save_listing(reader_of(input), selection, draft),
    )
    return has_matched
  }

  var lister = dump.Lister(reader_of(input), selection)
  io.save_or_print(out, add => _ = lister.write_listing(add))
  lister.selection.has_matched
}

// `out` is only replaced if the whole listing is accepted, so it may be the original.
fn run_rebuild(listing: Path?, original: Path, out: Path) {
  // The output only gets its name once the whole listing has been accepted.
  claim before drafts.Draft.publish(_) { rebuild.write_file returned _ }
  claim never uses files except [
    files.read,
    drafts.save,
    drafts.Draft.write_at,
    drafts.Draft.cut_to,
    io.save_with,
  ]

  input = open_input(listing, out)
  save = saves.for_rebuild(out, original)

  // Several cores can only share the work if they can read and write at any offset.
  if input is some(file) and save is :draft(plan) {
    drafts.save(plan, draft => _ = stretches.rebuild_on_all_cores(file, io.open(original), draft))
  } else {
    save.all_or_nothing(write => {
      _ = rebuild.write_file(reader_of(input), io.reader(original), Stretch {}, write)
    })
  }
}

fn run(command: Command) {
  match command {
    :dump(file, options) => run_dump(file.path(), options.parts, options.out?.path())
    :rebuild(listing, original, options) =>
      run_rebuild(listing.path(), original.path(), options.out.path())
  }
}

fn report(exit_code: u8, message: Str) -> u8 {
  io.report(exit_code, "hexed: {system.unquoted_line(message)}")
}

fn run_and_report(command: Command) -> u8 {
  run(command) catch e {
    return match e {
      rebuild.Refused(_) => report(1, "nothing was written")
      WrongPart(wrong) => report(2, "{wrong.name}: {wrong.mistake.message}")
      OutputIsInput(_) => report(2, "--out would overwrite the input")
      io.Error(error) => report(2, error.unquoted())
    }
  }

  0
}

fn main() -> u8 {
  command = cli.read<Command>("hexed") catch e { return cli.report(e) }
  if command is :dump(_, DumpOptions { out: none, .. }) { return run_and_report(command) }

  // A save that's canceled removes its temporary file, which may be gigabytes. A kill would leave
  // it.
  (exit_code, received) =
    sockets.until_signal([:int, :term, :hup], 5s, () => run_and_report(command))
  if received is some(signal) { Signals.exit_with_signal(signal) }
  exit_code
}
