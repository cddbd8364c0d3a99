// The command line, the files that it names, and the exit codes.
import cli
import io
import system
import ./dump
import ./rebuild

// Turns a file into a hexadecimal listing, and an edited listing back into a file.
type Command =
  | dump(file: cli.FileOrDash, DumpOptions)                               // list a file's bytes
  | rebuild(listing: cli.FileOrDash, original: cli.File, RebuildOptions)  // apply an edited listing

data DumpOptions {
  out: cli.File?,  // save the listing here, instead of printing it
}

data RebuildOptions {
  out: cli.File,  // where to save the result, which may be the original
}

Command is cli.Cli
RebuildOptions is cli.Cli { out as "-o --out FILE" }
DumpOptions is cli.Cli { out as "-o --out LISTING" }

type OutputIsInput {}

fn refuse_overwriting(input: Path?, out: Path?) {
  if input is some(from) and out is some(to) and io.is_same_file(from, to) { fail OutputIsInput {} }
}

fn run_dump(file: Path?, out: Path?) {
  refuse_overwriting(file, out)
  var input = io.reader_or_stdin(file)
  io.save_or_print(out, add => dump.write_listing(edit input, add))
}

// `save_with` writes a temporary file, which replaces `out` only if the whole listing is accepted.
// That's also why `out` can't be a pipe, and why it can be the original.
fn run_rebuild(listing: Path?, original: Path, out: Path) {
  refuse_overwriting(listing, out)
  io.save_with(
    out,
    add => rebuild.write_file(io.reader_or_stdin(listing), io.reader(original), add),
  )
}

fn run(command: Command) {
  match command {
    :dump(file, options) => run_dump(file.path(), options.out?.path())
    :rebuild(listing, original, options) =>
      run_rebuild(listing.path(), original.path(), options.out.path())
  }
}

fn report(exit_code: u8, message: Str) -> u8 {
  io.report(exit_code, "hexed: {system.unquoted_line(message)}")
}

fn main() -> u8 {
  command = cli.read<Command>("hexed") catch e { return cli.report(e) }
  run(command) catch e {
    return match e {
      rebuild.Refused(_) => report(1, "nothing was written")
      OutputIsInput(_) => report(2, "--out would overwrite the input")
      io.Error(error) => report(2, error.unquoted())
    }
  }

  0
}
