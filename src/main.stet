// The command line, the files that it names, and the exit codes.
import cli
import io
import system
import ./dump

// Turns a file into a hexadecimal listing.
type Command =
  | dump(file: cli.FileOrDash, DumpOptions)  // list a file's bytes

data DumpOptions {
  out: cli.File?,  // save the listing here, instead of printing it
}

Command is cli.Cli
DumpOptions is cli.Cli { out as "-o --out LISTING" }

type OutputIsInput {}

fn refuse_overwriting(input: Path?, out: Path?) {
  if input is some(from) and out is some(to) and io.is_same_file(from, to) { fail OutputIsInput {} }
}

fn run_dump(file: Path?, out: Path?) {
  refuse_overwriting(file, out)
  var input = io.reader_or_stdin(file)
  io.save_or_print(out, add => dump.write_listing(edit input, add))
}

fn run(command: Command) {
  match command {
    :dump(file, options) => run_dump(file.path(), options.out?.path())
  }
}

fn report(exit_code: u8, message: Str) -> u8 {
  io.report(exit_code, "hexed: {system.unquoted_line(message)}")
}

fn main() -> u8 {
  command = cli.read<Command>("hexed") catch e { return cli.report(e) }
  run(command) catch e {
    return match e {
      OutputIsInput(_) => report(2, "--out would overwrite the input")
      io.Error(error) => report(2, error.unquoted())
    }
  }

  0
}
