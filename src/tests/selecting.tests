// Which rows --range, --find and --find-hex list.
import codec
import server/scenarios { CommandResult, read_file, run_command, start_command }
import ../main { rebuilt, with_file }
import ../plain { Few, Pieces, file_of, plain_matches, plain_partial_listing }
import ./samples { image, image_end }

test "ranges list their rows, whole and once, and the rest is kept" with scenarios {
  with_file(image, () => {
    expect run_command("dump in --range 101+1 --range 0x24..0x31 --range 40..44") == CommandResult {
      stdout: """
        00000000  keep until 00000020
        00000020  2d 2d 2d 2d 2d 2d 2d 2d  2d 2d 2d 2d 2d 2d 2d 2d  |----------------| * 2
        00000040  keep until 00000060
        00000060  6d 70 6c 65 2e 6f 72 67  20 70 6f 72 74 3d 38 30  |mple.org port=80|
        00000070  keep until 00000083
        00000083  end, original size 131, checksum 7c285621

        """,
    }
  })
}

test "a range stops at the file's end" with scenarios {
  with_file(image, () => {
    range = each("0..", "0..131", "15..1000", "1+0x100000000000000")
    expect run_command("dump in --range {range}") == run_command("dump in")
  })
}

test "a wrong range is reported, and nothing is written" with scenarios {
  with_file(image, () => {
    expect run_command("dump in --range 0+1 --range 00000040+16{each("", " -o out")}")
      == CommandResult {
        exit_code: 2,
        stderr: "hexed: --range '00000040+16': a decimal can't start with 0, so put 0x before an offset from a listing\n",
      }

    expect read_file("out") is none
  })
}

test "patterns list every row that they touch, and mix with ranges" with scenarios {
  with_file("", () => {
    expect run_command("dump - --find old.example --range 130.. --find-hex '79 0A'", input: image)
      == CommandResult {
        stdout: """
          00000000  42 4f 4f 54 20 76 31 2e  30 20 72 65 61 64 79 0a  |BOOT v1.0 ready.|
          00000010  keep until 00000050
          00000050  73 65 74 20 68 6f 73 74  3d 6f 6c 64 2e 65 78 61  |set host=old.exa|
          00000060  6d 70 6c 65 2e 6f 72 67  20 70 6f 72 74 3d 38 30  |mple.org port=80|
          00000070  keep until 00000080
          00000080  65 6e 64                                          |end|
          00000083  end, original size 131, checksum 7c285621

          """,
      }
  })
}

test "a row is listed even if only an overlapping occurrence reaches it" with scenarios {
  with_file("..............---...............end", () => {
    expect run_command("dump in --find --") == run_command("dump in --range 0..32")
  })
}

test "a wrong pattern is reported" with scenarios {
  with_file(image, () => {
    expect run_command("dump in --find ''") == CommandResult {
      exit_code: 2,
      stderr: "hexed: --find '': a pattern needs from 1 to 256 bytes\n",
    }

    expect run_command("dump in --find-hex '7 9'") == CommandResult {
      exit_code: 2,
      stderr: "hexed: --find-hex '7 9': expected pairs of hexadecimal digits, with any spaces between the pairs\n",
    }
  })
}

test "a pattern is found wherever a pipe's reads end" with scenarios {
  pattern = List.filled_by(each(2, 17, 256), at => u8('a' + at % 23))
  file = concat([[0; 303], pattern, [0; 290], pattern, [0; 290], pattern])
  with_file("", () => {
    process = start_command("dump - --find-hex {codec.hex(pattern)}")
    for piece in file.chunks(each(1, 16, 100, 271)) {
      process.type_text(piece.utf8_lossy())
      expect process.wait_for_exit(1ms) is none
    }

    process.close_input()
    expect process.wait_for_exit(1m) == 0
    expect process.stdout() == plain_partial_listing(file, plain_matches(file, pattern))
  })
}

test "each option that selects nothing is named, and the listing is still complete" with scenarios {
  with_file(image, () => {
    listing = "00000000  keep until 00000083\n{image_end}"
    stderr = "hexed: --find 'boot' selects nothing\nhexed: --range '131+10' selects nothing\n"
    expect run_command("dump in --find boot --range 131+10")
      == CommandResult { stdout: listing, stderr }
    expect run_command("dump in --find boot -o out --range 131+10") == CommandResult { stderr }
    expect read_file("out") == listing

    // These only select rows that are listed already.
    expect run_command("dump in --range 0.. --find end --find end --range 130+1")
      == run_command("dump in")
  })
}

test "nothing is selected in an empty file" with scenarios {
  with_file("", () => {
    expect run_command("dump in --range 0..") == CommandResult {
      stdout: "00000000  end, original size 0, checksum 00000000\n",
      stderr: "hexed: --range '0..' selects nothing\n",
    }
  })
}

// An option for a generated file. A pattern is taken from the file, so that it's usually found.
type Pick = range(start: u8, size: Few, is_in_rows: Bool) | pattern(start: u8, more: u8)
type Picks = List<Pick> where 1 <= it.size <= 4

// Returns the option, and which of the file's bytes it selects.
fn option_for(pick: Pick, file: [u8]) -> (Text, List<Bool>) {
  match pick {
    :range(start, few, is_in_rows) => {
      size = if is_in_rows { 16 * few } else { few }
      ("--range '{start}+{size}'", List.filled_by(file.size, at => start <= at < start + size))
    }
    :pattern(start, more) => {
      pattern = if file.is_empty() {
        [more]
      } else {
        file[start % file.size..].first_items(Int(more) + 1).list()
      }

      ("--find-hex '{codec.hex(pattern)}'", plain_matches(file, pattern))
    }
  }
}

test "a partial listing matches the plain version, and rebuilds the file" (
  pieces: Pieces,
  picks: Picks,
) with scenarios {
  file = file_of(pieces)
  options = picks.map(pick => option_for(pick, file))
  selected = List.filled_by(file.size, at => options.any(option => option.1[at]))
  listing = plain_partial_listing(file, selected)
  stderr = options
    .filter(option => not option.1.has(true))
    .map(option => "hexed: {option.0} selects nothing\n")
    .join("")
  with_file(file, () => {
    words = options.map(option => option.0).join(" ")
    expect run_command("dump {each("in", "-")} {words}", input: file)
      == CommandResult { stdout: listing, stderr }
    expect rebuilt(listing) == file
  })
}
