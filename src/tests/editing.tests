// What an edit to a row does, and the report when its two columns disagree.
import server/scenarios { CommandResult, read_file_bytes, run_command, write_file }
import ../main { expect_refused, rebuilt, with_file }
import ../plain {
  Few, long_file, plain_byte, plain_character, plain_columns, plain_listing, plain_unclear_dot,
}
import ./samples { sample, sample_listing, short_image, short_image_listing }

test "an edit in either column, or in both, changes just that byte" with scenarios {
  with_file(sample(), () => {
    expected = sample().replace("Hello", "Jello")
    expect rebuilt(sample_listing.replace("48 65", "4A 65")) == expected
    expect rebuilt(sample_listing.replace("Hello", "Jello")) == expected
    expect rebuilt(sample_listing.replace("Hello", "Jello").replace("48 65", "4a 65")) == expected
  })
}

test "an edit to a folded row changes all of its copies, unless the fold is split" with scenarios {
  with_file([0; 48], () => {
    dumped = run_command("dump in").stdout
    changed = concat(["X", [0; 15]])
    expect rebuilt(dumped.replace("|.", "|X")) == changed.repeat(3)

    row = dumped["00000000".size..dumped.find('*') else 0]
    split = "* 2\n00000020{row.replace("|.", "|X")}"
    expect rebuilt(dumped.replace("* 3", split)) == concat([[0; 32], changed])
  })
}

test "a file can be made longer or shorter at its end" with scenarios {
  with_file(sample(), () => {
    longer = sample_listing.replace("00000047", "47 21 |!| * 5000\n13cf")
    expect rebuilt(longer) == concat([sample(), "!".repeat(5000)])

    last_row = sample_listing.lines()[2]
    shorter = sample_listing.replace(last_row, "").replace("* 3", "* 2").replace("00000047", "30")
    expect rebuilt(shorter) == sample()[..48]
  })
}

test "a listing from an earlier version may split a fold and shorten the file" with scenarios {
  with_file(short_image, () => {
    _ = rebuilt("""
      00000000  42 4f 4f 54 20 76 31 2e  30 20 72 65 61 64 79 0a  |BOOT v1.0 ready.|
      00000010  2d 2d 2d 2d 2d 2d 2d 2d  2d 2d 2d 2d 2d 2d 2d 2d  |=---------------| * 2
      00000030  2d 2d 2d 2d 2d 2d 2d 2d  2d 2d 2d 2d 2d 2d 2d 2d  |----------------|
      00000040  6d 6f 64 65 3d 6f 6c 64                           |mode=new|
      00000048  end, original crc32 793e64c5

      """)
    expect run_command("dump out").stdout == """
      00000000  42 4f 4f 54 20 76 31 2e  30 20 72 65 61 64 79 0a  |BOOT v1.0 ready.|
      00000010  3d 2d 2d 2d 2d 2d 2d 2d  2d 2d 2d 2d 2d 2d 2d 2d  |=---------------| * 2
      00000030  2d 2d 2d 2d 2d 2d 2d 2d  2d 2d 2d 2d 2d 2d 2d 2d  |----------------|
      00000040  6d 6f 64 65 3d 6e 65 77                           |mode=new|
      00000048  end, original size 72, checksum eca10580

      """
  })
}

test "short rows may be typed by hand, and a fold may be stretched past the end" with scenarios {
  with_file("abcdefgh", () => {
    _ = rebuilt("""
      0 61 62 63 64 |a| #|
      4\t4A |e|
      5 66 |X| * 13
      00000012  end, original size 8, checksum 441eab80

      """)
    expect run_command("dump out").stdout == """
      00000000  61 7c 20 23 4a 58 58 58  58 58 58 58 58 58 58 58  |a| #JXXXXXXXXXXX|
      00000010  58 58                                             |XX|
      00000012  end, original size 18, checksum c910a259

      """
  })
}

test "every row whose columns disagree is reported" with scenarios {
  with_file(sample(), () => {
    listing = sample_listing.replace("48 65", "48 61").replace("Hello", "Hullo")
    expect_refused(listing.replace("32 7c", "33 7c").replace("* 2|", "* 4|"), [
      "1: in row 00000000, byte 00000001 has the digits 61, but the character 'u', which is 75",
      "3: in row 00000040, byte 00000045 has the digits 33, but the character '4', which is 34",
    ])
  })
}

test "a row that disagrees is reported below another, with a fold between them" with scenarios {
  with_file(short_image, () => {
    listing = short_image_listing.replace("76 31", "76 32").replace("v1", "v3")
    expect_refused(listing.replace("38 30", "38 31").replace("=80", "=82"), [
      "1: in row 00000000, byte 00000006 has the digits 32, but the character '3', which is 33",
      "3: in row 00000040, byte 0000004f has the digits 31, but the character '2', which is 32",
    ])
  })
}

test "a report has the right line number, far into a listing" with scenarios {
  with_file(long_file(), () => {
    listing = run_command("dump in").stdout
    number = listing.lines().size - 1
    row = listing.lines()[number - 1]
    expect_refused(listing.replace(row, "30d40 00 01 00 |.!.|"), [
      "{number}: in row 00030d40, byte 00030d41 has the digits 01, but the character '!', which is 21",
    ])
  })
}

// With so few values, an edit often matches the original or the other column.
table Value | byte: u8 {
  zero      | 0
  high      | 0xff
  dot       | '.'
  bar       | '|'
  letter    | 'a'
}

// A run of rows that are all the same, and what's typed over it.
data EditedRun { bytes: [Value; 16], count: Few, edits: List<Edit> }
data Edit { index: u8, digits: Value?, character: Value? }
type EditedRuns = List<EditedRun> where it.size <= 6

test "generated edits do what the plain version says" (runs: EditedRuns) with scenarios {
  var file = List<u8>(), listing = "", expected = List<u8>(), conflicts = List<Text>()
  for number, edited in runs {
    row = edited.bytes.map(value => value.byte)
    var digits = copy row, characters = row.map(plain_character)
    for change in edited.edits {
      if change.digits is some(value) { digits[change.index % 16] = value.byte }
      if change.character is some(value) {
        characters[change.index % 16] = plain_character(value.byte)
      }
    }

    merged =
      List.filled_by(16, k => plain_byte(row[k], digits[k], characters[k])).filter_map(byte => byte)
    if merged.size < 16 or plain_unclear_dot(row, digits, characters) is not none {
      conflicts.push("hexed: listing:{number + 1}: in row {file.size.hex(8)}")
    }

    listing.add(plain_columns(file.size, digits, characters))
    listing.add(if edited.count > 1 { " * {edited.count}\n" } else { "\n" })
    file.append(row.repeat(edited.count))
    expected.append(merged.repeat(edited.count))
  }

  listing.add(plain_listing(file).lines().last() else panic("a listing has an end line"))
  with_file(file, () => {
    write_file("listing", listing)
    outcome = run_command("rebuild listing in -o out")
    if conflicts.is_empty() {
      expect outcome == CommandResult {}
      expect read_file_bytes("out") == expected
    } else {
      expect outcome.exit_code == 1
      expect outcome.stderr.lines().map(line => copy line.cut(',').0)
        == conflicts + ["hexed: nothing was written"]
      expect read_file_bytes("out") is none
    }
  })
}
