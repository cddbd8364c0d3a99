// Comments, which never change the file.
import server/scenarios { CommandResult, read_file, read_file_bytes, run_command, write_file }
import ../main { expect_refused, rebuilt, with_file }
import ../plain { Pieces, file_of, plain_listing }
import ./samples { image, image_end }

test "comments may come before, among and after the lines of a partial listing" with scenarios {
  with_file(image, () => {
    write_file(
      "edited.hex",
      """
        # Move to the new server.
        #
        00000000  keep until 00000050  # the header
        00000050  73 65 74 20 68 6f 73 74  3d 6f 6c 64 2e 65 78 61  |set host=new.exa|  # was old
          \t# 00000050  73 65 74 20 68 6f 73 74  3d 6f 6c 64 2e 65 78 61  |set host=old.exa|
        00000060  keep until 00000083#the rest
        00000083  end, original size 131, checksum 7c285621 # version 1.0
        # Checked on the bench.

        """,
    )
    expect run_command("rebuild edited.hex in -o new") == CommandResult {}
    expect read_file("new") == image.replace("old", "new")
    expect run_command("dump new").stdout
      .ends_with("00000083  end, original size 131, checksum f08fb931\n")
  })
}

test "a comment may hold any text, even a copy of the old row" with scenarios {
  with_file(image, () => {
    listing = """
      \u{feff}# Révision 2\t→ bannière
      00000000  42 4f 4f 54 20 76 32 2e  30 20 72 65 61 64 79 0a  |BOOT v1.0 ready.|# was 00000000  42 4f 4f 54 20 76 31 2e  30 20 72 65 61 64 79 0a  |BOOT v1.0 ready.|
      00000010  2d 2d 2d 2d 2d 2d 2d 2d  2d 2d 2d 2d 2d 2d 2d 2d  |=---------------| * 2#5 on the list
      00000030  2d 2d 2d 2d 2d 2d 2d 2d  2d 2d 2d 2d 2d 2d 2d 2d  |----------------| * 2 # flags A|B * 3
      00000050  73 65 74 20 68 6f 73 74  3d 6f 6c 64 2e 65 78 61  |set host=old.exa| # * 2
      00000060  6d 70 6c 65 2e 6f 72 67  20 70 6f 72 74 3d 38 30  |mple.org port=80| ## port
      00000070  66 69 6c 6c 65 72 20 72  6f 77 20 68 65 72 65 0a  |filler row here.|
      00000080  65 6e 64                                          |end| #
      00000083  end, original size 131, checksum 7c285621#1
      """
    expect rebuilt(listing.replace("\n", "\r\n"))
      == concat(["BOOT v2.0 ready\n", "={"-".repeat(15)}".repeat(2), image[0x30..]])
    expect run_command("dump out").stdout
      .ends_with("00000083  end, original size 131, checksum 8ae9a4f4\n")
  })
}

test "line numbers count comments, and a row that's commented out leaves a gap" with scenarios {
  with_file(image, () => {
    row = "00000050  73 65 74 20 68 6f 73 74  3d 6f 6c 64 2e 65 78 61  |set host=old.exa|"
    (first, last) = ("00000000  keep until 00000050\n", "00000060  keep until 00000083\n")
    mistyped = row.replace("3d 6f", "3d 78").replace("old", "new")
    expect_refused(
      "# Two notes,\n# and then a mistake.\n{first}{mistyped}  # was old\n{last}{image_end}",
      ["4: in row 00000050, byte 00000059 has the digits 78, but the character 'n', which is 6e"],
    )
    expect_refused("{first}# {row}\n{last}{image_end}", [
      "3: offset 00000060 leaves a gap, so expected 00000050",
    ])
    expect_refused("{first}{row}\n{last}# {image_end}", [
      "5: the listing stops without its end line",
    ])
  })
}

test "the limit for a line includes its comment" with scenarios {
  with_file(image, () => {
    keep = "00000000  keep until 00000083"
    too_long = "the line is too long to be part of a listing"
    expect rebuilt("{keep}\n{"# ".pad_end(4095, 'x')}\n{image_end}") == image.bytes
    expect rebuilt("{"{keep} # ".pad_end(4095, 'x')}\n{image_end}") == image.bytes
    expect_refused("{keep}\n{"# ".pad_end(each(4096, 5000), 'x')}\n{image_end}", ["2: {too_long}"])
    expect_refused("{"{keep} # ".pad_end(4096, 'x')}\n{image_end}", ["1: {too_long}"])
  })
}

// A comment on one of a listing's lines, or else on a new line above it.
data Comment { line: u8, is_above: Bool, is_spaced: Bool, text: List<u8> }
type Comments = List<Comment> where it.size <= 6

test "generated comments never change the file" (pieces: Pieces, comments: Comments)
    with scenarios {
  file = concat(["#|# * 2|#| #|", file_of(pieces)])
  var all_lines = plain_listing(file).split('\n').map(line => copy line.bytes)
  for comment in comments {
    at = comment.line % all_lines.size
    if comment.is_above { all_lines.insert(at, []) }
    all_lines[at].extend(if comment.is_spaced { " \t#" } else { "#" })
    all_lines[at].extend(comment.text.first_items(600).replace("\n", "|"))
  }

  with_file(file, () => {
    listing = all_lines.join("\n".bytes)
    write_file("listing", listing)
    expect run_command("rebuild {each("listing", "-")} in -o out", input: listing)
      == CommandResult {}
    expect read_file_bytes("out") == file
  })
}
