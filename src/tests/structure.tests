// What a listing needs as a whole: lines that can be read, in order, and then its end line.
import server/scenarios
import ../main { expect_refused, rebuilt, with_file }
import ./samples { sample, sample_listing, short_image, short_image_listing }

test "overlapping offsets are refused, even if the rows have the same bytes" with scenarios {
  with_file(sample(), () => {
    first_row = sample_listing.lines()[0]
    expect_refused("{first_row}\n{sample_listing}", [
      "2: offset 00000000 overlaps the rows above, so expected 00000010",
    ])
    expect_refused(sample_listing.replace("00000010", "0000000f"), [
      "2: offset 0000000f overlaps the rows above, so expected 00000010",
    ])
    expect_refused(sample_listing.replace("00000047", "00000046"), [
      "4: offset 00000046 overlaps the rows above, so expected 00000047",
    ])

    // This is refused at once, and not after 16 TB have been written.
    expect_refused(sample_listing.replace("* 3", "* {1 << 40}"), [
      "3: offset 00000040 overlaps the rows above, so expected 100000000010",
    ])
  })
}

test "a listing with a part missing or a line that's wrong is refused" with scenarios {
  with_file(sample(), () => {
    line = sample_listing.lines()
    expect_refused(line[1..].join("\n"), ["1: offset 00000010 leaves a gap, so expected 00000000"])
    expect_refused(sample_listing.replace(" * 3", ""), [
      "3: offset 00000040 leaves a gap, so expected 00000020",
    ])
    expect_refused(line[..3].join("\n"), ["4: the listing stops without its end line"])
    expect_refused("", ["1: the listing stops without its end line"])
    expect_refused(sample_listing + "47 21 |!|", ["5: the listing goes on after its end line"])
    expect_refused(sample_listing.replace("Hello", "Hi"), [
      "1: the digits and the characters have different numbers of bytes",
    ])
    expect_refused(sample_listing.replace("* 3", "* {1 << 55}"), [
      "2: the count is too large for any file",
    ])
    expect_refused("0".repeat(5000), ["1: the line is too long to be part of a listing"])
  })
}

test "a row in the dump's layout is refused after the end line" with scenarios {
  with_file(short_image, () => {
    row = "00000057  21                                                |!|\n"
    expect_refused(short_image_listing + row, ["6: the listing goes on after its end line"])
  })
}

test "what an editor does to line endings doesn't matter" with scenarios {
  with_file(sample(), () => {
    expect rebuilt("\u{feff}" + sample_listing.replace("\n", "\r\n")) == sample()
    expect rebuilt(sample_listing.replace("\n", " \n\n")) == sample()
    expect rebuilt(sample_listing.trim()) == sample()
  })
}

test "a line may have 4,096 bytes with its ending, and only the first a byte-order mark"
    with scenarios {
  with_file(sample(), () => {
    too_long = "the line is too long to be part of a listing"
    expect rebuilt(" ".repeat(4095) + "\n" + sample_listing + " ".repeat(4096)) == sample()
    expect_refused(" ".repeat(4096) + "\n" + sample_listing, ["1: {too_long}"])
    expect_refused(sample_listing + " ".repeat(4097), ["5: {too_long}"])
    expect_refused("\n\u{feff}{sample_listing}", ["2: expected an offset in hexadecimal"])
  })
}
