// Files, listings and reports that the tests of several subjects use.

pub fn sample() -> List<u8> { concat(["Hello, world!\n", [0; 50], "|a * 2|"]) }

pub const sample_listing = """
  00000000  48 65 6c 6c 6f 2c 20 77  6f 72 6c 64 21 0a 00 00  |Hello, world!...|
  00000010  00 00 00 00 00 00 00 00  00 00 00 00 00 00 00 00  |................| * 3
  00000040  7c 61 20 2a 20 32 7c                              ||a * 2||
  00000047  end, original size 71, checksum 0a055fa9

  """

pub const image =
  "BOOT v1.0 ready\n{"-".repeat(64)}set host=old.example.org port=80filler row here\nend"

pub const image_end = "00000083  end, original size 131, checksum 7c285621\n"

pub fn wrong_original_report(line_number: Int) -> Text {
  "{line_number}: this listing wasn't made from in, or that file has changed"
}
