// Files, listings and reports that the tests of several subjects use.

pub fn sample() -> List<u8> { concat(["Hello, world!\n", [0; 50], "|a * 2|"]) }

pub const sample_listing = """
  00000000  48 65 6c 6c 6f 2c 20 77  6f 72 6c 64 21 0a 00 00  |Hello, world!...|
  00000010  00 00 00 00 00 00 00 00  00 00 00 00 00 00 00 00  |................| * 3
  00000040  7c 61 20 2a 20 32 7c                              ||a * 2||
  00000047  end, original size 71, checksum 0a055fa9

  """

pub const image =
  "BOOT v1.0 ready\n{"-".repeat(64)}set host=old.example.org port=80filler row here\nend"

pub const image_end = "00000083  end, original size 131, checksum 7c285621\n"

pub const short_image = "BOOT v1.0 ready\n{"-".repeat(48)}mode=old;port=80trailer"

pub const short_image_listing = """
  00000000  42 4f 4f 54 20 76 31 2e  30 20 72 65 61 64 79 0a  |BOOT v1.0 ready.|
  00000010  2d 2d 2d 2d 2d 2d 2d 2d  2d 2d 2d 2d 2d 2d 2d 2d  |----------------| * 3
  00000040  6d 6f 64 65 3d 6f 6c 64  3b 70 6f 72 74 3d 38 30  |mode=old;port=80|
  00000050  74 72 61 69 6c 65 72                              |trailer|
  00000057  end, original size 87, checksum 197bffaa

  """

pub fn wrong_original_report(line_number: Int) -> Text {
  "{line_number}: this listing wasn't made from in, or that file has changed"
}
