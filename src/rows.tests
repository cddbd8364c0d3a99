import ./plain { plain_row }

simd fn text_of(offset: Size, bytes: [u8]) -> Text {
  var out = [u8('?'); max_text_size]
  size = if bytes.size == row_size {
    write(offset, load(bytes, 0), edit out)
  } else {
    write_short(offset, bytes, edit out)
  }

  out[..size].utf8_lossy()
}

test "a row looks as it does in hexdump -C" {
  expect text_of(16, concat(["Hello, world!\n", [0, 255]]))
    == "00000010  48 65 6c 6c 6f 2c 20 77  6f 72 6c 64 21 0a 00 ff  |Hello, world!...|"
  expect text_of(0, "abc") == "00000000  61 62 63                                          |abc|"
}

test "every byte is shown correctly in every column" {
  for first in 0..256 {
    bytes = List.filled_by(row_size, k => u8((first + 17 * k) % 256))
    expect text_of(0, bytes) == plain_row(0, bytes)
  }
}

test "an offset grows past 8 digits" {
  offset = (1 << each(0..=56)) - each(0, 1)
  expect text_of(offset, "0123456789abcdef") == plain_row(offset, "0123456789abcdef")
}

test "a row of any size matches the plain version" (offset: Size, row: Row) {
  for size in 1..=row_size {
    expect text_of(offset, row[..size]) == plain_row(offset, row[..size])
  }
}
