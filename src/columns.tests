import ./lines
import ./plain { plain_unclear_dot }

test merge_byte {
  'A', 'A', 'A'  => 'A'
  0, 0, '.'      => 0
  'A', 'B', 'A'  => 'B'
  'A', 'A', 'B'  => 'B'
  'A', 'B', 'B'  => 'B'
  'A', 'B', 'C'  => none
  'A', 'A', '.'  => '.'  // A dot that's typed is a real dot,
  'A', 0, '.'    => 0    // unless the digits say which unprintable byte it stands for.
  'A', 'B', '.'  => none
  0, 1, 'A'      => none
  0, 'B', '.'    => 'B'
  none, 'A', 'A' => 'A'
  none, 0, '.'   => 0
  none, 'A', '.' => none
}

fn merged(original: [u8], line: Str) -> List<u8> {
  :row(parsed) = lines.parse(line) else panic("the test's line is a row")
  row = merge_row(original, parsed)
  copy row[..parsed.size]
}

test "one row can have edits in both columns" {
  expect merged("abc", "0 58 62 63 |abZ|") == "XbZ".bytes
  expect merged("a", "0 61 62 |Xb|") == "Xb".bytes
}

test "a conflict names the first byte that disagrees" {
  expect merged("abc", "0 61 58 58 |aYZ|") fails :disagreement(1, 'X', 'Y')
}

test "a dot is unclear if it's first on its row, or follows another character" {
  expect merged([0, 0], "0 00 00 |.a|") fails :unclear_dot(0, 0)
  expect merged(['x', 0xff, 0], "0 78 ff 00 |x.a|") fails :unclear_dot(1, 0xff)
  expect merged([0; 5], "0 00 00 00 00 00 |a.b.c|") fails :unclear_dot(1, 0)
  expect merged([0; 3], "0 00 00 00 |..a|") == [0, 0, 'a']
  expect merged(['.', 0, 0], "0 2e 00 00 |..a|") == ['.', 0, 'a']
}

test "a dot is clear with new digits, beside a printable byte or at the original's end" {
  expect merged([0, 0], "0 2e 00 |.a|") == ".a".bytes
  expect merged([0, 0], "0 01 00 |.a|") == [1, 'a']
  expect merged([0, 0], "0 00 61 |.a|") == [0, 'a']
  expect merged([0, 'x'], "0 00 78 |.a|") == [0, 'a']
  expect merged([each('.', 'x'), 0], "0 2e 00 |.a|") == ".a".bytes
  expect merged([0], "0 00 61 |.a|") == [0, 'a']
}

test "a row with an unclear dot and a disagreement is reported for the disagreement" {
  expect merged([0; 3], "0 00 00 41 |.aB|") fails :disagreement(2, 'A', 'B')
}

test "the vector code finds the dots that the plain version does, in any lane" {
  // The original, the digits and the character of each kind of byte.
  kinds: [[u8; 3]; 6] = [
    [0, 0, '.'],
    [0, 0, 'a'],
    [0, 1, '.'],
    [0, 'a', 'a'],
    ['.', '.', '.'],
    ['x', 'x', 'a'],
  ]
  for at in 0..row_size {
    for n in 0..6 * 6 * 6 {
      var original = [u8('x'); row_size], digits = copy original, characters = copy original
      for k, kind in [n % 6, n / 6 % 6, n / 36] {
        lane = (at + k) % row_size
        (original[lane], digits[lane], characters[lane]) =
          (kinds[kind][0], kinds[kind][1], kinds[kind][2])
      }

      dot = plain_unclear_dot(original, digits, characters)
      expect find_unclear_dot(original, digits, characters) == dot
      expect has_unclear_dot(original, digits, characters) == (dot is not none)
    }
  }
}
