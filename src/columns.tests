import ./lines

test merge_byte {
  'A', 'A', 'A'  => 'A'
  0, 0, '.'      => 0
  'A', 'B', 'A'  => 'B'
  'A', 'A', 'B'  => 'B'
  'A', 'B', 'B'  => 'B'
  'A', 'B', 'C'  => none
  'A', 'A', '.'  => '.'  // A dot that's typed is a real dot,
  'A', 0, '.'    => 0    // unless the digits say which unprintable byte it stands for.
  'A', 'B', '.'  => none
  0, 1, 'A'      => none
  0, 'B', '.'    => 'B'
  none, 'A', 'A' => 'A'
  none, 0, '.'   => 0
  none, 'A', '.' => none
}

fn merged(original: [u8], line: Str) -> List<u8> {
  :row(listed) = lines.parse(line) else panic("the test's line is a row")
  row = merge_row(original, listed)
  copy row[..listed.size]
}

test "one row can have edits in both columns" {
  expect merged("abc", "0 58 62 63 |abZ|") == "XbZ".bytes
  expect merged("a", "0 61 62 |Xb|") == "Xb".bytes
}

test "a conflict names the first byte that disagrees" {
  expect merged("abc", "0 61 58 58 |aYZ|") fails Conflict { index: 1, digits: 'X', character: 'Y' }
}
