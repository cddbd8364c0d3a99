data Fold { row: List<u8> where 1 <= it.size <= 16, count: u8 }
type Small = Int where 1 <= it <= 100

test "an output passes on folded rows in order, in whole blocks" (
  folds: List<Fold>,
  start: u8,
  block_size: Small,
) {
  var output = Output(Sent.nothing_at(start), block_size), written = List<u8>()
  for fold in folds {
    output.repeat(fold.row, fold.count, (at, block) => {
      expect at == start + written.size and (at + block.size) % block_size == 0
      written.extend(block)
    })
  }

  output.finish((at, block) => {
    expect at == start + written.size
    written.extend(block)
  })

  expect written == folds.flat_map(fold => fold.row.repeat(fold.count))
}

test "an output passes on pieces of any size in order, in whole blocks" (
  pieces: List<List<u8>>,
  start: u8,
  block_size: Small,
) {
  var output = Output(Sent.nothing_at(start), block_size), written = List<u8>()
  for piece in pieces {
    output.add(piece, (at, block) => {
      expect at == start + written.size and (at + block.size) % block_size == 0
      written.extend(block)
    })
  }

  output.finish((_, block) => written.extend(block))
  expect written == pieces.flatten()
}
