test "a buffer lives until its last reference goes" {
  var buffers = Buffers.new()
  piece = buffers.add([1, 2, 3])
  buffers.retain(piece.buffer)
  buffers.release(piece.buffer)
  expect buffers.view(Piece { ..piece, start: 1, size: 2 }) == [2, 3]
  expect buffers.bytes_held == 3 and buffers.count() == 1

  buffers.release(piece.buffer)
  expect buffers.bytes_held == 0 and buffers.count() == 0
  expect buffers.entries[0].storage.bytes().is_empty()
}

test "a steady turnover of buffers needs no more entries" {
  var buffers = Buffers.new()
  for _ in 0..100 { buffers.release(buffers.add([7]).buffer) }
  expect buffers.entries.size == 1
}
