// Lemmas for the claims in writing.stet.
part of rope

proof fn one_piece_written(
  before: Buffers,
  after: Buffers,
  pieces: [Piece],
  index: Int,
  written: Piece,
  offset: Int,
  bytes: [u8],
) {
  require before.backs(pieces),
    0 <= index < pieces.size,
    after.exchanged(before, [pieces[index]], [written])
  require after.holds(written), 0 <= offset, offset + bytes.size <= pieces[index].size
  require after.seen_by(written) == overwritten(before.seen_by(pieces[index]), offset, bytes)

  spec now = pieces.with_item_at(index, written)
  claim after.backs(now) and after.exchanged(before, pieces, now)
  claim after.string(now)
    == overwritten(before.string(pieces), size_of(pieces[..index]) + offset, bytes)

  (front, back) = (pieces[..index], pieces[index + 1..])
  bystanders_are_unchanged(before, after, [pieces[index]], [written], front)
  bystanders_are_unchanged(before, after, [pieces[index]], [written], back)
  piece_in_string(before, pieces, index)
  piece_in_string(after, now, index)
}

proof fn writes_add_up(whole: [u8], at: Int, bytes: [u8], done: Int, more: Int) {
  require 0 <= at, at + bytes.size <= whole.size, 0 <= done, 0 <= more, done + more <= bytes.size

  claim overwritten(overwritten(whole, at, bytes[..done]), at + done, bytes[done..done + more])
    == overwritten(whole, at, bytes[..done + more])
}

proof fn earlier_pieces_are_skipped(
  buffers: Buffers,
  pieces: [Piece],
  at: Int,
  size: Int,
  index: Int,
  offset: Int,
) {
  require size == 0 or is_location(pieces, at, index, offset), 0 <= index <= pieces.size

  claim copied_by_write(buffers, pieces, at, size, [])
    == copied_by_write(buffers, pieces[index..], offset, size, [])

  decreases index

  if size != 0 and index > 0 {
    earlier_pieces_are_skipped(buffers, pieces[1..], at - pieces[0].size, size, index - 1, offset)
  }
}

// One step of `copied_by_write`, for a write that starts in the first piece.
proof fn first_piece_is_written(
  buffers: Buffers,
  pieces: [Piece],
  at: Int,
  size: Int,
  departed: [BufferId],
) {
  require pieces.size > 0, 0 <= at < pieces[0].size, size > 0

  spec piece = pieces[0]
  spec written = min(size, piece.size - at)
  spec now_departed = if block_start(at) == 0 { departed + [piece.buffer] } else { departed }
  claim copied_by_write(buffers, pieces, at, size, departed)
    == if buffers.reference_count(piece.buffer) - departed.count_of(piece.buffer) > 1 {
      block_end(piece, at + written)
        - block_start(at)
        + copied_by_write(buffers, pieces[1..], 0, size - written, now_departed)
    } else {
      copied_by_write(buffers, pieces[1..], 0, size - written, departed)
    }
}

// What a write copies depends only on the pieces' shape, and on the references that are left.
internal proof fn same_shape_copies_the_same(
  buffers: Buffers,
  pieces: [Piece],
  departed: [BufferId],
  other_buffers: Buffers,
  other_pieces: [Piece],
  other_departed: [BufferId],
  at: Int,
  size: Int,
) {
  require have_the_same_shape(pieces, other_pieces)
  require every piece in pieces {
    buffers.reference_count(piece.buffer) - departed.count_of(piece.buffer)
      == other_buffers.reference_count(piece.buffer) - other_departed.count_of(piece.buffer)
  }

  claim copied_by_write(buffers, pieces, at, size, departed)
    == copied_by_write(other_buffers, other_pieces, at, size, other_departed)

  decreases pieces.size

  if pieces.first() is some(piece) {
    departs = at < piece.size
      and block_start(at) == 0
      and buffers.reference_count(piece.buffer) - departed.count_of(piece.buffer) > 1
    same_shape_copies_the_same(
      buffers,
      pieces[1..],
      if departs { departed + [piece.buffer] } else { departed },
      other_buffers,
      other_pieces[1..],
      if departs { other_departed + [piece.buffer] } else { other_departed },
      max(at - piece.size, 0),
      if at >= piece.size { size } else { at + size - piece.size },
    )
  }
}

proof fn copies_add_up(
  before: Buffers,
  after: Buffers,
  pieces: [Piece],
  later: [Piece],
  at: Int,
  written: Int,
  size: Int,
) {
  require pieces.size > 0, 0 <= at < pieces[0].size, size > 0
  require written == min(size, pieces[0].size - at), written == size or later == pieces[1..]
  require every piece in pieces { before.holds(piece) }
  require if before.reference_count(pieces[0].buffer) > 1 {
    has_copied_blocks(before, after, pieces[0], at, written)
  } else {
    after.bytes_held == before.bytes_held
      and every id: BufferId { after.reference_count(id) == before.reference_count(id) }
  }

  claim after.bytes_held + copied_by_write(after, later, 0, size - written, [])
    == before.bytes_held + copied_by_write(before, pieces, at, size, [])

  if written < size {
    id = pieces[0].buffer
    departed: [BufferId] = if before.reference_count(id) > 1 and block_start(at) == 0 {
      [id]
    } else {
      []
    }

    same_shape_copies_the_same(before, later, departed, after, later, [], 0, size - written)
  }
}
