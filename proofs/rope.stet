// Lemmas for the claims in rope.stet.
part of rope

// Positions wrap, but no string is long enough for their differences to.
proof fn positions_count_bytes(rope: Rope, index: Int) {
  require rope.is_sound(), size_of(rope.pieces()) <= max_size, index < rope.pieces().size

  claim if rope is :chain(Chain { links, .. }) and index >= 0 {
    links.items()[index].position -% links.items()[0].position == size_of(rope.pieces()[..index])
      and links.items()[index].end() -% links.items()[0].position
        == size_of(rope.pieces()[..index + 1])
  }

  if index > 0 { positions_count_bytes(rope, index - 1) }
}

internal proof fn string_size(buffers: Buffers, pieces: [Piece]) {
  require every piece in pieces { buffers.holds(piece) }

  claim buffers.string(pieces).size == size_of(pieces)
}

internal proof fn piece_in_string(buffers: Buffers, pieces: [Piece], index: Int) {
  require 0 <= index < pieces.size, every piece in pieces { buffers.holds(piece) }

  claim buffers.string(pieces)
    == buffers.string(pieces[..index])
      + buffers.seen_by(pieces[index])
      + buffers.string(pieces[index + 1..])
  claim buffers.string(pieces[..index]).size == size_of(pieces[..index])

  string_size(buffers, pieces[..index])
}

internal proof fn same_string(before: Buffers, after: Buffers, pieces: [Piece]) {
  require every piece in pieces { after.content(piece.buffer) == before.content(piece.buffer) }

  claim after.string(pieces) == before.string(pieces)
}

internal proof fn each_piece_counts(pieces: [Piece]) {
  claim every piece in pieces { pieces_in(pieces, piece.buffer) > 0 }
}

proof fn survivors_are_unchanged(before: Buffers, after: Buffers, pieces: [Piece]) {
  require after.only_freed_since(before), every piece in pieces { before.holds(piece) }
  require every id: BufferId { pieces_in(pieces, id) <= after.reference_count(id) }

  claim after.backs(pieces) and after.string(pieces) == before.string(pieces)

  each_piece_counts(pieces)
}

// When some pieces are exchanged, any others keep their bytes.
internal proof fn bystanders_are_unchanged(
  before: Buffers,
  after: Buffers,
  had: [Piece],
  has: [Piece],
  others: [Piece],
) {
  require after.exchanged_references(before, had, has),
    every piece in others { before.holds(piece) }
  require every id: BufferId {
    pieces_in(had, id) + pieces_in(others, id) <= before.reference_count(id)
  }

  claim every piece in others { after.content(piece.buffer) == before.content(piece.buffer) }
  claim after.string(others) == before.string(others)
}

proof fn one_piece_written(
  before: Buffers,
  after: Buffers,
  pieces: [Piece],
  index: Int,
  written: Piece,
  offset: Int,
  bytes: [u8],
) {
  require before.backs(pieces),
    0 <= index < pieces.size,
    after.exchanged(before, [pieces[index]], [written])
  require after.holds(written), 0 <= offset, offset + bytes.size <= pieces[index].size
  require after.seen_by(written) == overwritten(before.seen_by(pieces[index]), offset, bytes)

  spec now = pieces.with_item_at(index, written)
  claim after.backs(now) and after.exchanged(before, pieces, now)
  claim after.string(now)
    == overwritten(before.string(pieces), size_of(pieces[..index]) + offset, bytes)

  (front, back) = (pieces[..index], pieces[index + 1..])
  bystanders_are_unchanged(before, after, [pieces[index]], [written], front)
  bystanders_are_unchanged(before, after, [pieces[index]], [written], back)
  piece_in_string(before, pieces, index)
  piece_in_string(after, now, index)
}

proof fn writes_add_up(whole: [u8], at: Int, bytes: [u8], done: Int, more: Int) {
  require 0 <= at, at + bytes.size <= whole.size, 0 <= done, 0 <= more, done + more <= bytes.size

  claim overwritten(overwritten(whole, at, bytes[..done]), at + done, bytes[done..done + more])
    == overwritten(whole, at, bytes[..done + more])
}

proof fn neighbors_merge(
  buffers: Buffers,
  front: [Piece],
  a: Piece,
  b: Piece,
  both: Piece,
  back: [Piece],
) {
  require a.buffer == b.buffer, a.start + a.size == b.start, buffers.holds(b)
  require both.buffer == a.buffer, both.start == a.start, both.size == a.size + b.size

  claim buffers.string(front + [both] + back) == buffers.string(front + [a, b] + back)
}
