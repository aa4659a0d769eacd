// Lemmas for the claims in rope.stet.
part of rope

internal proof fn string_size(buffers: Buffers, pieces: [Piece]) {
  require every piece in pieces { buffers.holds(piece) }

  claim buffers.string(pieces).size == size_of(pieces)
}

internal proof fn piece_in_string(buffers: Buffers, pieces: [Piece], index: Int) {
  require 0 <= index < pieces.size, every piece in pieces { buffers.holds(piece) }

  claim buffers.string(pieces)
    == buffers.string(pieces[..index])
      + buffers.seen_by(pieces[index])
      + buffers.string(pieces[index + 1..])
  claim buffers.string(pieces[..index]).size == size_of(pieces[..index])

  string_size(buffers, pieces[..index])
}

internal proof fn same_string(before: Buffers, after: Buffers, pieces: [Piece]) {
  require every piece in pieces { after.content(piece.buffer) == before.content(piece.buffer) }

  claim after.string(pieces) == before.string(pieces)
}

internal proof fn each_piece_counts(pieces: [Piece]) {
  claim every piece in pieces { pieces_in(pieces, piece.buffer) > 0 }
}

proof fn survivors_are_unchanged(before: Buffers, after: Buffers, pieces: [Piece]) {
  require after.only_freed_since(before), every piece in pieces { before.holds(piece) }
  require every id: BufferId { pieces_in(pieces, id) <= after.reference_count(id) }

  claim after.backs(pieces) and after.string(pieces) == before.string(pieces)

  each_piece_counts(pieces)
}

proof fn front_is_cut(buffers: Buffers, had: [Piece], has: [Piece], size: Int) {
  require buffers.backs(had), had.size > 0, has.size > 0, has == [has[0]] + had[1..], size >= 0
  require has[0].buffer == had[0].buffer, has[0].start == had[0].start + size
  require has[0].size == had[0].size - size

  claim every id: BufferId { pieces_in(has, id) == pieces_in(had, id) }
  claim buffers.backs(has) and size_of(has) == size_of(had) - size
  claim buffers.string(had).size == size_of(had)
  claim buffers.string(has) == buffers.string(had)[size..]

  string_size(buffers, had)
  piece_in_string(buffers, had, 0)
}

proof fn back_is_cut(buffers: Buffers, had: [Piece], has: [Piece], size: Int) {
  spec last = had.size - 1

  require buffers.backs(had), had.size > 0, has.size == had.size, size >= 0
  require has == all_but_last(had) + [has[last]]
  require has[last].buffer == had[last].buffer, has[last].start == had[last].start
  require has[last].size == had[last].size - size

  claim every id: BufferId { pieces_in(has, id) == pieces_in(had, id) }
  claim buffers.backs(has) and size_of(has) == size_of(had) - size
  claim buffers.string(had).size == size_of(had)
  claim buffers.string(has) == buffers.string(had)[..size_of(has)]

  piece_in_string(buffers, had, last)
  piece_in_string(buffers, has, last)
}

// When some pieces are exchanged, any others keep their bytes.
internal proof fn bystanders_are_unchanged(
  before: Buffers,
  after: Buffers,
  had: [Piece],
  has: [Piece],
  others: [Piece],
) {
  require after.exchanged_references(before, had, has),
    every piece in others { before.holds(piece) }
  require every id: BufferId {
    pieces_in(had, id) + pieces_in(others, id) <= before.reference_count(id)
  }

  claim every piece in others { after.content(piece.buffer) == before.content(piece.buffer) }
  claim after.string(others) == before.string(others)
}

proof fn neighbors_merge(
  buffers: Buffers,
  front: [Piece],
  a: Piece,
  b: Piece,
  both: Piece,
  back: [Piece],
) {
  require a.buffer == b.buffer, a.start + a.size == b.start, buffers.holds(b)
  require both.buffer == a.buffer, both.start == a.start, both.size == a.size + b.size

  claim buffers.string(front + [both] + back) == buffers.string(front + [a, b] + back)
}
