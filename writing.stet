// Overwriting a rope's bytes, and copying the blocks of a shared piece first.
part of rope

// A write copies a shared piece in blocks of this size, counted from the piece's own start.
const block_size = 4096

internal fn Rope.write(edit self, edit buffers: Buffers, at: Size, bytes: [u8]) {
  spec had = (old self).pieces()
  spec whole = (old buffers).string(had)

  proved require @is_valid(buffers) and at + bytes.size <= size_of(had)

  claim @is_valid(buffers) and buffers.exchanged(old buffers, had, @pieces())
  claim size_of(@pieces()) == size_of(had)
  claim buffers.string(@pieces()) == overwritten(whole, at, bytes)
  claim buffers.bytes_held
    == old buffers.bytes_held + copied_by_write(old buffers, had, at, bytes.size, [])
  claim buffers.bytes_held <= old buffers.bytes_held + bytes.size + 2 * (block_size - 1)
  claim if bytes.is_empty() { buffers.only_freed_since(old buffers) }
  claim terminates

  if bytes.is_empty() { return }
  proof string_size(buffers, had)

  // Most strings are one piece, and a write in place then needs no search and no loop.
  if self is :single(piece) and not buffers.is_shared(piece.buffer) {
    buffers.write(piece, at, bytes)
    return
  }

  var rest = bytes
  var (index, offset) = @locate(at)
  proof earlier_pieces_are_skipped(buffers, had, at, bytes.size, index, offset)
  while not rest.is_empty() {
    spec done = bytes.size - rest.size

    invariant done >= 0 and rest == bytes[done..] and size_of(@pieces()) == size_of(had)
    invariant @is_valid(buffers) and buffers.exchanged(old buffers, had, @pieces())
    invariant buffers.string(@pieces()) == overwritten(whole, at, bytes[..done])
    invariant if not rest.is_empty() { is_location(@pieces(), at + done, index, offset) }
    invariant if done == 0 { buffers.bytes_held == old buffers.bytes_held } else { offset == 0 }

    // Only the first and the last block can have bytes that aren't written.
    invariant buffers.bytes_held - old buffers.bytes_held
      <= done + if rest.is_empty() { 2 * (block_size - 1) } else { block_size - 1 }

    // What has been copied and what will be add up to the write's need.
    invariant 0 <= index <= @pieces().size
    invariant buffers.bytes_held
        + copied_by_write(buffers, @pieces()[index..], offset, rest.size, [])
      == old buffers.bytes_held + copied_by_write(old buffers, had, at, bytes.size, [])
    decreases rest.size

    spec (found, ahead, first_offset) = (buffers, @pieces()[index..], offset)
    var piece = @piece(index)
    size = min(piece.size - offset, rest.size)
    if buffers.is_shared(piece.buffer) {
      (index, offset) = @copy_blocks(edit buffers, index, offset, size)
      piece = @piece(index)
    }

    spec (pieces, before) = (@pieces(), buffers)
    buffers.write(piece, offset, rest[..size])
    proof one_piece_written(before, buffers, pieces, index, piece, offset, rest[..size])
    proof writes_add_up(whole, at, bytes, bytes.size - rest.size, size)
    proof copies_add_up(
      found,
      buffers,
      ahead,
      @pieces()[index + 1..],
      first_offset,
      size,
      rest.size,
    )
    rest = rest[size..]
    index += 1
    offset = 0
  }
}

// How many bytes a write of this size would copy, and so add to the memory held.
internal fn Rope.write_need(self, buffers: Buffers, at: Size, size: Size) -> Size {
  proved require @is_valid(buffers) and at + size <= size_of(@pieces())

  claim result == copied_by_write(buffers, @pieces(), at, size, [])

  // A piece that's copied whole leaves its buffer, and then a later one may have that to itself.
  var departures = Map<BufferId, Int>(), need = 0, left = size
  var (index, offset) = @locate(at)
  spec var departed: [BufferId] = []
  proof earlier_pieces_are_skipped(buffers, @pieces(), at, size, index, offset)
  while left > 0 {
    invariant 0 <= left <= size and 0 <= index <= @pieces().size
    invariant if left > 0 { is_location(@pieces(), at + size - left, index, offset) }
    invariant 0 <= need <= size_of(@pieces()[..index]) and departed.size <= index
    invariant if left > 0 {
      every id: BufferId { (departures.get(id) else 0) == departed.count_of(id) }
    }

    invariant need + copied_by_write(buffers, @pieces()[index..], offset, left, departed)
      == copied_by_write(buffers, @pieces(), at, size, [])

    proof first_piece_is_written(buffers, @pieces()[index..], offset, left, departed)
    piece = @piece(index)
    written = min(piece.size - offset, left)
    left -= written
    if buffers.references(piece.buffer) - (departures.get(piece.buffer) else 0) > 1 {
      (start, end) = blocks_touched(piece, offset, written)
      need += end - start
      if left > 0 and start == 0 { departures.increment(piece.buffer) }
      spec departed = if start == 0 { departed + [piece.buffer] } else { departed }
    }

    index += 1
    offset = 0
  }

  need
}

// The start and end in a piece of the blocks that hold `size` of its bytes, from `offset` on.
fn blocks_touched(piece: Piece, offset: Size, size: Size) -> (Size, Size) {
  proved require size > 0 and offset + size <= piece.size

  claim result.0 == block_start(offset) and result.1 == block_end(piece, offset + size)

  (offset - offset % block_size, min((offset + size).round_up(block_size), piece.size))
}

// Moves the blocks that hold `size` bytes of a piece, from `offset` on, to a buffer of their own,
// and leaves the rest of it where it is. Returns the new index and offset of those bytes.
fn Rope.copy_blocks(
  edit self,
  edit buffers: Buffers,
  index: Size,
  offset: Size,
  size: Size,
) -> (Size, Size) {
  spec had = (old self).pieces()

  proved require @is_valid(buffers) and index < had.size
  proved require size > 0 and offset + size <= had[index].size
  proved require buffers.reference_count(had[index].buffer) > 1

  claim has_copied_blocks(old buffers, buffers, had[index], offset, size)
  claim if offset + size == had[index].size { @pieces()[result.0 + 1..] == had[index + 1..] }
  claim @has_the_string_of(buffers, old self, old buffers)
  claim is_location(@pieces(), size_of(had[..index]) + offset, result.0, result.1)
  claim buffers.reference_count(@pieces()[result.0].buffer) == 1
  claim buffers.bytes_held <= old buffers.bytes_held + @pieces()[result.0].size

  // Less than a block is copied on either side of those bytes, and nothing beyond the piece.
  claim result.1 <= min(block_size - 1, offset)
  claim 0
    <= @pieces()[result.0].size - (result.1 + size)
    <= min(block_size - 1, had[index].size - (offset + size))

  (start, end) = blocks_touched(@piece(index), offset, size)
  if end < @piece(index).size { @cut_piece(edit buffers, index, end) }
  if start > 0 { @cut_piece(edit buffers, index, start) }
  blocks = index + Int(start > 0)
  spec (pieces, before) = (@pieces(), buffers)
  copied = buffers.unshare(@piece(blocks))
  @repoint(blocks, copied)
  proof one_piece_written(before, buffers, pieces, blocks, copied, 0, [])
  (blocks, offset - start)
}

// Makes two pieces of one, which both stay in its buffer.
fn Rope.cut_piece(edit self, edit buffers: Buffers, index: Size, at: Size) {
  spec had = (old self).pieces()

  proved require @is_valid(buffers) and index < had.size and 0 < at < had[index].size

  claim @has_the_string_of(buffers, old self, old buffers) and buffers.only_freed_since(old buffers)
  claim @pieces().size == had.size + 1 and @pieces()[..index] == had[..index]
  claim @pieces()[index].size == at and @pieces()[index + 1].size == had[index].size - at
  claim @pieces()[index + 2..] == had[index + 1..] and buffers.bytes_held == old buffers.bytes_held
  claim @pieces()[index].buffer == had[index].buffer
    and @pieces()[index + 1].buffer == had[index].buffer
  claim every id: BufferId {
    buffers.reference_count(id) == (old buffers).reference_count(id) + Int(id == had[index].buffer)
  }

  piece = @piece(index)
  (first, second) = (piece.part(0, at), piece.part(at, piece.size - at))
  buffers.retain(piece.buffer)
  @replace_with_two(index, first, second)
  prove had == had[..index] + [piece] + had[index + 1..]
  proof neighbors_merge(old buffers, had[..index], first, second, piece, had[index + 1..])
  proof survivors_are_unchanged(old buffers, buffers, @pieces())
}

// The claims above are written in terms of these definitions, which are never compiled.

// Whether a rope has the bytes that it had before, though its pieces may differ.
spec fn Rope.has_the_string_of(self, buffers: Buffers, was: Rope, before: Buffers) -> Bool {
  @is_valid(buffers)
    and buffers.exchanged(before, was.pieces(), @pieces())
    and size_of(@pieces()) == size_of(was.pieces())
    and buffers.string(@pieces()) == before.string(was.pieces())
}

// How many bytes a write copies, as it goes through these pieces from front to back. `departed` has
// the buffer of each earlier piece that it has copied whole, since that reference is gone.
internal spec fn copied_by_write(
  buffers: Buffers,
  pieces: [Piece],
  at: Int,
  size: Int,
  departed: [BufferId],
) -> Int {
  claim result >= 0
  claim if size <= 0 { result == 0 }

  if pieces.is_empty() or size <= 0 or at < 0 { return 0 }
  (piece, later) = (pieces[0], pieces[1..])
  if at >= piece.size {
    return copied_by_write(buffers, later, at - piece.size, size, departed)
  }

  left = at + size - piece.size
  if buffers.reference_count(piece.buffer) - departed.count_of(piece.buffer) <= 1 {
    return copied_by_write(buffers, later, 0, left, departed)
  }

  (start, end) = (block_start(at), block_end(piece, at + size))
  now_departed = if start == 0 { departed + [piece.buffer] } else { departed }
  end - start + copied_by_write(buffers, later, 0, left, now_departed)
}

spec fn block_start(at: Int) -> Int { at / block_size * block_size }

spec fn block_end(piece: Piece, end: Int) -> Int {
  min(block_start(end + block_size - 1), piece.size)
}

// Whether just the blocks that hold these bytes of a piece were copied. If that was all of it, its
// buffer has lost a reference.
spec fn has_copied_blocks(
  before: Buffers,
  after: Buffers,
  piece: Piece,
  at: Int,
  size: Int,
) -> Bool {
  after.bytes_held == before.bytes_held + block_end(piece, at + size) - block_start(at)
    and if at + size == piece.size {
      every id: BufferId {
        if before.reference_count(id) > 0 {
          after.reference_count(id)
            == before.reference_count(id) - Int(id == piece.buffer and block_start(at) == 0)
        }
      }
    }
}

// Whether two strings' pieces have the same sizes and buffers, wherever they start in those.
internal spec fn have_the_same_shape(a: [Piece], b: [Piece]) -> Bool {
  a.size == b.size
    and every i in 0..a.size { a[i].buffer == b[i].buffer and a[i].size == b[i].size }
}
