// A byte string as a sequence of pieces. Each piece in a Rope holds one reference to its buffer.
// This file cuts and joins ropes. chain.stet stores their pieces, and writing.stet overwrites them.
part chain, writing, proofs/rope, proofs/writing

import ./buffers { BufferId, Buffers, Piece, max_size, overwritten, pieces_in }

// Most strings are one piece, and those need no allocation. A chain has at least two.
internal type Rope = empty | single(Piece) | chain(Box<Chain>)

// Returns a new rope of `size` bytes from `start` on, which shares this one's buffers.
internal fn Rope.slice(self, edit buffers: Buffers, start: Size, size: Size) -> Rope {
  spec whole = (old buffers).string(@pieces())

  proved require @is_valid(buffers) and start + size <= size_of(@pieces())

  claim result.is_valid(buffers) and buffers.exchanged(old buffers, [], result.pieces())
  claim buffers.only_freed_since(old buffers)
  claim size_of(result.pieces()) == size
    and buffers.string(result.pieces()) == whole[start..start + size]

  var sliced = Rope.empty, left = size
  var (index, offset) = @locate(start)
  proof string_size(buffers, @pieces())
  while left > 0 {
    invariant 0 <= left <= size and sliced.is_sound() and size_of(sliced.pieces()) == size - left
    invariant buffers.exchanged(old buffers, [], sliced.pieces())
    invariant buffers.only_freed_since(old buffers)
    invariant every piece in sliced.pieces() { (old buffers).holds(piece) }
    invariant (old buffers).string(sliced.pieces()) == whole[start..start + size - left]
    invariant if left > 0 { is_location(@pieces(), start + size - left, index, offset) }

    source = @piece(index)
    piece = source.part(offset, min(source.size - offset, left))
    proof piece_in_string(old buffers, @pieces(), index)
    buffers.retain(piece.buffer)
    sliced.push_back(piece)
    left -= piece.size
    index += 1
    offset = 0
  }

  proof same_string(old buffers, buffers, sliced.pieces())
  sliced
}

internal fn Rope.drop_front(edit self, edit buffers: Buffers, size: Size) {
  spec had = (old self).pieces()
  spec whole = (old buffers).string(had)

  proved require @is_valid(buffers) and size <= size_of(had)

  claim @is_valid(buffers) and buffers.exchanged(old buffers, had, @pieces())
  claim buffers.only_freed_since(old buffers)
  claim size_of(@pieces()) == size_of(had) - size and buffers.string(@pieces()) == whole[size..]

  var left = size
  while left > 0 {
    invariant 0 <= left <= size and size_of(@pieces()) == size_of(had) - (size - left)
    invariant @is_valid(buffers) and buffers.exchanged(old buffers, had, @pieces())
    invariant buffers.string(@pieces()) == whole[size - left..]

    spec (pieces, before) = (@pieces(), buffers)
    first = @piece(0)
    proof piece_in_string(buffers, pieces, 0)
    if left < first.size {
      @resize_first(first.part(left, first.size - left))
      proof front_is_cut(buffers, pieces, @pieces(), left)
      return
    }

    buffers.release(first.buffer)
    @pop_front()
    prove every id: BufferId {
      pieces_in(pieces, id) == pieces_in(@pieces(), id) + Int(id == first.buffer)
    }

    proof survivors_are_unchanged(before, buffers, @pieces())
    left -= first.size
  }
}

internal fn Rope.drop_back(edit self, edit buffers: Buffers, size: Size) {
  spec had = (old self).pieces()
  spec whole = (old buffers).string(had)

  proved require @is_valid(buffers) and size <= size_of(had)

  claim @is_valid(buffers) and buffers.exchanged(old buffers, had, @pieces())
  claim buffers.only_freed_since(old buffers)
  claim size_of(@pieces()) == size_of(had) - size
  claim buffers.string(@pieces()) == whole[..size_of(had) - size]

  var left = size
  proof string_size(buffers, had)
  while left > 0 {
    invariant 0 <= left <= size and size_of(@pieces()) == size_of(had) - (size - left)
    invariant @is_valid(buffers) and buffers.exchanged(old buffers, had, @pieces())
    invariant buffers.string(@pieces()) == whole[..size_of(@pieces())]

    spec (pieces, before) = (@pieces(), buffers)
    last = @last()
    proof piece_in_string(buffers, pieces, pieces.size - 1)
    if left < last.size {
      @resize_last(last.part(0, last.size - left))
      proof back_is_cut(buffers, pieces, @pieces(), left)
      return
    }

    buffers.release(last.buffer)
    @pop_back()
    prove every id: BufferId {
      pieces_in(pieces, id) == pieces_in(@pieces(), id) + Int(id == last.buffer)
    }

    proof survivors_are_unchanged(before, buffers, @pieces())
    left -= last.size
  }
}

// Returns the bytes from `at` on, and keeps the rest. Only the side that has fewer pieces is moved,
// so taking a string apart from either end is linear.
internal fn Rope.split_off(edit self, edit buffers: Buffers, at: Size) -> Rope {
  spec had = (old self).pieces()
  spec whole = (old buffers).string(had)

  proved require @is_valid(buffers) and at <= size_of(had)

  claim @is_valid(buffers) and result.is_valid(buffers)
  claim buffers.exchanged(old buffers, had, @pieces() + result.pieces())
  claim buffers.only_freed_since(old buffers)
  claim size_of(@pieces()) == at and buffers.string(@pieces()) == whole[..at]
  claim size_of(result.pieces()) == size_of(had) - at
    and buffers.string(result.pieces()) == whole[at..]

  proof string_size(buffers, had)
  if @is_before_middle_piece(at) {
    front = @slice(edit buffers, 0, at)
    spec shared = buffers
    proof survivors_are_unchanged(old buffers, buffers, had)
    @drop_front(edit buffers, at)
    proof survivors_are_unchanged(shared, buffers, front.pieces())
    replace(edit self, take front)
  } else {
    back_size = @size() - at
    back = @slice(edit buffers, at, back_size)
    spec shared = buffers
    proof survivors_are_unchanged(old buffers, buffers, had)
    @drop_back(edit buffers, back_size)
    proof survivors_are_unchanged(shared, buffers, back.pieces())
    back
  }
}

internal fn Rope.release(take self, edit buffers: Buffers) {
  spec had = (old self).pieces()

  proved require @is_valid(buffers)

  claim buffers.exchanged(old buffers, had, []) and buffers.only_freed_since(old buffers)

  for index in 0..@piece_count() {
    invariant buffers.exchanged(old buffers, had[..index], [])
      and buffers.only_freed_since(old buffers)

    buffers.release(@piece(index).buffer)
  }
}

// Lets go of every piece, and becomes the only piece of a new buffer.
internal fn Rope.replace_with_buffer(edit self, edit buffers: Buffers, take bytes: List<u8>) {
  proved require @is_valid(buffers) and bytes.size > 0

  claim @is_valid(buffers) and buffers.exchanged(old buffers, (old self).pieces(), @pieces())
  claim size_of(@pieces()) == old bytes.size and buffers.string(@pieces()) == old bytes
  claim @pieces() is [piece]
    and buffers.content(piece.buffer) == old bytes
    and buffers.reference_count(piece.buffer) == 1
  claim buffers.bytes_held <= old buffers.bytes_held + old bytes.size

  replace(edit self, :empty).release(edit buffers)
  self = :single(buffers.add(take bytes))
}

// Moves the pieces of the rope that has fewer, so building a string from either end is linear.
internal fn Rope.append(edit self, edit buffers: Buffers, take other: Rope) {
  spec had = (old self).pieces() + (old other).pieces()

  proved require @is_sound()
    and other.is_sound()
    and buffers.backs(had)
    and size_of(had) <= max_size

  claim @is_valid(buffers) and buffers.exchanged(old buffers, had, @pieces())
  claim buffers.only_freed_since(old buffers)
  claim size_of(@pieces()) == size_of(had)
    and buffers.string(@pieces()) == (old buffers).string(had)

  var back = take other
  @mend_seam(edit buffers, edit back)
  spec (fronts, backs) = (@pieces(), back.pieces())
  if back.piece_count() <= @piece_count() {
    for index in 0..back.piece_count() { @push_back(back.piece(index)) }
  } else {
    front = replace(edit self, take back)
    for index in reverse 0..front.piece_count() { @push_front(front.piece(index)) }
  }

  prove @pieces() == fronts + backs
}

// If `back` starts where this rope ends in the same buffer, the two pieces become one. So cutting
// a string and joining it again doesn't fragment it.
fn Rope.mend_seam(edit self, edit buffers: Buffers, edit back: Rope) {
  spec had = (old self).pieces() + (old back).pieces()

  proved require @is_sound() and back.is_sound() and buffers.backs(had)

  claim @is_sound() and back.is_sound() and buffers.backs(@pieces() + back.pieces())
  claim buffers.exchanged(old buffers, had, @pieces() + back.pieces())
    and buffers.only_freed_since(old buffers)
  claim size_of(@pieces() + back.pieces()) == size_of(had)
  claim buffers.string(@pieces() + back.pieces()) == (old buffers).string(had)

  if self is :empty or back is :empty { return }
  (last, next) = (@last(), back.piece(0))
  if last.buffer != next.buffer or last.end() != next.start { return }
  @resize_last(Piece { ..last, size: last.size + next.size })
  buffers.release(next.buffer)
  back.pop_front()
  proof neighbors_merge(
    old buffers,
    all_but_last((old self).pieces()),
    last,
    next,
    @pieces()[@pieces().size - 1],
    back.pieces(),
  )
  prove had == all_but_last((old self).pieces()) + [last, next] + back.pieces()
  proof survivors_are_unchanged(old buffers, buffers, @pieces() + back.pieces())
}

// The claims above are written in terms of these definitions, which are never compiled.

internal spec fn Rope.is_valid(self, buffers: Buffers) -> Bool {
  @is_sound() and size_of(@pieces()) <= max_size and buffers.backs(@pieces())
}
