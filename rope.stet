// A byte string as a sequence of pieces. Each piece in a Rope holds one reference to its buffer.
part proofs/rope

import ./buffers { BufferId, Buffers, Piece, max_size, overwritten, pieces_in }

// A write copies a shared piece in blocks of this size, counted from the piece's own start.
const block_size = 4096

// Most strings are one piece, and those need no allocation. A chain has at least two.
internal type Rope = empty | single(Piece) | chain(Box<Chain>)

// A deque keeps room for the most links that it has had, and doesn't reveal how many that is. So
// `room` keeps count.
type Chain { links: Deque<Link>, room: Size }

// Positions count bytes from an arbitrary origin, so that either end of a chain can change without
// renumbering the rest. Only their differences matter, so they wrap, as TCP's sequence numbers do.
type Link { position: Int, piece: Piece }

fn Link.end(self) -> Int { @position +% @piece.size }

internal fn Rope.piece_count(self) -> Size {
  claim result == @pieces().size

  match self {
    :empty => 0
    :single(_) => 1
    :chain(chain) => chain.links.size
  }
}

internal fn Rope.piece(self, index: Int) -> Piece {
  proved require 0 <= index < @pieces().size

  claim result == @pieces()[index]

  match self {
    :empty => never
    :single(piece) => piece
    :chain(chain) => chain.links[index].piece
  }
}

// This takes constant time.
internal fn Rope.size(self) -> Int {
  proved require @is_sound() and size_of(@pieces()) <= max_size

  claim result == size_of(@pieces())

  proof positions_count_bytes(self, @pieces().size - 1)
  match self {
    :empty => 0
    :single(piece) => piece.size
    :chain(Chain { links, .. }) => links[links.size - 1].end() -% links[0].position
  }
}

// Finds the byte at a position. Returns its piece's index, and its offset in that piece.
internal fn Rope.locate(self, at: Size) -> (Size, Size) {
  proved require @is_sound() and at <= size_of(@pieces()) <= max_size

  claim if at < size_of(@pieces()) { is_place(@pieces(), at, result.0, result.1) }

  :chain(Chain { links, .. }) = self else return (0, at)
  origin = links[0].position
  var low = 0, high = links.size

  // Parsers cut at the ends, so those don't pay for a search.
  if at < links[0].piece.size { return (0, at) }
  proof positions_count_bytes(self, high - 1)
  if links[high - 1].position -% origin <= at { low = high - 1 }

  while high - low > 1 {
    invariant 0 <= low < high <= links.size and size_of(@pieces()[..low]) <= at
    invariant high == links.size or at < size_of(@pieces()[..high])

    middle = (low + high) / 2
    proof positions_count_bytes(self, middle)
    if links[middle].position -% origin <= at { low = middle } else { high = middle }
  }

  proof positions_count_bytes(self, low)
  (low, at - (links[low].position -% origin))
}

// Returns a new rope of `size` bytes from `start` on, which shares this one's buffers.
internal fn Rope.slice(self, edit buffers: Buffers, start: Size, size: Size) -> Rope {
  spec whole = (old buffers).string(@pieces())

  proved require @is_valid(buffers) and start + size <= size_of(@pieces())

  claim result.is_valid(buffers) and buffers.exchanged(old buffers, [], result.pieces())
  claim buffers.only_freed_since(old buffers)
  claim size_of(result.pieces()) == size
    and buffers.string(result.pieces()) == whole[start..start + size]

  var sliced = Rope.empty, left = size
  var (index, offset) = @locate(start)
  proof string_size(buffers, @pieces())
  while left > 0 {
    invariant 0 <= left <= size and sliced.is_sound() and size_of(sliced.pieces()) == size - left
    invariant buffers.exchanged(old buffers, [], sliced.pieces())
    invariant buffers.only_freed_since(old buffers)
    invariant every piece in sliced.pieces() { (old buffers).holds(piece) }
    invariant (old buffers).string(sliced.pieces()) == whole[start..start + size - left]
    invariant if left > 0 { is_place(@pieces(), start + size - left, index, offset) }

    source = @piece(index)
    piece = source.part(offset, min(source.size - offset, left))
    proof piece_in_string(old buffers, @pieces(), index)
    buffers.retain(piece.buffer)
    sliced.push_back(piece)
    left -= piece.size
    index += 1
    offset = 0
  }

  proof same_string(old buffers, buffers, sliced.pieces())
  sliced
}

internal fn Rope.drop_front(edit self, edit buffers: Buffers, size: Size) {
  spec had = (old self).pieces()
  spec whole = (old buffers).string(had)

  proved require @is_valid(buffers) and size <= size_of(had)

  claim @is_valid(buffers) and buffers.exchanged(old buffers, had, @pieces())
  claim buffers.only_freed_since(old buffers)
  claim size_of(@pieces()) == size_of(had) - size and buffers.string(@pieces()) == whole[size..]

  var left = size
  while left > 0 {
    invariant 0 <= left <= size and size_of(@pieces()) == size_of(had) - (size - left)
    invariant @is_valid(buffers) and buffers.exchanged(old buffers, had, @pieces())
    invariant buffers.string(@pieces()) == whole[size - left..]

    spec (pieces, before) = (@pieces(), buffers)
    first = @piece(0)
    proof piece_in_string(buffers, pieces, 0)
    if left < first.size {
      @resize_first(first.part(left, first.size - left))
      proof front_is_cut(buffers, pieces, @pieces(), left)
      return
    }

    buffers.release(first.buffer)
    @pop_front()
    prove every id: BufferId {
      pieces_in(pieces, id) == pieces_in(@pieces(), id) + Int(id == first.buffer)
    }

    proof survivors_are_unchanged(before, buffers, @pieces())
    left -= first.size
  }
}

internal fn Rope.drop_back(edit self, edit buffers: Buffers, size: Size) {
  spec had = (old self).pieces()
  spec whole = (old buffers).string(had)

  proved require @is_valid(buffers) and size <= size_of(had)

  claim @is_valid(buffers) and buffers.exchanged(old buffers, had, @pieces())
  claim buffers.only_freed_since(old buffers)
  claim size_of(@pieces()) == size_of(had) - size
  claim buffers.string(@pieces()) == whole[..size_of(had) - size]

  var left = size
  proof string_size(buffers, had)
  while left > 0 {
    invariant 0 <= left <= size and size_of(@pieces()) == size_of(had) - (size - left)
    invariant @is_valid(buffers) and buffers.exchanged(old buffers, had, @pieces())
    invariant buffers.string(@pieces()) == whole[..size_of(@pieces())]

    spec (pieces, before) = (@pieces(), buffers)
    last = @last()
    proof piece_in_string(buffers, pieces, pieces.size - 1)
    if left < last.size {
      @resize_last(last.part(0, last.size - left))
      proof back_is_cut(buffers, pieces, @pieces(), left)
      return
    }

    buffers.release(last.buffer)
    @pop_back()
    prove every id: BufferId {
      pieces_in(pieces, id) == pieces_in(@pieces(), id) + Int(id == last.buffer)
    }

    proof survivors_are_unchanged(before, buffers, @pieces())
    left -= last.size
  }
}

// Returns the bytes from `at` on, and keeps the rest. Only the side that has fewer pieces is moved,
// so taking a string apart from either end is linear.
internal fn Rope.split_off(edit self, edit buffers: Buffers, at: Size) -> Rope {
  spec had = (old self).pieces()
  spec whole = (old buffers).string(had)

  proved require @is_valid(buffers) and at <= size_of(had)

  claim @is_valid(buffers) and result.is_valid(buffers)
  claim buffers.exchanged(old buffers, had, @pieces() + result.pieces())
  claim buffers.only_freed_since(old buffers)
  claim size_of(@pieces()) == at and buffers.string(@pieces()) == whole[..at]
  claim size_of(result.pieces()) == size_of(had) - at
    and buffers.string(result.pieces()) == whole[at..]

  proof string_size(buffers, had)
  if @is_before_middle_piece(at) {
    front = @slice(edit buffers, 0, at)
    spec shared = buffers
    proof survivors_are_unchanged(old buffers, buffers, had)
    @drop_front(edit buffers, at)
    proof survivors_are_unchanged(shared, buffers, front.pieces())
    replace(edit self, take front)
  } else {
    back_size = @size() - at
    back = @slice(edit buffers, at, back_size)
    spec shared = buffers
    proof survivors_are_unchanged(old buffers, buffers, had)
    @drop_back(edit buffers, back_size)
    proof survivors_are_unchanged(shared, buffers, back.pieces())
    back
  }
}

fn Rope.is_before_middle_piece(self, at: Size) -> Bool {
  proved require @is_sound()

  self is :chain(Chain { links, .. }) and at < links[links.size / 2].position -% links[0].position
}

internal fn Rope.release(take self, edit buffers: Buffers) {
  spec had = (old self).pieces()

  proved require @is_valid(buffers)

  claim buffers.exchanged(old buffers, had, []) and buffers.only_freed_since(old buffers)

  for index in 0..@piece_count() {
    invariant buffers.exchanged(old buffers, had[..index], [])
      and buffers.only_freed_since(old buffers)

    buffers.release(@piece(index).buffer)
  }
}

// Lets go of every piece, and becomes the only piece of a new buffer.
internal fn Rope.replace_with_buffer(edit self, edit buffers: Buffers, take bytes: List<u8>) {
  proved require @is_valid(buffers) and bytes.size > 0

  claim @is_valid(buffers) and buffers.exchanged(old buffers, (old self).pieces(), @pieces())
  claim size_of(@pieces()) == old bytes.size and buffers.string(@pieces()) == old bytes
  claim @pieces() is [piece]
    and buffers.content(piece.buffer) == old bytes
    and buffers.reference_count(piece.buffer) == 1
  claim buffers.bytes_held <= old buffers.bytes_held + old bytes.size

  replace(edit self, :empty).release(edit buffers)
  self = :single(buffers.add(take bytes))
}

internal fn Rope.write(edit self, edit buffers: Buffers, at: Size, bytes: [u8]) {
  spec had = (old self).pieces()
  spec whole = (old buffers).string(had)

  proved require @is_valid(buffers) and at + bytes.size <= size_of(had)

  claim @is_valid(buffers) and buffers.exchanged(old buffers, had, @pieces())
  claim size_of(@pieces()) == size_of(had)
  claim buffers.string(@pieces()) == overwritten(whole, at, bytes)
  claim buffers.bytes_held
    == old buffers.bytes_held + copied_by_write(old buffers, had, at, bytes.size, [])
  claim buffers.bytes_held <= old buffers.bytes_held + bytes.size + 2 * (block_size - 1)
  claim if bytes.is_empty() { buffers.only_freed_since(old buffers) }
  claim terminates

  if bytes.is_empty() { return }
  proof string_size(buffers, had)

  // Most strings are one piece, and a write in place then needs no search and no loop.
  if self is :single(piece) and not buffers.is_shared(piece.buffer) {
    buffers.write(piece, at, bytes)
    return
  }

  var rest = bytes
  var (index, offset) = @locate(at)
  proof earlier_pieces_are_skipped(buffers, had, at, bytes.size, index, offset)
  while not rest.is_empty() {
    spec done = bytes.size - rest.size

    invariant done >= 0 and rest == bytes[done..] and size_of(@pieces()) == size_of(had)
    invariant @is_valid(buffers) and buffers.exchanged(old buffers, had, @pieces())
    invariant buffers.string(@pieces()) == overwritten(whole, at, bytes[..done])
    invariant if not rest.is_empty() { is_place(@pieces(), at + done, index, offset) }
    invariant if done == 0 { buffers.bytes_held == old buffers.bytes_held } else { offset == 0 }

    // Only the first and the last block can have bytes that aren't written.
    invariant buffers.bytes_held - old buffers.bytes_held
      <= done + if rest.is_empty() { 2 * (block_size - 1) } else { block_size - 1 }

    // What has been copied and what will be add up to the write's need.
    invariant 0 <= index <= @pieces().size
    invariant buffers.bytes_held
        + copied_by_write(buffers, @pieces()[index..], offset, rest.size, [])
      == old buffers.bytes_held + copied_by_write(old buffers, had, at, bytes.size, [])
    decreases rest.size

    spec (found, ahead, first_offset) = (buffers, @pieces()[index..], offset)
    var piece = @piece(index)
    size = min(piece.size - offset, rest.size)
    if buffers.is_shared(piece.buffer) {
      (index, offset) = @copy_blocks(edit buffers, index, offset, size)
      piece = @piece(index)
    }

    spec (pieces, before) = (@pieces(), buffers)
    buffers.write(piece, offset, rest[..size])
    proof one_piece_written(before, buffers, pieces, index, piece, offset, rest[..size])
    proof writes_add_up(whole, at, bytes, bytes.size - rest.size, size)
    proof copies_add_up(
      found,
      buffers,
      ahead,
      @pieces()[index + 1..],
      first_offset,
      size,
      rest.size,
    )
    rest = rest[size..]
    index += 1
    offset = 0
  }
}

// How many bytes a write of this size would copy, and so add to the memory held.
internal fn Rope.write_need(self, buffers: Buffers, at: Size, size: Size) -> Size {
  proved require @is_valid(buffers) and at + size <= size_of(@pieces())

  claim result == copied_by_write(buffers, @pieces(), at, size, [])

  // A piece that's copied whole leaves its buffer, and then a later one may have that to itself.
  var departures = Map<BufferId, Int>(), need = 0, left = size
  var (index, offset) = @locate(at)
  spec var departed: [BufferId] = []
  proof earlier_pieces_are_skipped(buffers, @pieces(), at, size, index, offset)
  while left > 0 {
    invariant 0 <= left <= size and 0 <= index <= @pieces().size
    invariant if left > 0 { is_place(@pieces(), at + size - left, index, offset) }
    invariant 0 <= need <= size_of(@pieces()[..index]) and departed.size <= index
    invariant if left > 0 {
      every id: BufferId { (departures.get(id) else 0) == departed.count_of(id) }
    }

    invariant need + copied_by_write(buffers, @pieces()[index..], offset, left, departed)
      == copied_by_write(buffers, @pieces(), at, size, [])

    proof first_piece_is_written(buffers, @pieces()[index..], offset, left, departed)
    piece = @piece(index)
    written = min(piece.size - offset, left)
    left -= written
    if buffers.references(piece.buffer) - (departures.get(piece.buffer) else 0) > 1 {
      (start, end) = blocks_touched(piece, offset, written)
      need += end - start
      if left > 0 and start == 0 { departures.increment(piece.buffer) }
      spec departed = if start == 0 { departed + [piece.buffer] } else { departed }
    }

    index += 1
    offset = 0
  }

  need
}

// The start and end in a piece of the blocks that hold `size` of its bytes, from `offset` on.
fn blocks_touched(piece: Piece, offset: Size, size: Size) -> (Size, Size) {
  proved require size > 0 and offset + size <= piece.size

  claim result.0 == block_start(offset) and result.1 == block_end(piece, offset + size)

  (offset - offset % block_size, min((offset + size).round_up(block_size), piece.size))
}

// Moves the blocks that hold `size` bytes of a piece, from `offset` on, to a buffer of their own,
// and leaves the rest of it where it is. Returns the new index and offset of those bytes.
fn Rope.copy_blocks(
  edit self,
  edit buffers: Buffers,
  index: Size,
  offset: Size,
  size: Size,
) -> (Size, Size) {
  spec had = (old self).pieces()

  proved require @is_valid(buffers) and index < had.size
  proved require size > 0 and offset + size <= had[index].size
  proved require buffers.reference_count(had[index].buffer) > 1

  claim has_copied_blocks(old buffers, buffers, had[index], offset, size)
  claim if offset + size == had[index].size { @pieces()[result.0 + 1..] == had[index + 1..] }
  claim @has_the_string_of(buffers, old self, old buffers)
  claim is_place(@pieces(), size_of(had[..index]) + offset, result.0, result.1)
  claim buffers.reference_count(@pieces()[result.0].buffer) == 1
  claim buffers.bytes_held <= old buffers.bytes_held + @pieces()[result.0].size

  // Less than a block is copied on either side of those bytes, and nothing beyond the piece.
  claim result.1 <= min(block_size - 1, offset)
  claim 0
    <= @pieces()[result.0].size - (result.1 + size)
    <= min(block_size - 1, had[index].size - (offset + size))

  (start, end) = blocks_touched(@piece(index), offset, size)
  if end < @piece(index).size { @cut_piece(edit buffers, index, end) }
  if start > 0 { @cut_piece(edit buffers, index, start) }
  blocks = index + Int(start > 0)
  spec (pieces, before) = (@pieces(), buffers)
  copied = buffers.unshare(@piece(blocks))
  @repoint(blocks, copied)
  proof one_piece_written(before, buffers, pieces, blocks, copied, 0, [])
  (blocks, offset - start)
}

// Makes two pieces of one, which both stay in its buffer.
fn Rope.cut_piece(edit self, edit buffers: Buffers, index: Size, at: Size) {
  spec had = (old self).pieces()

  proved require @is_valid(buffers) and index < had.size and 0 < at < had[index].size

  claim @has_the_string_of(buffers, old self, old buffers) and buffers.only_freed_since(old buffers)
  claim @pieces().size == had.size + 1 and @pieces()[..index] == had[..index]
  claim @pieces()[index].size == at and @pieces()[index + 1].size == had[index].size - at
  claim @pieces()[index + 2..] == had[index + 1..] and buffers.bytes_held == old buffers.bytes_held
  claim @pieces()[index].buffer == had[index].buffer
    and @pieces()[index + 1].buffer == had[index].buffer
  claim every id: BufferId {
    buffers.reference_count(id) == (old buffers).reference_count(id) + Int(id == had[index].buffer)
  }

  piece = @piece(index)
  (first, second) = (piece.part(0, at), piece.part(at, piece.size - at))
  buffers.retain(piece.buffer)
  @replace_with_two(index, first, second)
  prove had == had[..index] + [piece] + had[index + 1..]
  proof neighbors_merge(old buffers, had[..index], first, second, piece, had[index + 1..])
  proof survivors_are_unchanged(old buffers, buffers, @pieces())
}

// Records that a piece's bytes are now somewhere else. The caller moves its reference.
internal fn Rope.repoint(edit self, index: Int, piece: Piece) {
  proved require @is_sound() and 0 <= index < @pieces().size and piece.size == @pieces()[index].size

  claim @is_sound() and @pieces() == (old self).pieces().with_item_at(index, piece)

  if edit self is :chain(chain) { chain.links[index].piece = piece } else { self = :single(piece) }
}

// Moves the pieces of the rope that has fewer, so building a string from either end is linear.
internal fn Rope.append(edit self, edit buffers: Buffers, take other: Rope) {
  spec had = (old self).pieces() + (old other).pieces()

  proved require @is_sound()
    and other.is_sound()
    and buffers.backs(had)
    and size_of(had) <= max_size

  claim @is_valid(buffers) and buffers.exchanged(old buffers, had, @pieces())
  claim buffers.only_freed_since(old buffers)
  claim size_of(@pieces()) == size_of(had)
    and buffers.string(@pieces()) == (old buffers).string(had)

  var back = take other
  @mend_seam(edit buffers, edit back)
  spec (fronts, backs) = (@pieces(), back.pieces())
  if back.piece_count() <= @piece_count() {
    for index in 0..back.piece_count() { @push_back(back.piece(index)) }
  } else {
    front = replace(edit self, take back)
    for index in reverse 0..front.piece_count() { @push_front(front.piece(index)) }
  }

  prove @pieces() == fronts + backs
}

// If `back` starts where this rope ends in the same buffer, the two pieces become one. So cutting
// a string and joining it again doesn't fragment it.
fn Rope.mend_seam(edit self, edit buffers: Buffers, edit back: Rope) {
  spec had = (old self).pieces() + (old back).pieces()

  proved require @is_sound() and back.is_sound() and buffers.backs(had)

  claim @is_sound() and back.is_sound() and buffers.backs(@pieces() + back.pieces())
  claim buffers.exchanged(old buffers, had, @pieces() + back.pieces())
    and buffers.only_freed_since(old buffers)
  claim size_of(@pieces() + back.pieces()) == size_of(had)
  claim buffers.string(@pieces() + back.pieces()) == (old buffers).string(had)

  if self is :empty or back is :empty { return }
  (last, next) = (@last(), back.piece(0))
  if last.buffer != next.buffer or last.end() != next.start { return }
  @resize_last(Piece { ..last, size: last.size + next.size })
  buffers.release(next.buffer)
  back.pop_front()
  proof neighbors_merge(
    old buffers,
    all_but_last((old self).pieces()),
    last,
    next,
    @pieces()[@pieces().size - 1],
    back.pieces(),
  )
  prove had == all_but_last((old self).pieces()) + [last, next] + back.pieces()
  proof survivors_are_unchanged(old buffers, buffers, @pieces() + back.pieces())
}

// The methods below rearrange pieces, and leave the reference counts to their callers.

fn Rope.last(self) -> Piece {
  proved require @pieces().size > 0

  @piece(@piece_count() - 1)
}

fn Rope.resize_first(edit self, piece: Piece) {
  proved require @is_sound() and @pieces().size > 0

  claim @is_sound() and @pieces() == [piece] + (old self).pieces()[1..]

  if edit self is :chain(Chain { links, .. }) {
    links.set(0, Link { position: links[0].end() -% piece.size, piece })
  } else {
    self = :single(piece)
  }
}

fn Rope.resize_last(edit self, piece: Piece) {
  proved require @is_sound() and @pieces().size > 0

  claim @is_sound() and @pieces() == all_but_last((old self).pieces()) + [piece]

  if edit self is :chain(Chain { links, .. }) {
    links[links.size - 1].piece = piece
  } else {
    self = :single(piece)
  }
}

// Moves the links on the side that has fewer, but needn't renumber them.
fn Rope.replace_with_two(edit self, index: Size, first: Piece, second: Piece) {
  spec had = (old self).pieces()

  proved require @is_sound() and index < had.size and first.size + second.size == had[index].size

  claim @is_sound() and @pieces() == had[..index] + [first, second] + had[index + 1..]

  if edit self is :chain(Chain { links, room }) {
    links[index].piece = first
    links.insert(index + 1, Link { position: links[index].end(), piece: second })
    room = max(room, links.size)
  } else {
    self = pair(first, second)
  }
}

fn Rope.push_front(edit self, piece: Piece) {
  proved require @is_sound()

  claim @is_sound() and @pieces() == [piece] + (old self).pieces()

  match edit self {
    :empty => self = :single(piece)
    :single(second) => self = pair(piece, second)
    :chain(Chain { links, room }) => {
      links.push_front(Link { position: links[0].position -% piece.size, piece })
      room = max(room, links.size)
    }
  }
}

fn Rope.push_back(edit self, piece: Piece) {
  proved require @is_sound()

  claim @is_sound() and @pieces() == (old self).pieces() + [piece]

  match edit self {
    :empty => self = :single(piece)
    :single(first) => self = pair(first, piece)
    :chain(Chain { links, room }) => {
      links.push_back(Link { position: links[links.size - 1].end(), piece })
      room = max(room, links.size)
    }
  }
}

fn Rope.pop_front(edit self) {
  proved require @is_sound() and @pieces().size > 0

  claim @is_sound() and @pieces() == (old self).pieces()[1..]

  if edit self is :chain(chain) {
    chain.links.pop_front()
    if chain.links.size == 1 { self = :single(chain.links[0].piece) } else { chain.shed_room() }
  } else {
    self = :empty
  }
}

fn Rope.pop_back(edit self) {
  proved require @is_sound() and @pieces().size > 0

  claim @is_sound() and @pieces() == all_but_last((old self).pieces())

  if edit self is :chain(chain) {
    chain.links.pop_back()
    if chain.links.size == 1 { self = :single(chain.links[0].piece) } else { chain.shed_room() }
  } else {
    self = :empty
  }
}

// Waits until most of the room is spare, so that moving the links costs a constant for each pop.
fn Chain.shed_room(edit self) {
  if @room > 4 * @links.size {
    @links.shrink_to_fit()
    @room = @links.size
  }
}

fn pair(first: Piece, second: Piece) -> Rope {
  claim result.is_sound() and result.pieces() == [first, second]

  links: List<Link> = [
    Link { position: 0, piece: first },
    Link { position: first.size, piece: second },
  ]

  :chain(Box.of(Chain { links: Deque.of(links), room: 2 }))
}

// The claims above are written in terms of these definitions, which are never compiled.

internal spec fn Rope.pieces(self) -> [Piece] {
  match self {
    :empty => []
    :single(piece) => [piece]
    :chain(chain) => chain.links.items().map(link => link.piece)
  }
}

// Whether each link of a chain starts where the one before it ends, and the chain's memory is in
// proportion to the pieces that it has now, however many it once had.
internal spec fn Rope.is_sound(self) -> Bool {
  :chain(Chain { links, room }) = self else return true
  items = links.items()
  2 <= items.size <= room <= 4 * items.size
    and every i in 1..items.size { items[i].position == items[i - 1].end() }
}

internal spec fn Rope.is_valid(self, buffers: Buffers) -> Bool {
  @is_sound() and size_of(@pieces()) <= max_size and buffers.backs(@pieces())
}

// Whether a rope has the bytes that it had before, though its pieces may differ.
spec fn Rope.has_the_string_of(self, buffers: Buffers, was: Rope, before: Buffers) -> Bool {
  @is_valid(buffers)
    and buffers.exchanged(before, was.pieces(), @pieces())
    and size_of(@pieces()) == size_of(was.pieces())
    and buffers.string(@pieces()) == before.string(was.pieces())
}

// How many bytes a write copies, as it goes through these pieces from front to back. `departed` has
// the buffer of each earlier piece that it has copied whole, since that reference is gone.
internal spec fn copied_by_write(
  buffers: Buffers,
  pieces: [Piece],
  at: Int,
  size: Int,
  departed: [BufferId],
) -> Int {
  claim result >= 0
  claim if size <= 0 { result == 0 }

  if pieces.is_empty() or size <= 0 or at < 0 { return 0 }
  (piece, later) = (pieces[0], pieces[1..])
  if at >= piece.size {
    return copied_by_write(buffers, later, at - piece.size, size, departed)
  }

  left = at + size - piece.size
  if buffers.reference_count(piece.buffer) - departed.count_of(piece.buffer) <= 1 {
    return copied_by_write(buffers, later, 0, left, departed)
  }

  (start, end) = (block_start(at), block_end(piece, at + size))
  now_departed = if start == 0 { departed + [piece.buffer] } else { departed }
  end - start + copied_by_write(buffers, later, 0, left, now_departed)
}

spec fn block_start(at: Int) -> Int { at / block_size * block_size }

spec fn block_end(piece: Piece, end: Int) -> Int {
  min(block_start(end + block_size - 1), piece.size)
}

// Whether two strings' pieces have the same sizes and buffers, wherever they start in those.
internal spec fn have_the_same_shape(a: [Piece], b: [Piece]) -> Bool {
  a.size == b.size
    and every i in 0..a.size { a[i].buffer == b[i].buffer and a[i].size == b[i].size }
}

// Whether the byte at a position is at this offset in the piece that has this index.
internal spec fn is_place(pieces: [Piece], at: Int, index: Int, offset: Int) -> Bool {
  0 <= index < pieces.size
    and 0 <= offset < pieces[index].size
    and size_of(pieces[..index]) + offset == at
}

internal spec fn size_of(pieces: [Piece]) -> Int { pieces.sum(piece => piece.size) }

spec fn all_but_last(pieces: [Piece]) -> [Piece] { pieces[..max(pieces.size - 1, 0)] }
