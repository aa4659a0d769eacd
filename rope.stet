// A byte string as a sequence of pieces. Each piece in a Rope holds one reference to its buffer.
part writing, proofs/rope, proofs/writing

import ./buffers { BufferId, Buffers, Piece, max_size, overwritten, pieces_in }

// Most strings are one piece, and those need no allocation. A chain has at least two.
internal type Rope = empty | single(Piece) | chain(Box<Chain>)

// A deque keeps room for the most links that it has had, and doesn't reveal how many that is. So
// `room` keeps count.
type Chain { links: Deque<Link>, room: Size }

// Positions count bytes from an arbitrary origin, so that either end of a chain can change without
// renumbering the rest. Only their differences matter, so they wrap, as TCP's sequence numbers do.
type Link { position: Int, piece: Piece }

fn Link.end(self) -> Int { @position +% @piece.size }

internal fn Rope.piece_count(self) -> Size {
  claim result == @pieces().size

  match self {
    :empty => 0
    :single(_) => 1
    :chain(chain) => chain.links.size
  }
}

internal fn Rope.piece(self, index: Int) -> Piece {
  proved require 0 <= index < @pieces().size

  claim result == @pieces()[index]

  match self {
    :empty => never
    :single(piece) => piece
    :chain(chain) => chain.links[index].piece
  }
}

// This takes constant time.
internal fn Rope.size(self) -> Int {
  proved require @is_sound() and size_of(@pieces()) <= max_size

  claim result == size_of(@pieces())

  proof positions_count_bytes(self, @pieces().size - 1)
  match self {
    :empty => 0
    :single(piece) => piece.size
    :chain(Chain { links, .. }) => links[links.size - 1].end() -% links[0].position
  }
}

// Finds the byte at a position. Returns its piece's index, and its offset in that piece.
internal fn Rope.locate(self, at: Size) -> (Size, Size) {
  proved require @is_sound() and at <= size_of(@pieces()) <= max_size

  claim if at < size_of(@pieces()) { is_place(@pieces(), at, result.0, result.1) }

  :chain(Chain { links, .. }) = self else return (0, at)
  origin = links[0].position
  var low = 0, high = links.size

  // Parsers cut at the ends, so those don't pay for a search.
  if at < links[0].piece.size { return (0, at) }
  proof positions_count_bytes(self, high - 1)
  if links[high - 1].position -% origin <= at { low = high - 1 }

  while high - low > 1 {
    invariant 0 <= low < high <= links.size and size_of(@pieces()[..low]) <= at
    invariant high == links.size or at < size_of(@pieces()[..high])

    middle = (low + high) / 2
    proof positions_count_bytes(self, middle)
    if links[middle].position -% origin <= at { low = middle } else { high = middle }
  }

  proof positions_count_bytes(self, low)
  (low, at - (links[low].position -% origin))
}

// Returns a new rope of `size` bytes from `start` on, which shares this one's buffers.
internal fn Rope.slice(self, edit buffers: Buffers, start: Size, size: Size) -> Rope {
  spec whole = (old buffers).string(@pieces())

  proved require @is_valid(buffers) and start + size <= size_of(@pieces())

  claim result.is_valid(buffers) and buffers.exchanged(old buffers, [], result.pieces())
  claim buffers.only_freed_since(old buffers)
  claim size_of(result.pieces()) == size
    and buffers.string(result.pieces()) == whole[start..start + size]

  var sliced = Rope.empty, left = size
  var (index, offset) = @locate(start)
  proof string_size(buffers, @pieces())
  while left > 0 {
    invariant 0 <= left <= size and sliced.is_sound() and size_of(sliced.pieces()) == size - left
    invariant buffers.exchanged(old buffers, [], sliced.pieces())
    invariant buffers.only_freed_since(old buffers)
    invariant every piece in sliced.pieces() { (old buffers).holds(piece) }
    invariant (old buffers).string(sliced.pieces()) == whole[start..start + size - left]
    invariant if left > 0 { is_place(@pieces(), start + size - left, index, offset) }

    source = @piece(index)
    piece = source.part(offset, min(source.size - offset, left))
    proof piece_in_string(old buffers, @pieces(), index)
    buffers.retain(piece.buffer)
    sliced.push_back(piece)
    left -= piece.size
    index += 1
    offset = 0
  }

  proof same_string(old buffers, buffers, sliced.pieces())
  sliced
}

internal fn Rope.drop_front(edit self, edit buffers: Buffers, size: Size) {
  spec had = (old self).pieces()
  spec whole = (old buffers).string(had)

  proved require @is_valid(buffers) and size <= size_of(had)

  claim @is_valid(buffers) and buffers.exchanged(old buffers, had, @pieces())
  claim buffers.only_freed_since(old buffers)
  claim size_of(@pieces()) == size_of(had) - size and buffers.string(@pieces()) == whole[size..]

  var left = size
  while left > 0 {
    invariant 0 <= left <= size and size_of(@pieces()) == size_of(had) - (size - left)
    invariant @is_valid(buffers) and buffers.exchanged(old buffers, had, @pieces())
    invariant buffers.string(@pieces()) == whole[size - left..]

    spec (pieces, before) = (@pieces(), buffers)
    first = @piece(0)
    proof piece_in_string(buffers, pieces, 0)
    if left < first.size {
      @resize_first(first.part(left, first.size - left))
      proof front_is_cut(buffers, pieces, @pieces(), left)
      return
    }

    buffers.release(first.buffer)
    @pop_front()
    prove every id: BufferId {
      pieces_in(pieces, id) == pieces_in(@pieces(), id) + Int(id == first.buffer)
    }

    proof survivors_are_unchanged(before, buffers, @pieces())
    left -= first.size
  }
}

internal fn Rope.drop_back(edit self, edit buffers: Buffers, size: Size) {
  spec had = (old self).pieces()
  spec whole = (old buffers).string(had)

  proved require @is_valid(buffers) and size <= size_of(had)

  claim @is_valid(buffers) and buffers.exchanged(old buffers, had, @pieces())
  claim buffers.only_freed_since(old buffers)
  claim size_of(@pieces()) == size_of(had) - size
  claim buffers.string(@pieces()) == whole[..size_of(had) - size]

  var left = size
  proof string_size(buffers, had)
  while left > 0 {
    invariant 0 <= left <= size and size_of(@pieces()) == size_of(had) - (size - left)
    invariant @is_valid(buffers) and buffers.exchanged(old buffers, had, @pieces())
    invariant buffers.string(@pieces()) == whole[..size_of(@pieces())]

    spec (pieces, before) = (@pieces(), buffers)
    last = @last()
    proof piece_in_string(buffers, pieces, pieces.size - 1)
    if left < last.size {
      @resize_last(last.part(0, last.size - left))
      proof back_is_cut(buffers, pieces, @pieces(), left)
      return
    }

    buffers.release(last.buffer)
    @pop_back()
    prove every id: BufferId {
      pieces_in(pieces, id) == pieces_in(@pieces(), id) + Int(id == last.buffer)
    }

    proof survivors_are_unchanged(before, buffers, @pieces())
    left -= last.size
  }
}

// Returns the bytes from `at` on, and keeps the rest. Only the side that has fewer pieces is moved,
// so taking a string apart from either end is linear.
internal fn Rope.split_off(edit self, edit buffers: Buffers, at: Size) -> Rope {
  spec had = (old self).pieces()
  spec whole = (old buffers).string(had)

  proved require @is_valid(buffers) and at <= size_of(had)

  claim @is_valid(buffers) and result.is_valid(buffers)
  claim buffers.exchanged(old buffers, had, @pieces() + result.pieces())
  claim buffers.only_freed_since(old buffers)
  claim size_of(@pieces()) == at and buffers.string(@pieces()) == whole[..at]
  claim size_of(result.pieces()) == size_of(had) - at
    and buffers.string(result.pieces()) == whole[at..]

  proof string_size(buffers, had)
  if @is_before_middle_piece(at) {
    front = @slice(edit buffers, 0, at)
    spec shared = buffers
    proof survivors_are_unchanged(old buffers, buffers, had)
    @drop_front(edit buffers, at)
    proof survivors_are_unchanged(shared, buffers, front.pieces())
    replace(edit self, take front)
  } else {
    back_size = @size() - at
    back = @slice(edit buffers, at, back_size)
    spec shared = buffers
    proof survivors_are_unchanged(old buffers, buffers, had)
    @drop_back(edit buffers, back_size)
    proof survivors_are_unchanged(shared, buffers, back.pieces())
    back
  }
}

fn Rope.is_before_middle_piece(self, at: Size) -> Bool {
  proved require @is_sound()

  self is :chain(Chain { links, .. }) and at < links[links.size / 2].position -% links[0].position
}

internal fn Rope.release(take self, edit buffers: Buffers) {
  spec had = (old self).pieces()

  proved require @is_valid(buffers)

  claim buffers.exchanged(old buffers, had, []) and buffers.only_freed_since(old buffers)

  for index in 0..@piece_count() {
    invariant buffers.exchanged(old buffers, had[..index], [])
      and buffers.only_freed_since(old buffers)

    buffers.release(@piece(index).buffer)
  }
}

// Lets go of every piece, and becomes the only piece of a new buffer.
internal fn Rope.replace_with_buffer(edit self, edit buffers: Buffers, take bytes: List<u8>) {
  proved require @is_valid(buffers) and bytes.size > 0

  claim @is_valid(buffers) and buffers.exchanged(old buffers, (old self).pieces(), @pieces())
  claim size_of(@pieces()) == old bytes.size and buffers.string(@pieces()) == old bytes
  claim @pieces() is [piece]
    and buffers.content(piece.buffer) == old bytes
    and buffers.reference_count(piece.buffer) == 1
  claim buffers.bytes_held <= old buffers.bytes_held + old bytes.size

  replace(edit self, :empty).release(edit buffers)
  self = :single(buffers.add(take bytes))
}

// Records that a piece's bytes are now somewhere else. The caller moves its reference.
internal fn Rope.repoint(edit self, index: Int, piece: Piece) {
  proved require @is_sound() and 0 <= index < @pieces().size and piece.size == @pieces()[index].size

  claim @is_sound() and @pieces() == (old self).pieces().with_item_at(index, piece)

  if edit self is :chain(chain) { chain.links[index].piece = piece } else { self = :single(piece) }
}

// Moves the pieces of the rope that has fewer, so building a string from either end is linear.
internal fn Rope.append(edit self, edit buffers: Buffers, take other: Rope) {
  spec had = (old self).pieces() + (old other).pieces()

  proved require @is_sound()
    and other.is_sound()
    and buffers.backs(had)
    and size_of(had) <= max_size

  claim @is_valid(buffers) and buffers.exchanged(old buffers, had, @pieces())
  claim buffers.only_freed_since(old buffers)
  claim size_of(@pieces()) == size_of(had)
    and buffers.string(@pieces()) == (old buffers).string(had)

  var back = take other
  @mend_seam(edit buffers, edit back)
  spec (fronts, backs) = (@pieces(), back.pieces())
  if back.piece_count() <= @piece_count() {
    for index in 0..back.piece_count() { @push_back(back.piece(index)) }
  } else {
    front = replace(edit self, take back)
    for index in reverse 0..front.piece_count() { @push_front(front.piece(index)) }
  }

  prove @pieces() == fronts + backs
}

// If `back` starts where this rope ends in the same buffer, the two pieces become one. So cutting
// a string and joining it again doesn't fragment it.
fn Rope.mend_seam(edit self, edit buffers: Buffers, edit back: Rope) {
  spec had = (old self).pieces() + (old back).pieces()

  proved require @is_sound() and back.is_sound() and buffers.backs(had)

  claim @is_sound() and back.is_sound() and buffers.backs(@pieces() + back.pieces())
  claim buffers.exchanged(old buffers, had, @pieces() + back.pieces())
    and buffers.only_freed_since(old buffers)
  claim size_of(@pieces() + back.pieces()) == size_of(had)
  claim buffers.string(@pieces() + back.pieces()) == (old buffers).string(had)

  if self is :empty or back is :empty { return }
  (last, next) = (@last(), back.piece(0))
  if last.buffer != next.buffer or last.end() != next.start { return }
  @resize_last(Piece { ..last, size: last.size + next.size })
  buffers.release(next.buffer)
  back.pop_front()
  proof neighbors_merge(
    old buffers,
    all_but_last((old self).pieces()),
    last,
    next,
    @pieces()[@pieces().size - 1],
    back.pieces(),
  )
  prove had == all_but_last((old self).pieces()) + [last, next] + back.pieces()
  proof survivors_are_unchanged(old buffers, buffers, @pieces() + back.pieces())
}

// The methods below rearrange pieces, and leave the reference counts to their callers.

fn Rope.last(self) -> Piece {
  proved require @pieces().size > 0

  @piece(@piece_count() - 1)
}

fn Rope.resize_first(edit self, piece: Piece) {
  proved require @is_sound() and @pieces().size > 0

  claim @is_sound() and @pieces() == [piece] + (old self).pieces()[1..]

  if edit self is :chain(Chain { links, .. }) {
    links.set(0, Link { position: links[0].end() -% piece.size, piece })
  } else {
    self = :single(piece)
  }
}

fn Rope.resize_last(edit self, piece: Piece) {
  proved require @is_sound() and @pieces().size > 0

  claim @is_sound() and @pieces() == all_but_last((old self).pieces()) + [piece]

  if edit self is :chain(Chain { links, .. }) {
    links[links.size - 1].piece = piece
  } else {
    self = :single(piece)
  }
}

// Moves the links on the side that has fewer, but needn't renumber them.
fn Rope.replace_with_two(edit self, index: Size, first: Piece, second: Piece) {
  spec had = (old self).pieces()

  proved require @is_sound() and index < had.size and first.size + second.size == had[index].size

  claim @is_sound() and @pieces() == had[..index] + [first, second] + had[index + 1..]

  if edit self is :chain(Chain { links, room }) {
    links[index].piece = first
    links.insert(index + 1, Link { position: links[index].end(), piece: second })
    room = max(room, links.size)
  } else {
    self = pair(first, second)
  }
}

fn Rope.push_front(edit self, piece: Piece) {
  proved require @is_sound()

  claim @is_sound() and @pieces() == [piece] + (old self).pieces()

  match edit self {
    :empty => self = :single(piece)
    :single(second) => self = pair(piece, second)
    :chain(Chain { links, room }) => {
      links.push_front(Link { position: links[0].position -% piece.size, piece })
      room = max(room, links.size)
    }
  }
}

fn Rope.push_back(edit self, piece: Piece) {
  proved require @is_sound()

  claim @is_sound() and @pieces() == (old self).pieces() + [piece]

  match edit self {
    :empty => self = :single(piece)
    :single(first) => self = pair(first, piece)
    :chain(Chain { links, room }) => {
      links.push_back(Link { position: links[links.size - 1].end(), piece })
      room = max(room, links.size)
    }
  }
}

fn Rope.pop_front(edit self) {
  proved require @is_sound() and @pieces().size > 0

  claim @is_sound() and @pieces() == (old self).pieces()[1..]

  if edit self is :chain(chain) {
    chain.links.pop_front()
    if chain.links.size == 1 { self = :single(chain.links[0].piece) } else { chain.shed_room() }
  } else {
    self = :empty
  }
}

fn Rope.pop_back(edit self) {
  proved require @is_sound() and @pieces().size > 0

  claim @is_sound() and @pieces() == all_but_last((old self).pieces())

  if edit self is :chain(chain) {
    chain.links.pop_back()
    if chain.links.size == 1 { self = :single(chain.links[0].piece) } else { chain.shed_room() }
  } else {
    self = :empty
  }
}

// Waits until most of the room is spare, so that moving the links costs a constant for each pop.
fn Chain.shed_room(edit self) {
  if @room > 4 * @links.size {
    @links.shrink_to_fit()
    @room = @links.size
  }
}

fn pair(first: Piece, second: Piece) -> Rope {
  claim result.is_sound() and result.pieces() == [first, second]

  links: List<Link> = [
    Link { position: 0, piece: first },
    Link { position: first.size, piece: second },
  ]

  :chain(Box.of(Chain { links: Deque.of(links), room: 2 }))
}

// The claims above are written in terms of these definitions, which are never compiled.

internal spec fn Rope.pieces(self) -> [Piece] {
  match self {
    :empty => []
    :single(piece) => [piece]
    :chain(chain) => chain.links.items().map(link => link.piece)
  }
}

// Whether each link of a chain starts where the one before it ends, and the chain's memory is in
// proportion to the pieces that it has now, however many it once had.
internal spec fn Rope.is_sound(self) -> Bool {
  :chain(Chain { links, room }) = self else return true
  items = links.items()
  2 <= items.size <= room <= 4 * items.size
    and every i in 1..items.size { items[i].position == items[i - 1].end() }
}

internal spec fn Rope.is_valid(self, buffers: Buffers) -> Bool {
  @is_sound() and size_of(@pieces()) <= max_size and buffers.backs(@pieces())
}

// Whether the byte at a position is at this offset in the piece that has this index.
internal spec fn is_place(pieces: [Piece], at: Int, index: Int, offset: Int) -> Bool {
  0 <= index < pieces.size
    and 0 <= offset < pieces[index].size
    and size_of(pieces[..index]) + offset == at
}

internal spec fn size_of(pieces: [Piece]) -> Int { pieces.sum(piece => piece.size) }

spec fn all_but_last(pieces: [Piece]) -> [Piece] { pieces[..max(pieces.size - 1, 0)] }
