// A byte string as a sequence of pieces. Each piece in a Rope holds one reference to its buffer.
part proofs/rope

import ./buffers { Buffers, Piece }

// The largest Size.
internal const max_size = 1 << 56

// Most strings are one piece, and those need no allocation. A chain has at least two.
internal type Rope = empty | single(Piece) | chain(Box<Deque<Link>>)

// Positions count bytes from an arbitrary origin, so that either end of a chain can change without
// renumbering the rest. Only their differences matter, so they wrap, as TCP's sequence numbers do.
type Link { position: Int, piece: Piece }

fn Link.end(self) -> Int { @position +% @piece.size }

internal fn Rope.piece_count(self) -> Size {
  claim result == @pieces().size

  match self {
    :empty => 0
    :single(_) => 1
    :chain(links) => links.size
  }
}

internal fn Rope.piece(self, index: Int) -> Piece {
  proved require 0 <= index < @pieces().size

  claim result == @pieces()[index]

  match self {
    :empty => panic("an empty rope has no pieces")
    :single(piece) => piece
    :chain(links) => links[index].piece
  }
}

// This takes constant time.
internal fn Rope.size(self) -> Int {
  proved require @is_sound() and size_of(@pieces()) <= max_size

  claim result == size_of(@pieces())

  proof positions_count_bytes(self, @pieces().size - 1)
  match self {
    :empty => 0
    :single(piece) => piece.size
    :chain(links) => links[links.size - 1].end() -% links[0].position
  }
}

// Finds the byte at a position. Returns its piece's index, and its offset in that piece.
internal fn Rope.locate(self, at: Size) -> (Size, Size) {
  proved require @is_sound() and at <= size_of(@pieces()) <= max_size

  claim result.0 <= @pieces().size and size_of(@pieces()[..result.0]) + result.1 == at
  claim if at < size_of(@pieces()) {
    result.0 < @pieces().size and result.1 < @pieces()[result.0].size
  }

  :chain(links) = self else return (0, at)
  origin = links[0].position
  var low = 0, high = links.size

  // Parsers cut at the ends, so those don't pay for a search.
  if at < links[0].piece.size { return (0, at) }
  proof positions_count_bytes(self, high - 1)
  if links[high - 1].position -% origin <= at { low = high - 1 }

  while high - low > 1 {
    invariant 0 <= low < high <= links.size and size_of(@pieces()[..low]) <= at
    invariant high == links.size or at < size_of(@pieces()[..high])

    middle = (low + high) / 2
    proof positions_count_bytes(self, middle)
    if links[middle].position -% origin <= at { low = middle } else { high = middle }
  }

  proof positions_count_bytes(self, low)
  (low, at - (links[low].position -% origin))
}

// Returns a new rope of `size` bytes from `start` on, which shares this one's buffers.
internal fn Rope.slice(self, edit buffers: Buffers, start: Size, size: Size) -> Rope {
  var sliced = Rope.empty, left = size
  var (index, offset) = @locate(start)
  while left > 0 {
    whole = @piece(index)
    piece = whole.part(offset, min(whole.size - offset, left))
    buffers.retain(piece.buffer)
    sliced.push_back(piece)
    left -= piece.size
    index += 1
    offset = 0
  }

  sliced
}

internal fn Rope.drop_front(edit self, edit buffers: Buffers, size: Size) {
  var left = size
  while left > 0 {
    first = @piece(0)
    if left < first.size {
      @resize_first(first.part(left, first.size - left))
      return
    }

    buffers.release(first.buffer)
    @pop_front()
    left -= first.size
  }
}

internal fn Rope.drop_back(edit self, edit buffers: Buffers, size: Size) {
  var left = size
  while left > 0 {
    last = @last()
    if left < last.size {
      @resize_last(last.part(0, last.size - left))
      return
    }

    buffers.release(last.buffer)
    @pop_back()
    left -= last.size
  }
}

internal fn Rope.release(take self, edit buffers: Buffers) {
  for index in 0..@piece_count() { buffers.release(@piece(index).buffer) }
}

internal fn Rope.write(edit self, edit buffers: Buffers, at: Size, bytes: [u8]) {
  var rest = bytes
  var (index, offset) = @locate(at)
  while not rest.is_empty() {
    piece = @piece(index)
    size = min(piece.size - offset, rest.size)
    @repoint(index, buffers.write(piece, offset, rest[..size]))
    rest = rest[size..]
    index += 1
    offset = 0
  }
}

// Records that a piece's bytes are now somewhere else. The caller moves its reference.
internal fn Rope.repoint(edit self, index: Int, piece: Piece) {
  proved require @is_sound() and 0 <= index < @pieces().size and piece.size == @pieces()[index].size

  claim @is_sound() and @pieces() == (old self).pieces().with_item_at(index, piece)

  if edit self is :chain(links) { links[index].piece = piece } else { self = :single(piece) }
}

// Moves the pieces of the rope that has fewer, so building a string from either end is linear.
internal fn Rope.append(edit self, edit buffers: Buffers, take other: Rope) {
  var back = take other
  @mend_seam(edit buffers, edit back)
  if back.piece_count() <= @piece_count() {
    for index in 0..back.piece_count() { @push_back(back.piece(index)) }
  } else {
    front = replace(edit self, take back)
    for index in reverse 0..front.piece_count() { @push_front(front.piece(index)) }
  }
}

// If `back` starts where this rope ends in the same buffer, the two pieces become one. So cutting
// a string and joining it again doesn't fragment it.
fn Rope.mend_seam(edit self, edit buffers: Buffers, edit back: Rope) {
  if self is :empty or back is :empty { return }
  (last, next) = (@last(), back.piece(0))
  if last.buffer != next.buffer or last.end() != next.start { return }
  @resize_last(Piece { ..last, size: last.size + next.size })
  buffers.release(next.buffer)
  back.pop_front()
}

// The methods below rearrange pieces, and leave the reference counts to their callers.

fn Rope.last(self) -> Piece {
  proved require @pieces().size > 0

  @piece(@piece_count() - 1)
}

fn Rope.resize_first(edit self, piece: Piece) {
  proved require @is_sound() and @pieces().size > 0

  claim @is_sound() and @pieces() == [piece] + (old self).pieces()[1..]

  if edit self is :chain(links) {
    links.set(0, Link { position: links[0].end() -% piece.size, piece })
  } else {
    self = :single(piece)
  }
}

fn Rope.resize_last(edit self, piece: Piece) {
  proved require @is_sound() and @pieces().size > 0

  claim @is_sound() and @pieces() == all_but_last((old self).pieces()) + [piece]

  if edit self is :chain(links) {
    links[links.size - 1].piece = piece
  } else {
    self = :single(piece)
  }
}

fn Rope.push_front(edit self, piece: Piece) {
  proved require @is_sound()

  claim @is_sound() and @pieces() == [piece] + (old self).pieces()

  match edit self {
    :empty => self = :single(piece)
    :single(second) => self = pair(piece, second)
    :chain(links) => links.push_front(Link { position: links[0].position -% piece.size, piece })
  }
}

fn Rope.push_back(edit self, piece: Piece) {
  proved require @is_sound()

  claim @is_sound() and @pieces() == (old self).pieces() + [piece]

  match edit self {
    :empty => self = :single(piece)
    :single(first) => self = pair(first, piece)
    :chain(links) => links.push_back(Link { position: links[links.size - 1].end(), piece })
  }
}

fn Rope.pop_front(edit self) {
  proved require @is_sound() and @pieces().size > 0

  claim @is_sound() and @pieces() == (old self).pieces()[1..]

  if edit self is :chain(links) {
    links.pop_front()
    if links.size == 1 { self = :single(links[0].piece) }
  } else {
    self = :empty
  }
}

fn Rope.pop_back(edit self) {
  proved require @is_sound() and @pieces().size > 0

  claim @is_sound() and @pieces() == all_but_last((old self).pieces())

  if edit self is :chain(links) {
    links.pop_back()
    if links.size == 1 { self = :single(links[0].piece) }
  } else {
    self = :empty
  }
}

fn pair(first: Piece, second: Piece) -> Rope {
  claim result.is_sound() and result.pieces() == [first, second]

  links: List<Link> = [
    Link { position: 0, piece: first },
    Link { position: first.size, piece: second },
  ]

  :chain(Box.of(Deque.of(links)))
}

// The claims above are written in terms of these definitions, which are never compiled.

internal spec fn Rope.pieces(self) -> [Piece] {
  match self {
    :empty => []
    :single(piece) => [piece]
    :chain(links) => links.items().map(link => link.piece)
  }
}

// Whether each link of a chain starts where the one before it ends.
internal spec fn Rope.is_sound(self) -> Bool {
  :chain(links) = self else return true
  items = links.items()
  items.size >= 2 and every i in 1..items.size { items[i].position == items[i - 1].end() }
}

internal spec fn size_of(pieces: [Piece]) -> Int { pieces.sum(piece => piece.size) }

spec fn all_but_last(pieces: [Piece]) -> [Piece] { pieces[..max(pieces.size - 1, 0)] }
