// A byte string as a sequence of pieces. Each piece in a Rope holds one reference to its buffer.
import ./buffers { Buffers, Piece }

// Most strings are one piece, and those need no allocation. A chain has at least two.
internal type Rope = empty | single(Piece) | chain(Box<Deque<Link>>)

// Positions count bytes from an arbitrary origin, so that either end of a chain can change without
// renumbering the rest. Only their differences matter, so they wrap, as TCP's sequence numbers do.
type Link { position: Int, piece: Piece }

fn Link.end(self) -> Int { @position +% @piece.size }

internal fn Rope.piece_count(self) -> Size {
  match self {
    :empty => 0
    :single(_) => 1
    :chain(links) => links.size
  }
}

internal fn Rope.piece(self, index: Int) -> Piece {
  require 0 <= index < @piece_count()

  match self {
    :empty => panic("an empty rope has no pieces")
    :single(piece) => piece
    :chain(links) => links[index].piece
  }
}

// Finds the byte at a position. Returns its piece's index, and its offset in that piece.
internal fn Rope.locate(self, at: Size) -> (Size, Size) {
  :chain(links) = self else return (0, at)
  origin = links[0].position
  var low = 0, high = links.size

  // Parsers cut at the ends, so those don't pay for a search.
  if at < links[0].piece.size { return (0, at) }
  if links[high - 1].position -% origin <= at { low = high - 1 }

  while high - low > 1 {
    middle = (low + high) / 2
    if links[middle].position -% origin <= at { low = middle } else { high = middle }
  }

  (low, at - (links[low].position -% origin))
}

// Returns a new rope of `size` bytes from `start` on, which shares this one's buffers.
internal fn Rope.slice(self, edit buffers: Buffers, start: Size, size: Size) -> Rope {
  var sliced = Rope.empty, left = size
  var (index, offset) = @locate(start)
  while left > 0 {
    whole = @piece(index)
    piece = whole.part(offset, min(whole.size - offset, left))
    buffers.retain(piece.buffer)
    sliced.push_back(piece)
    left -= piece.size
    index += 1
    offset = 0
  }

  sliced
}

internal fn Rope.drop_front(edit self, edit buffers: Buffers, size: Size) {
  var left = size
  while left > 0 {
    first = @piece(0)
    if left < first.size {
      @resize_first(first.part(left, first.size - left))
      return
    }

    buffers.release(first.buffer)
    @pop_front()
    left -= first.size
  }
}

internal fn Rope.drop_back(edit self, edit buffers: Buffers, size: Size) {
  var left = size
  while left > 0 {
    last = @last()
    if left < last.size {
      @resize_last(last.part(0, last.size - left))
      return
    }

    buffers.release(last.buffer)
    @pop_back()
    left -= last.size
  }
}

internal fn Rope.release(take self, edit buffers: Buffers) {
  for index in 0..@piece_count() { buffers.release(@piece(index).buffer) }
}

internal fn Rope.write(edit self, edit buffers: Buffers, at: Size, bytes: [u8]) {
  var rest = bytes
  var (index, offset) = @locate(at)
  while not rest.is_empty() {
    piece = @piece(index)
    size = min(piece.size - offset, rest.size)
    @repoint(index, buffers.write(piece, offset, rest[..size]))
    rest = rest[size..]
    index += 1
    offset = 0
  }
}

// Records that a piece's bytes are now somewhere else. The caller moves its reference.
internal fn Rope.repoint(edit self, index: Int, piece: Piece) {
  require piece.size == @piece(index).size

  if edit self is :chain(links) { links[index].piece = piece } else { self = :single(piece) }
}

// Moves the pieces of the rope that has fewer, so building a string from either end is linear.
internal fn Rope.append(edit self, edit buffers: Buffers, take other: Rope) {
  var back = take other
  @mend_seam(edit buffers, edit back)
  if back.piece_count() <= @piece_count() {
    for index in 0..back.piece_count() { @push_back(back.piece(index)) }
  } else {
    front = replace(edit self, take back)
    for index in reverse 0..front.piece_count() { @push_front(front.piece(index)) }
  }
}

// If `back` starts where this rope ends in the same buffer, the two pieces become one. So cutting
// a string and joining it again doesn't fragment it.
fn Rope.mend_seam(edit self, edit buffers: Buffers, edit back: Rope) {
  if self is :empty or back is :empty { return }
  (last, next) = (@last(), back.piece(0))
  if last.buffer != next.buffer or last.end() != next.start { return }
  @resize_last(Piece { ..last, size: last.size + next.size })
  buffers.release(next.buffer)
  back.pop_front()
}

// The methods below rearrange pieces, and leave the reference counts to their callers.

fn Rope.last(self) -> Piece { @piece(@piece_count() - 1) }

fn Rope.resize_first(edit self, piece: Piece) {
  if edit self is :chain(links) {
    links.set(0, Link { position: links[0].end() -% piece.size, piece })
  } else {
    self = :single(piece)
  }
}

fn Rope.resize_last(edit self, piece: Piece) {
  if edit self is :chain(links) {
    links[links.size - 1].piece = piece
  } else {
    self = :single(piece)
  }
}

fn Rope.push_front(edit self, piece: Piece) {
  match edit self {
    :empty => self = :single(piece)
    :single(second) => self = pair(piece, second)
    :chain(links) => links.push_front(Link { position: links[0].position -% piece.size, piece })
  }
}

fn Rope.push_back(edit self, piece: Piece) {
  match edit self {
    :empty => self = :single(piece)
    :single(first) => self = pair(first, piece)
    :chain(links) => links.push_back(Link { position: links[links.size - 1].end(), piece })
  }
}

fn Rope.pop_front(edit self) {
  if edit self is :chain(links) {
    links.pop_front()
    if links.size == 1 { self = :single(links[0].piece) }
  } else {
    self = :empty
  }
}

fn Rope.pop_back(edit self) {
  if edit self is :chain(links) {
    links.pop_back()
    if links.size == 1 { self = :single(links[0].piece) }
  } else {
    self = :empty
  }
}

fn pair(first: Piece, second: Piece) -> Rope {
  links: List<Link> = [
    Link { position: 0, piece: first },
    Link { position: first.size, piece: second },
  ]

  :chain(Box.of(Deque.of(links)))
}
