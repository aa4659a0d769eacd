// How a rope stores its pieces, finds a byte among them, and adds or removes one. Only this file
// looks inside a chain, and it knows nothing of buffers.
part of rope

// A deque keeps memory for the most links that it has had, and doesn't reveal how many that is. So
// `capacity` keeps count.
type Chain { links: Deque<Link>, capacity: Size }

// Positions count bytes from an arbitrary origin, so that either end of a chain can change without
// renumbering the rest. Only their differences matter, so they wrap, as TCP's sequence numbers do.
type Link { position: Int, piece: Piece }

fn Link.end(self) -> Int { @position +% @piece.size }

internal fn Rope.piece_count(self) -> Size {
  claim result == @pieces().size

  match self {
    :empty => 0
    :single(_) => 1
    :chain(chain) => chain.links.size
  }
}

internal fn Rope.piece(self, index: Int) -> Piece {
  proved require 0 <= index < @pieces().size

  claim result == @pieces()[index]

  match self {
    :empty => never
    :single(piece) => piece
    :chain(chain) => chain.links[index].piece
  }
}

fn Rope.last(self) -> Piece {
  proved require @pieces().size > 0

  @piece(@piece_count() - 1)
}

// This takes constant time.
internal fn Rope.size(self) -> Int {
  proved require @is_sound() and size_of(@pieces()) <= max_size

  claim result == size_of(@pieces())

  proof positions_count_bytes(self, @pieces().size - 1)
  match self {
    :empty => 0
    :single(piece) => piece.size
    :chain(Chain { links, .. }) => links[links.size - 1].end() -% links[0].position
  }
}

// Finds the byte at a position. Returns its piece's index, and its offset in that piece.
internal fn Rope.locate(self, at: Size) -> (Size, Size) {
  proved require @is_sound() and at <= size_of(@pieces()) <= max_size

  claim if at < size_of(@pieces()) { is_location(@pieces(), at, result.0, result.1) }

  :chain(Chain { links, .. }) = self else return (0, at)
  origin = links[0].position
  var low = 0, high = links.size

  // Parsers cut at the ends, so those don't pay for a search.
  if at < links[0].piece.size { return (0, at) }
  proof positions_count_bytes(self, high - 1)
  if links[high - 1].position -% origin <= at { low = high - 1 }

  while high - low > 1 {
    invariant 0 <= low < high <= links.size and size_of(@pieces()[..low]) <= at
    invariant high == links.size or at < size_of(@pieces()[..high])

    middle = (low + high) / 2
    proof positions_count_bytes(self, middle)
    if links[middle].position -% origin <= at { low = middle } else { high = middle }
  }

  proof positions_count_bytes(self, low)
  (low, at - (links[low].position -% origin))
}

fn Rope.is_before_middle_piece(self, at: Size) -> Bool {
  proved require @is_sound()

  self is :chain(Chain { links, .. }) and at < links[links.size / 2].position -% links[0].position
}

// The methods below rearrange pieces, and leave the reference counts to their callers.

// Records that a piece's bytes are now somewhere else. The caller moves its reference.
internal fn Rope.repoint(edit self, index: Int, piece: Piece) {
  proved require @is_sound() and 0 <= index < @pieces().size and piece.size == @pieces()[index].size

  claim @is_sound() and @pieces() == (old self).pieces().with_item_at(index, piece)

  if edit self is :chain(chain) { chain.links[index].piece = piece } else { self = :single(piece) }
}

fn Rope.resize_first(edit self, piece: Piece) {
  proved require @is_sound() and @pieces().size > 0

  claim @is_sound() and @pieces() == [piece] + (old self).pieces()[1..]

  if edit self is :chain(Chain { links, .. }) {
    links.set(0, Link { position: links[0].end() -% piece.size, piece })
  } else {
    self = :single(piece)
  }
}

fn Rope.resize_last(edit self, piece: Piece) {
  proved require @is_sound() and @pieces().size > 0

  claim @is_sound() and @pieces() == all_but_last((old self).pieces()) + [piece]

  if edit self is :chain(Chain { links, .. }) {
    links[links.size - 1].piece = piece
  } else {
    self = :single(piece)
  }
}

// Moves the links on the side that has fewer, but needn't renumber them.
fn Rope.replace_with_two(edit self, index: Size, first: Piece, second: Piece) {
  spec had = (old self).pieces()

  proved require @is_sound() and index < had.size and first.size + second.size == had[index].size

  claim @is_sound() and @pieces() == had[..index] + [first, second] + had[index + 1..]

  if edit self is :chain(Chain { links, capacity }) {
    links[index].piece = first
    links.insert(index + 1, Link { position: links[index].end(), piece: second })
    capacity = max(capacity, links.size)
  } else {
    self = pair(first, second)
  }
}

fn Rope.push_front(edit self, piece: Piece) {
  proved require @is_sound()

  claim @is_sound() and @pieces() == [piece] + (old self).pieces()

  match edit self {
    :empty => self = :single(piece)
    :single(second) => self = pair(piece, second)
    :chain(Chain { links, capacity }) => {
      links.push_front(Link { position: links[0].position -% piece.size, piece })
      capacity = max(capacity, links.size)
    }
  }
}

fn Rope.push_back(edit self, piece: Piece) {
  proved require @is_sound()

  claim @is_sound() and @pieces() == (old self).pieces() + [piece]

  match edit self {
    :empty => self = :single(piece)
    :single(first) => self = pair(first, piece)
    :chain(Chain { links, capacity }) => {
      links.push_back(Link { position: links[links.size - 1].end(), piece })
      capacity = max(capacity, links.size)
    }
  }
}

fn Rope.pop_front(edit self) {
  proved require @is_sound() and @pieces().size > 0

  claim @is_sound() and @pieces() == (old self).pieces()[1..]

  if edit self is :chain(chain) {
    chain.links.pop_front()
    if chain.links.size == 1 { self = :single(chain.links[0].piece) } else { chain.shed_capacity() }
  } else {
    self = :empty
  }
}

fn Rope.pop_back(edit self) {
  proved require @is_sound() and @pieces().size > 0

  claim @is_sound() and @pieces() == all_but_last((old self).pieces())

  if edit self is :chain(chain) {
    chain.links.pop_back()
    if chain.links.size == 1 { self = :single(chain.links[0].piece) } else { chain.shed_capacity() }
  } else {
    self = :empty
  }
}

// Waits until most of the capacity is unused, so that moving links costs a constant for each pop.
fn Chain.shed_capacity(edit self) {
  if @capacity > 4 * @links.size {
    @links.shrink_to_fit()
    @capacity = @links.size
  }
}

fn pair(first: Piece, second: Piece) -> Rope {
  claim result.is_sound() and result.pieces() == [first, second]

  links: List<Link> = [
    Link { position: 0, piece: first },
    Link { position: first.size, piece: second },
  ]

  :chain(Box.of(Chain { links: Deque.of(links), capacity: 2 }))
}

// The claims above are written in terms of these definitions, which are never compiled.

internal spec fn Rope.pieces(self) -> [Piece] {
  match self {
    :empty => []
    :single(piece) => [piece]
    :chain(chain) => chain.links.items().map(link => link.piece)
  }
}

// Whether each link of a chain starts where the one before it ends, and the chain's memory is in
// proportion to the pieces that it has now, however many it once had.
internal spec fn Rope.is_sound(self) -> Bool {
  :chain(Chain { links, capacity }) = self else return true
  items = links.items()
  2 <= items.size <= capacity <= 4 * items.size
    and every i in 1..items.size { items[i].position == items[i - 1].end() }
}

// Whether the byte at a position is at this offset in the piece that has this index.
internal spec fn is_location(pieces: [Piece], at: Int, index: Int, offset: Int) -> Bool {
  0 <= index < pieces.size
    and 0 <= offset < pieces[index].size
    and size_of(pieces[..index]) + offset == at
}

internal spec fn size_of(pieces: [Piece]) -> Int { pieces.sum(piece => piece.size) }

spec fn all_but_last(pieces: [Piece]) -> [Piece] { pieces[..max(pieces.size - 1, 0)] }

// Positions wrap, but no string is long enough for their differences to.
proof fn positions_count_bytes(rope: Rope, index: Int) {
  require rope.is_sound(), size_of(rope.pieces()) <= max_size, index < rope.pieces().size

  claim if rope is :chain(Chain { links, .. }) and index >= 0 {
    links.items()[index].position -% links.items()[0].position == size_of(rope.pieces()[..index])
      and links.items()[index].end() -% links.items()[0].position
        == size_of(rope.pieces()[..index + 1])
  }

  if index > 0 { positions_count_bytes(rope, index - 1) }
}
