// Lemmas for the claims in slices.stet and loans.stet.
part of slices

// A call changes up to two slots, and passes this for any that it doesn't.
const no_slot = -1

spec fn differ(a: Int, b: Int) -> Bool { a != b or a == no_slot }

// Different slots have different references.
proof fn slots_fit(slots: Slots, a: Int, b: Int, c: Int, id: BufferId) {
  require differ(a, b), differ(a, c), differ(b, c)

  claim pieces_in(slots.pieces(a), id)
      + pieces_in(slots.pieces(b), id)
      + pieces_in(slots.pieces(c), id)
    <= slots.references_to(id)

  prove every n in 0..=slots.entries.size {
    slots.entries[..n].sum(entry => pieces_in(entry.rope.pieces(), id))
      >= Int(a < n) * pieces_in(slots.pieces(a), id)
        + Int(b < n) * pieces_in(slots.pieces(b), id)
        + Int(c < n) * pieces_in(slots.pieces(c), id)
  }
}

proof fn slots_are_backed(pool: Pool, a: Int, b: Int) {
  require differ(a, b)

  claim pool.buffers.backs(pool.slots.pieces(a))
    and pool.buffers.backs(pool.slots.pieces(a) + pool.slots.pieces(b))
  claim pool.buffers.string(pool.slots.pieces(a)).size == size_of(pool.slots.pieces(a))
  claim pool.buffers.string(pool.slots.pieces(b)).size == size_of(pool.slots.pieces(b))

  prove every id: BufferId {
    pieces_in(pool.slots.pieces(a), id) + pieces_in(pool.slots.pieces(b), id)
      <= pool.buffers.reference_count(id)
  } by {
    slots_fit(pool.slots, a, b, no_slot, id)
  }

  string_size(pool.buffers, pool.slots.pieces(a))
}

// Each piece in another slot is a reference that the exchange didn't have, which protects its
// buffer.
proof fn others_are_unchanged(pool: Pool, buffers: Buffers, a: Int, b: Int, has: [Piece]) {
  spec had = pool.slots.pieces(a) + pool.slots.pieces(b)

  require differ(a, b), buffers.exchanged_references(pool.buffers, had, has)

  claim every slot in 0..pool.slots.entries.size {
    slot == a or slot == b or is_unchanged(pool.buffers, buffers, pool.slots.pieces(slot))
  } by {
    if slot != a and slot != b {
      prove every id: BufferId {
        pieces_in(had, id) + pieces_in(pool.slots.pieces(slot), id)
          <= pool.buffers.reference_count(id)
      } by {
        slots_fit(pool.slots, a, b, slot, id)
      }

      bystanders_are_unchanged(pool.buffers, buffers, had, has, pool.slots.pieces(slot))
    }
  }
}

spec fn is_unchanged(before: Buffers, after: Buffers, pieces: [Piece]) -> Bool {
  after.string(pieces) == before.string(pieces)
    and every piece in pieces { after.content(piece.buffer) == before.content(piece.buffer) }
}

// Whether what follows a position is the chunk in hand, and then the rest of the chunks.
spec fn is_at(bytes: [u8], at: Int, chunk: [u8]?, rest: Chunks) -> Bool {
  0 <= at <= bytes.size
    and if chunk is some(next) {
      not next.is_empty() and bytes[at..] == next + rest.bytes_left()
    } else {
      at == bytes.size
    }
}

proof fn first_difference_decides(a: [u8], b: [u8], at: Int, size: Int) {
  require 0 <= at, 0 <= size, at + size <= a.size, at + size <= b.size
  require a[..at] == b[..at], a[at..at + size] != b[at..at + size]

  claim a != b and a.less(b) == a[at..at + size].less(b[at..at + size])
}

// If one string ends before they differ, their sizes decide their order.
proof fn shorter_comes_first(a: [u8], b: [u8], at: Int) {
  require at == min(a.size, b.size), a[..at] == b[..at]

  claim a.less(b) == (a.size < b.size) and (a == b) == (a.size == b.size)

  less_past(a, b, at)  // What follows the bytes that they share decides their order.
}
