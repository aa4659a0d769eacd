// Lending a string's buffers out, so that they can be read while the pool goes on changing.
part of slices

// Direct access to a string's bytes as they were when it was lent. A program that could drop a Loan
// instead of passing it to `Pool.give_back` doesn't compile.
pub unique type Loan {
  // The loan's own handle keeps the buffers alive, and makes a write through any other copy first.
  handle: Handle,
  parts: List<LentPart>,
} must finish

type LentPart { piece: Piece, memory: Frozen<List<u8>> }
  claim @piece.start + @piece.size <= @memory.value.size

// Lends out the buffers behind a string, without copying them. Until the loan is given back, they
// aren't moved, changed or freed, whatever happens to `handle`.
pub fn Pool.lend(edit self, handle: Handle) -> Loan {
  claim @has_lent(result) and result.bytes() == (old self).bytes_of(handle)
  claim (old self).slots.holder(result.handle.slot) == :nobody
  claim @keeps_all(old self) and @copied_nothing(old self)
  claim @handles_gained(old self) == 1

  slot = @slot_of(handle)
  proof slots_are_backed(self, slot, no_slot)
  rope = @slots.entries[slot].rope.slice(edit @buffers, 0, handle.size)
  spec shared = @buffers
  parts = start_loans(edit @buffers, rope)
  proof same_string(shared, @buffers, rope.pieces())
  proof others_are_unchanged(old self, @buffers, no_slot, no_slot, rope.pieces())
  proof flat_map_same(parts, lent => lent.bytes(), rope.pieces(), piece => @buffers.seen_by(piece))
  own = Handle { pool_id: @id, slot: @slots.add(:loan, take rope), size: handle.size }
  Loan { handle: own, parts }
}

pub fn Pool.give_back(edit self, take loan: Loan) {
  spec returned = (old loan).handle.slot

  claim not @has_lent(old loan) and @keeps_all(old self) and @copied_nothing(old self)
  claim @handles_gained(old self) == -1
  claim every other: Loan {
    other.handle.slot == returned or @keeps_loan(old self, other)
  }

  Loan { handle, parts: _ } = take loan
  slot = @slot_of(handle, :loan)
  proof slots_are_backed(self, slot, no_slot)
  rope = @slots.remove(slot)
  end_loans(edit @buffers, rope)
  rope.release(edit @buffers)
  proof others_are_unchanged(old self, @buffers, slot, no_slot, [])
}

// The lent bytes in order, as slices of the buffers themselves. None of them is empty.
pub fn Loan.chunks(self) -> List<[u8]> {
  claim result.flat_map(chunk => chunk) == @bytes()
  claim every chunk in result { not chunk.is_empty() }

  chunks = @parts.map(lent => lent.memory.value[lent.piece.start..lent.piece.end()])
  proof flat_map_same(chunks, chunk => chunk, @parts, lent => lent.bytes())
  chunks
}

fn start_loans(edit buffers: Buffers, rope: Rope) -> List<LentPart> {
  proved require every piece in rope.pieces() { buffers.holds(piece) }

  claim buffers.differs_only_in_loans(old buffers) and are_lent_from(buffers, rope.pieces(), result)
  claim every id: BufferId {
    buffers.loan_count(id) == (old buffers).loan_count(id) + pieces_in(rope.pieces(), id)
  }

  var parts = List<LentPart>()
  parts.reserve_exact(rope.piece_count())
  for index in 0..rope.piece_count() {
    invariant buffers.differs_only_in_loans(old buffers)
      and are_lent_from(buffers, rope.pieces()[..index], parts)
    invariant every id: BufferId {
      buffers.loan_count(id) == (old buffers).loan_count(id) + pieces_in(rope.pieces()[..index], id)
    }

    piece = rope.piece(index)
    parts.push(LentPart { piece, memory: buffers.start_loan(piece.buffer) })
  }

  parts
}

fn end_loans(edit buffers: Buffers, rope: Rope) {
  proved require every id: BufferId { pieces_in(rope.pieces(), id) <= buffers.loan_count(id) }

  claim buffers.differs_only_in_loans(old buffers)
  claim every id: BufferId {
    buffers.loan_count(id) == (old buffers).loan_count(id) - pieces_in(rope.pieces(), id)
  }

  for index in 0..rope.piece_count() {
    invariant every id: BufferId {
      buffers.loan_count(id) == (old buffers).loan_count(id) - pieces_in(rope.pieces()[..index], id)
    }

    buffers.end_loan(rope.piece(index).buffer)
  }
}
