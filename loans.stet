// Lending a string's buffers out, so that they can be read while the pool goes on changing.
part of slices

// Direct access to a string's bytes as they were when it was lent. A program that could drop a Loan
// instead of passing it to `Pool.give_back` doesn't compile.
pub unique type Loan {
  // The loan's own handle keeps the buffers alive, and makes a write through any other copy first.
  handle: Handle,
  parts: List<LentPart>,
} must finish

type LentPart { piece: Piece, memory: Frozen<List<u8>> }

// Lends out the buffers behind a string, without copying them. Until the loan is given back, they
// aren't moved, changed or freed, whatever happens to `handle`.
pub fn Pool.lend(edit self, handle: Handle) -> Loan {
  slot = @slot_of(handle)
  rope = @slots.entries[slot].rope.slice(edit @buffers, 0, handle.size)
  parts = List.filled_by(rope.piece_count(), index => {
    piece = rope.piece(index)
    LentPart { piece, memory: @buffers.start_loan(piece.buffer) }
  })

  own = Handle { pool_id: @id, slot: @slots.add(:loan, take rope), size: handle.size }
  Loan { handle: own, parts }
}

pub fn Pool.give_back(edit self, take loan: Loan) {
  Loan { handle, parts: _ } = take loan
  slot = @slot_of(handle, :loan)
  rope = @slots.remove(slot)
  for index in 0..rope.piece_count() { @buffers.end_loan(rope.piece(index).buffer) }
  rope.release(edit @buffers)
}

// The lent bytes in order, as slices of the buffers themselves. None of them is empty.
pub fn Loan.chunks(self) -> List<[u8]> {
  @parts.map(lent => lent.memory.value[lent.piece.start..lent.piece.end()])
}
