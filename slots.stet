// The table of a pool's strings. Each handle and each loan has a slot in it.
import ./buffers { BufferId, Buffers, Piece, max_size, pieces_in }
import ./rope { Rope, size_of }
import ./roster { Roster }

internal type Holder = nobody | handle | loan
internal data Slot { holder: Holder, rope: Rope }

// The pool edits the ropes in place.
internal type Slots { pub entries: List<Slot> = [], pub readonly roster: Roster = Roster.new() }

internal fn Slots.new() -> Slots {
  claim result.is_sound() and result.entries.is_empty()

  Slots {}
}

internal fn Slots.used_count(self) -> Size {
  proved require @is_sound()

  claim result == @in_use()

  @roster.count
}

// Whether a slot has this holder, and a string of this size.
internal fn Slots.has(self, slot: Size, holder: Holder, size: Size) -> Bool {
  proved require @is_sound() and holder != :nobody

  claim result == (@holder(slot) == holder and size_of(@pieces(slot)) == size)

  @entries.get(slot) is some(entry) and entry.holder == holder and entry.rope.size() == size
}

internal fn Slots.add(edit self, holder: Holder, take rope: Rope) -> Size {
  spec pieces = (old rope).pieces()

  proved require @is_sound()
    and holder != :nobody
    and rope.is_sound()
    and size_of(pieces) <= max_size

  claim (old self).holder(result) == :nobody
    and @holder(result) == holder
    and @pieces(result) == pieces
  claim @is_sound() and @differs_only_in(result, old self)
  claim @in_use() == (old self).in_use() + 1
  claim every id: BufferId {
    @references_to(id) == (old self).references_to(id) + pieces_in(pieces, id)
      and @loans_of(id)
        == (old self).loans_of(id) + if holder == :loan { pieces_in(pieces, id) } else { 0 }
  }

  slot = @roster.add()
  entry = Slot { holder, rope: take rope }
  if slot < @entries.size { @entries[slot] = take entry } else { @entries.push(take entry) }
  slot
}

internal fn Slots.remove(edit self, slot: Size) -> Rope {
  spec pieces = (old self).pieces(slot)
  spec was_lent = (old self).holder(slot) == :loan

  proved require @is_sound() and @holder(slot) != :nobody

  claim result.is_sound() and result.pieces() == pieces and @holder(slot) == :nobody
  claim @is_sound() and @differs_only_in(slot, old self)
  claim @in_use() == (old self).in_use() - 1
  claim every id: BufferId {
    @references_to(id) == (old self).references_to(id) - pieces_in(pieces, id)
      and @loans_of(id)
        == (old self).loans_of(id) - if was_lent { pieces_in(pieces, id) } else { 0 }
  }

  @roster.remove(slot)
  edit entry = @entries[slot]
  entry.holder = :nobody
  replace(edit entry.rope, :empty)
}

// The claims above are written in terms of these definitions, which are never compiled. A slot that
// has no entry counts as a vacant one.

internal spec fn Slots.holder(self, slot: Int) -> Holder {
  if 0 <= slot < @entries.size { @entries[slot].holder } else { :nobody }
}

internal spec fn Slots.pieces(self, slot: Int) -> [Piece] {
  if 0 <= slot < @entries.size { @entries[slot].rope.pieces() } else { [] }
}

internal spec fn Slots.in_use(self) -> Int { @entries.count(entry => entry.holder != :nobody) }

// Only a slot that's in use has pieces, and it's never given out again. Every other can be reused.
internal spec fn Slots.is_sound(self) -> Bool {
  (every entry in @entries {
    entry.rope.is_sound()
      and size_of(entry.rope.pieces()) <= max_size
      and if entry.holder == :nobody { entry.rope is :empty }
  })
    and @roster.limit() == @entries.size
    and (every slot, entry in @entries { @roster.has(slot) == (entry.holder != :nobody) })
    and @roster.count == @in_use()
}

internal spec fn Slots.lie_within(self, buffers: Buffers) -> Bool {
  every slot in 0..@entries.size {
    every piece in @pieces(slot) { buffers.holds(piece) }
  }
}

// How many pieces, of all the handles and loans, lie in a buffer.
internal spec fn Slots.references_to(self, id: BufferId) -> Int {
  @entries.sum(entry => pieces_in(entry.rope.pieces(), id))
}

// How many of those are pieces of loans.
internal spec fn Slots.loans_of(self, id: BufferId) -> Int {
  @entries.sum(entry => if entry.holder == :loan { pieces_in(entry.rope.pieces(), id) } else { 0 })
}

internal spec fn Slots.differs_only_in(self, slot: Int, before: Slots) -> Bool {
  every other in 0..max(@entries.size, before.entries.size) {
    other == slot
      or (@holder(other) == before.holder(other) and @pieces(other) == before.pieces(other))
  }
}
