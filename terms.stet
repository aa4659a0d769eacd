// The terms that the pool's claims are written in. None of this is compiled. Those that take a pool
// `before` compare it with the same pool after a call.
part of slices

// Whether a handle is one of this pool's, and hasn't been released.
pub spec fn Pool.has(self, handle: Handle) -> Bool { @has_as(:handle, handle) }

spec fn Pool.has_as(self, holder: Holder, handle: Handle) -> Bool {
  handle.pool_id == @id
    and @slots.holder(handle.slot) == holder
    and size_of(@slots.pieces(handle.slot)) == handle.size
}

// The bytes that are seen through a handle. `to_list` returns them.
pub spec fn Pool.bytes_of(self, handle: Handle) -> [u8] {
  @buffers.string(@slots.pieces(handle.slot))
}

// The bytes that are still to come.
pub spec fn Chunks.bytes_left(self) -> [u8] { @buffers.string(@rope.pieces()[@index..]) }

// How many chunks `chunks` gives for a handle, and how many of those are still to come.
pub spec fn Pool.chunk_count(self, handle: Handle) -> Int { @slots.pieces(handle.slot).size }

pub spec fn Chunks.count_left(self) -> Int { @rope.pieces().size - @index }

// Whether a string is the whole of one buffer, which nothing else refers to.
spec fn Pool.has_a_buffer_to_itself(self, handle: Handle) -> Bool {
  @slots.pieces(handle.slot) is [piece]
    and @buffers.content(piece.buffer).size == handle.size
    and @buffers.reference_count(piece.buffer) == 1
}

spec fn order_of(a: [u8], b: [u8]) -> Order {
  if a == b { :equal } else if a.less(b) { :less } else { :greater }
}

// Whether this is the range that was asked for, as far as an Int can say.
spec fn OutOfRange.reports(self, start: Int, end: Int, size: Int) -> Bool {
  @start == start and @end == min(end, Int.max_value()) and @size == size
}

// Whether this is a new handle to these bytes.
spec fn Pool.made(self, before: Pool, handle: Handle, bytes: [u8]) -> Bool {
  before.slots.holder(handle.slot) == :nobody
    and @has(handle)
    and @bytes_of(handle) == bytes
    and handle.size == bytes.size
}

// Whether a handle that was edited is still the same one, and now has these bytes.
spec fn Pool.changed(self, before: Pool, was: Handle, handle: Handle, bytes: [u8]) -> Bool {
  before.has(was)
    and handle.slot == was.slot
    and @has(handle)
    and @bytes_of(handle) == bytes
    and handle.size == bytes.size
}

// Whether a handle that was good still is, and sees the same bytes.
spec fn Pool.keeps(self, before: Pool, handle: Handle) -> Bool {
  if before.has(handle) {
    @has(handle) and @bytes_of(handle) == before.bytes_of(handle)
  }
}

spec fn Pool.keeps_all(self, before: Pool) -> Bool {
  every handle: Handle { @keeps(before, handle) }
}

spec fn Pool.keeps_all_but(self, before: Pool, handle: Handle) -> Bool {
  @keeps_all_but_two(before, handle, handle)
}

spec fn Pool.keeps_all_but_two(self, before: Pool, a: Handle, b: Handle) -> Bool {
  every other: Handle {
    other.slot == a.slot or other.slot == b.slot or @keeps(before, other)
  }
}

// How many more handles and loans there are, counting any that the caller wasn't given.
spec fn Pool.handles_gained(self, before: Pool) -> Int { @slots.in_use() - before.slots.in_use() }

// How far the memory held has risen.
spec fn Pool.bytes_gained(self, before: Pool) -> Int {
  @buffers.bytes_held - before.buffers.bytes_held
}

// The bytes that were lent. `Loan.chunks` returns them.
pub spec fn Loan.bytes(self) -> [u8] { @parts.flat_map(lent => lent.bytes()) }

spec fn LentPart.bytes(self) -> [u8] { @memory.value[@piece.start..@piece.start + @piece.size] }

// Whether a loan is out, and the pool still has the buffers that it reads, whole and unchanged.
pub spec fn Pool.has_lent(self, loan: Loan) -> Bool {
  @has_as(:loan, loan.handle)
    and are_lent_from(@buffers, @slots.pieces(loan.handle.slot), loan.parts)
}

spec fn are_lent_from(buffers: Buffers, pieces: [Piece], parts: [LentPart]) -> Bool {
  parts.size == pieces.size and every i, lent in parts {
    lent.piece == pieces[i] and lent.memory.value == buffers.content(lent.piece.buffer)
  }
}

spec fn Pool.keeps_loan(self, before: Pool, loan: Loan) -> Bool {
  if before.has_lent(loan) { @has_lent(loan) }
}

// Whether no buffer was made or changed, though some may have been freed.
spec fn Pool.copied_nothing(self, before: Pool) -> Bool {
  @buffers.only_freed_since(before.buffers)
}

// How many of a buffer's bytes some handle or loan sees.
spec fn Pool.visible_in(self, id: BufferId) -> Int { @visible_without(id, []) }

// How many would be seen if these handles were released, counted one at a time.
spec fn Pool.visible_without(self, id: BufferId, released: [Handle]) -> Int {
  range_list(0, @buffers.content(id).size).count(at => @sees(id, at, released))
}

spec fn Pool.sees(self, id: BufferId, at: Int, released: [Handle]) -> Bool {
  any slot in 0..@slots.entries.size {
    not has_slot(released, slot) and any piece in @slots.pieces(slot) {
      piece.buffer == id and piece.start <= at < piece.start + piece.size
    }
  }
}

spec fn has_slot(handles: [Handle], slot: Int) -> Bool {
  any handle in handles { handle.slot == slot }
}

spec fn Pool.has_usage(self, id: BufferId, usage: BufferUsage) -> Bool {
  usage.size == @buffers.content(id).size
    and usage.visible == @visible_in(id)
    and usage.is_lent == (@slots.loans_of(id) > 0)
}

// Adds up an amount for each buffer, alive or not.
spec fn Pool.total(self, amount: fn(BufferId) -> Int) -> Int {
  range_list(0, @buffers.id_limit()).sum(n => amount(BufferId(n)))
}

spec fn Pool.waste_in(self, id: BufferId) -> Int { @buffers.content(id).size - @visible_in(id) }

// Whether compaction may move a buffer, and would gain by it.
spec fn Pool.is_worth_moving(self, id: BufferId) -> Bool {
  @waste_in(id) > 0 and @slots.loans_of(id) == 0
}

spec fn Pool.outranks(self, a: BufferId, b: BufferId) -> Bool {
  frees_more(@waste_in(a), @visible_in(a), @waste_in(b), @visible_in(b))
}

spec fn Pool.moved(self, before: Pool, id: BufferId) -> Bool {
  @buffers.content(id) != before.buffers.content(id)
}

// Adds up an amount for each buffer that was moved.
spec fn Pool.total_for_moved(self, before: Pool, amount: fn(BufferId) -> Int) -> Int {
  before.total(id => if @moved(before, id) { amount(id) } else { 0 })
}

// The bytes that were copied for the buffers that are at least as good as this one.
spec fn Pool.copied_ahead_of(self, before: Pool, id: BufferId) -> Int {
  @total_for_moved(before, other => if before.outranks(id, other) {
    0
  } else {
    before.visible_in(other)
  })
}

// What the pool would hold if every buffer that isn't lent were compacted.
pub spec fn Pool.floor(self) -> Int { @floor_without([]) }

// The same, if these handles were released first.
spec fn Pool.floor_without(self, released: [Handle]) -> Int {
  @total(id => @floor_in(id, released))
}

// What one buffer adds to the floor.
spec fn Pool.floor_in(self, id: BufferId, released: [Handle]) -> Int {
  if @slots.loans_of(id) > 0 { @buffers.content(id).size } else { @visible_without(id, released) }
}

// Whether this many more bytes would be within the ceiling as things stand.
spec fn Pool.fits(self, need: Int) -> Bool {
  if @ceiling is some(limit) { @buffers.bytes_held + need <= limit }
}

// Whether they would be once room was made.
spec fn Pool.has_room_for(self, need: Int) -> Bool {
  if @ceiling is some(limit) { need <= limit - @floor() }
}

spec fn NoRoom.reports(self, pool: Pool, need: Int, buffer: [u8]) -> Bool {
  @need == need
    and @buffer == buffer
    and pool.ceiling is some(limit)
    and @room == limit - pool.floor()
}

// How many bytes a write would copy.
spec fn Pool.need_of_write(self, handle: Handle, at: Int, size: Int) -> Int {
  copied_by_write(@buffers, @slots.pieces(handle.slot), at, size, [])
}

// Whether every string has the pieces that it had, though they may have moved within their buffers.
spec fn Pool.keeps_its_shape(self, before: Pool) -> Bool {
  (every id: BufferId {
    @buffers.reference_count(id) == before.buffers.reference_count(id)
  })
    and @slots.entries.size == before.slots.entries.size
    and every slot in 0..@slots.entries.size {
      @slots.holder(slot) == before.slots.holder(slot)
        and have_the_same_shape(before.slots.pieces(slot), @slots.pieces(slot))
    }
}

// Whether a call added just this many bytes. It made room for them only if they didn't fit, and
// then left bytes to spare.
spec fn Pool.added(self, before: Pool, need: Int) -> Bool {
  @bytes_gained(before) == need - @freed_for_room(before)
    and @freed_for_room(before) >= 0
    and if before.fits(need) { @room_made == before.room_made } else { @left_spare(before, need) }
}

// The bytes that making room has to leave spare under a ceiling: half of the room less the need.
spec fn Pool.spare(self, ceiling: Int, need: Int) -> Int { (ceiling - @floor() - need) / 2 }

// Whether that many are still spare, now that the call has added what it needed.
spec fn Pool.left_spare(self, before: Pool, need: Int) -> Bool {
  before.ceiling is some(limit) and @fits(before.spare(limit, need))
}

// Whether `need` more bytes now fit under a ceiling. If they already did, nothing has changed.
// Otherwise buffers were compacted and counted, and every handle and loan is as it was.
spec fn Pool.made_room(self, before: Pool, ceiling: Int, need: Int) -> Bool {
  @buffers.bytes_held + need <= ceiling
    and (if before.buffers.bytes_held + need <= ceiling {
      identical(self, before)
    } else {
      @made_room_in_order(before, ceiling, need)
    })
    and @totals_count_the_moves(before)
    and @bytes_gained(before) == -@freed_for_room(before)
    and @freed_for_room(before) >= 0
    and @ceiling == before.ceiling
    and @handles_gained(before) == 0
    and @keeps_its_shape(before)
    and @keeps_all(before)
    and every loan: Loan { @keeps_loan(before, loan) }
}

// How many bytes making room has freed.
spec fn Pool.freed_for_room(self, before: Pool) -> Int {
  @room_made.bytes_freed - before.room_made.bytes_freed
}

// Whether the totals have risen by the buffers that were moved, and by the bytes that those kept.
spec fn Pool.totals_count_the_moves(self, before: Pool) -> Bool {
  @room_made.buffers_compacted - before.room_made.buffers_compacted
      == @total_for_moved(before, _ => 1)
    and @room_made.bytes_copied - before.room_made.bytes_copied
      == @total_for_moved(before, id => before.visible_in(id))
}

// Whether `need` more bytes fit with bytes to spare, and the right buffers were compacted for that.
// One that's at most half visible always is. Another is only if the better ones didn't free enough,
// and is never passed over for a worse one.
spec fn Pool.made_room_in_order(self, before: Pool, ceiling: Int, need: Int) -> Bool {
  target = ceiling - need - before.spare(ceiling, need)
  @buffers.bytes_held <= target and every id: BufferId {
    if @moved(before, id) {
      before.is_worth_moving(id)
        and @buffers.content(id).size == before.visible_in(id)
        and (before.is_at_most_half_visible(id)
          or before.buffers.bytes_held - @freed_ahead_of(before, id) > target)
    } else if before.is_worth_moving(id) {
      not before.is_at_most_half_visible(id) and every other: BufferId {
        if @moved(before, other) { not before.outranks(id, other) }
      }
    }
  }
}

spec fn Pool.is_at_most_half_visible(self, id: BufferId) -> Bool {
  2 * @visible_in(id) <= @buffers.content(id).size
}

// The bytes that were freed from the buffers that are better than this one.
spec fn Pool.freed_ahead_of(self, before: Pool, id: BufferId) -> Int {
  @total_for_moved(before, other => if before.outranks(other, id) {
    before.waste_in(other)
  } else {
    0
  })
}

spec fn part_of(bytes: [u8], start: Int, end: Int) -> [u8] {
  if 0 <= start <= end <= bytes.size { bytes[start..end] } else { [] }
}
