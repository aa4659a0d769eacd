// Reference-counted byte strings that split and join without copying, with a compactor that finds
// small survivors keeping large buffers alive.
//
// A Pool owns the backing buffers, and a Handle is one byte string in it. Give each handle back
// with `release` when you're done with it. Dropping the pool frees everything.

pub module

// Callers pass positions and sizes that they read from a network, so no guard may rest on them.
must only panic explicitly

part ceiling, compaction, loans, terms, proofs/slices, proofs/ceiling, proofs/compaction

import clock { random_id }
import ./buffers {
  BufferId, Buffers, Piece, bytes_held_adds_up, overwritten, pieces_in, sum_over_places,
}
import ./plan {
  Candidate, are_distinct, choose, choose_to_free, frees_more, gain_ahead_of, gain_of,
  spent_ahead_of,
}
import ./rope {
  Rope, bystanders_are_unchanged, copied_by_write, have_the_same_shape, piece_in_string,
  same_shape_copies_the_same, same_string, size_of, string_size,
}
import ./sightings { Sighting, is_seen, pack, seen_below, sees_the_same, visible_size }
import ./slots { Holder, Slots }
import ./survey { Survey, is_sighting_of, is_survey_of, lists }

// A byte string in a Pool. It can't be copied, so it can't be released twice or used afterward.
// `Pool.share` makes another. Using it with any pool but its own panics.
pub unique type Handle { pool_id: Int, slot: Size, pub readonly size: Size }

pub unique type Pool {
  id: Int,
  buffers: Buffers,
  // A handle's pieces are kept here and not in the handle, so that compaction can reach them all.
  slots: Slots,
  ceiling: Size? = none,
  room_made: RoomMade = RoomMade {},
}
  claim @slots.is_sound()

  // A buffer's count of references is the number of pieces in it, and likewise for its loans.
  claim every id: BufferId { @buffers.reference_count(id) == @slots.references_to(id) }
  claim every id: BufferId { @buffers.loan_count(id) == @slots.loans_of(id) }

  // No piece reaches past the end of its buffer, or into one that has been freed.
  claim @slots.lie_within(@buffers)

  // The memory held is never more than the ceiling.
  claim if @ceiling is some(limit) { @buffers.bytes_held <= limit }

  // A lent buffer stays put until its loan is given back.
  claim every pub method except [give_back] {
    every loan: Loan { @keeps_loan(old self, loan) }
  }

  // Only a call that makes a buffer may raise the memory held, and each of those says by how much.
  claim every pub method except [adopt, copy_in, write, gather] { @bytes_gained(old self) <= 0 }

  // Only the caller changes the ceiling, and only making room changes its totals.
  claim every pub method except [set_ceiling, remove_ceiling] { @ceiling == old @ceiling }
  claim every pub method except [adopt, copy_in, write, gather, set_ceiling] {
    @room_made == old @room_made
  }

pub type Order = less | equal | greater

// The bytes from `start` up to `end` were asked of a string that has `size` bytes.
pub data OutOfRange { start: Int, end: Int, size: Size }

OutOfRange is Shown {
  fn text(self) -> Text {
    "the range {@start}..{@end} isn't within a string of {@size} bytes"
  }
}

// The random id lets a pool tell its own handles from another's.
pub fn Pool.new() -> Pool uses Random {
  claim result.slots.in_use() == 0
  claim result.ceiling is none and result.room_made == RoomMade {}

  Pool { id: random_id(Int.max_value()), buffers: Buffers.new(), slots: Slots.new() }
}

// Makes `buffer` a backing buffer, without copying it. The pool can't see a list's spare capacity,
// so after a short read, adopt the whole buffer and `trim` the handle instead of truncating it.
// If there's no room for it under the ceiling, the failure hands the list back.
pub fn Pool.adopt(edit self, take buffer: List<u8>) -> Handle fails NoRoom {
  spec need = (old buffer).size
  claim fails == not (old self).has_room_for(need)
  claim if fails NoRoom(refusal) { refusal.reports(old self, need, old buffer) }
  claim if fails { identical(self, old self) }
  claim if succeeds {
    @made(old self, result, old buffer) and @added(old self, need)
  }

  claim @keeps_all(old self)
  claim @handles_gained(old self) == Int(succeeds)

  @make_room(buffer.size) catch e { fail NoRoom { ..e, buffer: take buffer } }
  @add_buffer(take buffer)
}

// Copies bytes into a new backing buffer of just their size.
pub fn Pool.copy_in(edit self, bytes: [u8]) -> Handle fails NoRoom {
  claim fails == not (old self).has_room_for(bytes.size)
  claim if fails NoRoom(refusal) { refusal.reports(old self, bytes.size, []) }
  claim if fails { identical(self, old self) }
  claim if succeeds {
    @made(old self, result, bytes) and @added(old self, bytes.size)
  }

  claim @keeps_all(old self)
  claim @handles_gained(old self) == Int(succeeds)

  @make_room(bytes.size)  // This comes first, so that no copy is made until there's room for it.
  @add_buffer(copy bytes)
}

// Gives up a handle, and frees each buffer that nothing else refers to.
pub fn Pool.release(edit self, take handle: Handle) {
  claim not @has(old handle) and @keeps_all_but(old self, old handle) and @copied_nothing(old self)
  claim @handles_gained(old self) == -1

  slot = @slot_of(handle)
  proof slots_are_backed(self, slot, no_slot)
  @slots.remove(slot).release(edit @buffers)
  proof others_are_unchanged(old self, @buffers, slot, no_slot, [])
}

// Returns another handle to the same bytes.
pub fn Pool.share(edit self, handle: Handle) -> Handle {
  claim @made(old self, result, (old self).bytes_of(handle))
  claim @keeps_all(old self) and @copied_nothing(old self)
  claim @handles_gained(old self) == 1

  @share_part(handle, 0, handle.size)
}

// Returns a new handle to the bytes from `start` up to `end`.
pub fn Pool.slice(edit self, handle: Handle, start: Int, end: Int) -> Handle fails OutOfRange {
  claim fails == not 0 <= start <= end <= handle.size
  claim if fails OutOfRange(range) { range.reports(start, end, handle.size) }
  claim if fails { identical(self, old self) }
  claim if succeeds {
    @made(old self, result, part_of((old self).bytes_of(handle), start, end))
  }

  claim @keeps_all(old self) and @copied_nothing(old self)
  claim @handles_gained(old self) == Int(succeeds)

  check_range(handle, start, end)
  @share_part(handle, start, end - start)
}

// Narrows a handle to its bytes from `start` up to `end`.
pub fn Pool.trim(edit self, edit handle: Handle, start: Int, end: Int) fails OutOfRange {
  claim fails == not 0 <= start <= end <= old handle.size
  claim if fails OutOfRange(range) { range.reports(start, end, old handle.size) }
  claim if fails { identical((self, handle), old (self, handle)) }
  claim if succeeds {
    @changed(old self, old handle, handle, part_of((old self).bytes_of(old handle), start, end))
  }

  claim @keeps_all_but(old self, handle) and @copied_nothing(old self)
  claim @handles_gained(old self) == 0

  check_range(handle, start, end)
  slot = @slot_of(handle)
  proof slots_are_backed(self, slot, no_slot)
  edit rope = @slots.entries[slot].rope
  rope.drop_front(edit @buffers, start)
  rope.drop_back(edit @buffers, handle.size - end)
  handle.size = end - start
  proof others_are_unchanged(old self, @buffers, slot, no_slot, @slots.pieces(slot))
}

// Cuts a string in two. Returns the bytes before `at`, and leaves the rest in `handle`.
pub fn Pool.split_to(edit self, edit handle: Handle, at: Int) -> Handle fails OutOfRange {
  spec whole = (old self).bytes_of(old handle)
  claim fails == not 0 <= at <= old handle.size
  claim if fails OutOfRange(range) { range.reports(0, at, old handle.size) }
  claim if fails { identical((self, handle), old (self, handle)) }
  claim if succeeds { @made(old self, result, part_of(whole, 0, at)) }
  claim if succeeds {
    @changed(old self, old handle, handle, part_of(whole, at, whole.size))
  }

  claim @keeps_all_but(old self, handle) and @copied_nothing(old self)
  claim @handles_gained(old self) == Int(succeeds)

  check_range(handle, 0, at)
  @split(edit handle, at, returned: :front)
}

// Cuts a string in two. Returns the bytes from `at` on, and leaves the rest in `handle`.
pub fn Pool.split_off(edit self, edit handle: Handle, at: Int) -> Handle fails OutOfRange {
  spec whole = (old self).bytes_of(old handle)
  claim fails == not 0 <= at <= old handle.size
  claim if fails OutOfRange(range) { range.reports(at, old handle.size, old handle.size) }
  claim if fails { identical((self, handle), old (self, handle)) }
  claim if succeeds { @made(old self, result, part_of(whole, at, whole.size)) }
  claim if succeeds {
    @changed(old self, old handle, handle, part_of(whole, 0, at))
  }

  claim @keeps_all_but(old self, handle) and @copied_nothing(old self)
  claim @handles_gained(old self) == Int(succeeds)

  check_range(handle, at, handle.size)
  @split(edit handle, at, returned: :back)
}

// Adds `back` to the end of `handle`, and uses it up.
pub fn Pool.append(edit self, edit handle: Handle, take back: Handle) {
  spec joined = (old self).bytes_of(old handle) + (old self).bytes_of(old back)
  claim @changed(old self, old handle, handle, joined) and not @has(old back)
  claim @keeps_all_but_two(old self, handle, old back) and @copied_nothing(old self)
  claim @handles_gained(old self) == -1

  (slot, back_slot) = (@slot_of(handle), @slot_of(back))
  if slot == back_slot { refuse_foreign_handle() }
  size = Size.of(handle.size + back.size) else panic("a string can't have more than 2^56 bytes")
  proof slots_are_backed(self, slot, back_slot)
  rope = @slots.remove(back_slot)
  @slots.entries[slot].rope.append(edit @buffers, take rope)
  handle.size = size
  proof others_are_unchanged(old self, @buffers, slot, back_slot, @slots.pieces(slot))

  // The lemma is about the old slots, so these two steps say what has become of them. Without them
  // the proof takes a long search, which a user's project may not repeat (slow/short_proofs.sh).
  prove every other in 0..@slots.entries.size {
    other == slot or other == back_slot or @slots.pieces(other) == (old self).slots.pieces(other)
  }

  // The slot that `back` had is vacant.
  prove @slots.pieces(back_slot).is_empty()
}

// Returns a new handle to one string followed by another. To build a long string, use `append`,
// which doesn't go through all of its pieces each time.
pub fn Pool.join(edit self, front: Handle, back: Handle) -> Handle {
  claim @made(old self, result, (old self).bytes_of(front) + (old self).bytes_of(back))
  claim @keeps_all(old self) and @copied_nothing(old self)
  claim @handles_gained(old self) == 1

  _ = @slot_of(back)  // This comes first, since sharing `front` may fill a stray handle's slot.
  var joined = @share(front)
  tail = @share(back)
  @append(edit joined, take tail)
  joined
}

// Overwrites a string's bytes from `at` on. No other handle sees the change: where a piece's buffer
// is shared, the blocks of 4,096 bytes that the write touches are first copied out of that piece.
// Under a ceiling, it needs room for just those copies.
pub fn Pool.write(edit self, edit handle: Handle, at: Int, bytes: [u8]) fails OutOfRange | NoRoom {
  spec is_in_range = 0 <= at <= old handle.size - bytes.size
  spec need = (old self).need_of_write(old handle, at, bytes.size)
  claim if not is_in_range {
    fails OutOfRange
  } else if (old self).has_room_for(need) {
    succeeds
  } else {
    fails NoRoom
  }

  claim if fails NoRoom(refusal) { refusal.reports(old self, need, []) }
  claim if fails OutOfRange(range) { range.reports(at, at + bytes.size, old handle.size) }
  claim if fails { identical((self, handle), old (self, handle)) }
  claim if succeeds {
    @changed(old self, old handle, handle, overwritten((old self).bytes_of(old handle), at, bytes))
  }

  claim @keeps_all_but(old self, handle)
  claim @handles_gained(old self) == 0

  // It needs just what it adds.
  claim if succeeds { @added(old self, need) }

  // The cost in memory follows the size of the write, and not of the string or its pieces.
  claim @bytes_gained(old self) <= bytes.size + 8190
  claim if bytes.is_empty() { @copied_nothing(old self) }

  check_range(handle, at, at.saturating_add(bytes.size))  // No string reaches the largest Int.
  slot = @slot_of(handle)
  if @ceiling is not none {
    proof slots_are_backed(self, slot, no_slot)
    @make_room(@slots.entries[slot].rope.write_need(@buffers, at, bytes.size))
  }

  spec ready = self
  proof need_outlasts_making_room(old self, self, slot, at, bytes.size)
  proof slots_are_backed(self, slot, no_slot)
  @slots.entries[slot].rope.write(edit @buffers, at, bytes)
  proof others_are_unchanged(ready, @buffers, slot, no_slot, @slots.pieces(slot))
}

// Copies a string of two or more chunks into one new buffer of just its size, and leaves any other
// as it is. Returns how many bytes it copied. Under a ceiling, it needs room for all of those, even
// if its old buffers are then freed.
pub fn Pool.gather(edit self, edit handle: Handle) -> Size fails NoRoom {
  spec need = if (old self).chunk_count(old handle) >= 2 { old handle.size } else { 0 }
  claim fails == not (old self).has_room_for(need)
  claim if fails NoRoom(refusal) { refusal.reports(old self, need, []) }
  claim if fails or need == 0 { identical((self, handle), old (self, handle)) }
  claim if succeeds { result == need and @chunk_count(handle) <= 1 }
  claim if succeeds and need > 0 { @has_a_buffer_to_itself(handle) }
  claim @changed(old self, old handle, handle, (old self).bytes_of(old handle))
  claim @keeps_all(old self)
  claim @handles_gained(old self) == 0

  // It adds no more than it needs. It only makes room if that doesn't fit, and then to spare.
  claim @freed_for_room(old self) >= 0
  claim @bytes_gained(old self) <= need - @freed_for_room(old self)
  claim if (old self).fits(need) { @room_made == old @room_made }
  claim if succeeds and not (old self).fits(need) { @left_spare(old self, need) }

  slot = @slot_of(handle)
  proof slots_are_backed(self, slot, no_slot)
  if @slots.entries[slot].rope.piece_count() <= 1 { return 0 }
  @make_room(handle.size)  // This comes first, so that no copy is made until there's room for it.
  spec ready = self
  proof slots_are_backed(self, slot, no_slot)
  bytes = @to_list(handle)
  @slots.entries[slot].rope.replace_with_buffer(edit @buffers, take bytes)
  proof others_are_unchanged(ready, @buffers, slot, no_slot, @slots.pieces(slot))
  handle.size
}

// Orders two strings byte by byte. A string comes before any longer one that starts with it.
pub fn Pool.compare(self, a: Handle, b: Handle) -> Order {
  claim result == order_of(@bytes_of(a), @bytes_of(b))
  claim terminates

  var left = @chunks(a), right = @chunks(b)
  var xs = left.next(), ys = right.next()
  spec var passed = 0
  while xs is some(x) and ys is some(y) {
    invariant is_at(@bytes_of(a), passed, xs, left) and is_at(@bytes_of(b), passed, ys, right)
    invariant @bytes_of(a)[..passed] == @bytes_of(b)[..passed]  // They agree so far.
    decreases a.size - passed

    size = min(x.size, y.size)
    if x[..size] != y[..size] {
      proof first_difference_decides(@bytes_of(a), @bytes_of(b), passed, size)
      return if x[..size].less(y[..size]) { :less } else { :greater }
    }

    xs = if size < x.size { x[size..] } else { left.next() }
    ys = if size < y.size { y[size..] } else { right.next() }
    spec passed += size
  }

  proof shorter_comes_first(@bytes_of(a), @bytes_of(b), passed)
  if a.size < b.size { :less } else if a.size > b.size { :greater } else { :equal }
}

// Whether two strings have the same bytes, however they were cut and joined.
pub fn Pool.equals(self, a: Handle, b: Handle) -> Bool {
  claim result == (@bytes_of(a) == @bytes_of(b))

  // These refuse a handle of another pool, even if the sizes differ and `compare` isn't called.
  _ = @slot_of(a)
  _ = @slot_of(b)
  proof slots_are_backed(self, a.slot, no_slot)
  a.size == b.size and @compare(a, b) == :equal
}

// Whether a string has just these bytes.
pub fn Pool.equals_bytes(self, handle: Handle, bytes: [u8]) -> Bool {
  claim result == (@bytes_of(handle) == bytes)
  claim terminates

  var rest = bytes
  for chunk in @chunks(handle) {
    invariant (_rest.bytes_left() == rest) == (@bytes_of(handle) == bytes)
    decreases _rest.bytes_left().size

    rest = rest.strip_prefix(chunk) else return false
  }

  rest.is_empty()
}

// Returns the position of the first byte that has this value, such as a delimiter to cut at.
pub fn Pool.find(self, handle: Handle, byte: u8) -> Size? {
  claim result == @bytes_of(handle).find_where(each => each == byte)

  var passed = 0
  for chunk in @chunks(handle) {
    invariant 0 <= passed <= handle.size and _rest.bytes_left() == @bytes_of(handle)[passed..]
    invariant every at in 0..passed { @bytes_of(handle)[at] != byte }

    if chunk.find(byte) is some(at) { return passed + at }
    passed += chunk.size
  }

  none
}

// Returns the byte at a position, or none if that's outside the string.
pub fn Pool.get(self, handle: Handle, at: Int) -> u8? {
  claim result == @bytes_of(handle).get(at)

  rope = @slots.entries[@slot_of(handle)].rope
  if not 0 <= at < handle.size { return none }
  (index, offset) = rope.locate(at)
  proof piece_in_string(@buffers, rope.pieces(), index)
  @buffers.view(rope.piece(index))[offset]
}

// Copies a string's bytes out of the pool.
pub fn Pool.to_list(self, handle: Handle) -> List<u8> {
  claim result == @bytes_of(handle)
  claim terminates

  var bytes = List<u8>()
  bytes.reserve_exact(handle.size)
  for chunk in @chunks(handle) {
    invariant bytes + _rest.bytes_left() == @bytes_of(handle)
    decreases _rest.bytes_left().size

    bytes.extend(chunk)
  }

  bytes
}

// Goes through a string's bytes where they lie, as slices that are never empty. These borrow the
// pool, so it can't change in the meantime. To read while it does, use `lend`.
pub fn Pool.chunks(self, handle: Handle) -> Chunks {
  from self

  claim result.bytes_left() == @bytes_of(handle) and @bytes_of(handle).size == handle.size
  claim result.count_left() == @chunk_count(handle)

  slot = @slot_of(handle)
  proof slots_are_backed(self, slot, no_slot)
  Chunks { buffers: @buffers, rope: @slots.entries[slot].rope, index: 0 }
}

pub type Chunks { buffers: read Buffers, rope: read Rope, index: Size }
  claim @index <= @rope.pieces().size and every piece in @rope.pieces() { @buffers.holds(piece) }

pub Chunks is Iterator {
  fn next(edit self) -> [u8]? {
    claim (old self).bytes_left() == (result else []) + @bytes_left()
    claim if result is some(chunk) { not chunk.is_empty() } else { @bytes_left().is_empty() }
    claim @count_left() == (old self).count_left() - Int(result is not none) and @count_left() >= 0

    if @index == @rope.piece_count() { return none }
    @index += 1
    @buffers.view(@rope.piece(@index - 1))
  }
}

// The total size of the backing buffers that are alive. This takes constant time.
pub fn Pool.bytes_held(self) -> Size {
  claim result == @total(id => @buffers.content(id).size)

  @buffers.bytes_held
}

// How many handles and loans are out. If this only grows, the program is dropping handles.
pub fn Pool.handle_count(self) -> Size {
  claim result == @slots.in_use()

  @slots.used_count()
}

fn check_range(handle: Handle, start: Int, end: Int) fails OutOfRange {
  if not 0 <= start <= end <= handle.size { fail OutOfRange { start, end, size: handle.size } }
}

fn Pool.add_buffer(edit self, take buffer: List<u8>) -> Handle {
  proved require @fits(buffer.size)

  claim @made(old self, result, old buffer) and @keeps_all(old self)
  claim every loan: Loan { @keeps_loan(old self, loan) }
  claim @handles_gained(old self) == 1 and @bytes_gained(old self) == result.size

  size = buffer.size
  rope: Rope = if size == 0 { :empty } else { :single(@buffers.add(take buffer)) }
  proof others_are_unchanged(old self, @buffers, no_slot, no_slot, rope.pieces())
  Handle { pool_id: @id, slot: @slots.add(:handle, take rope), size }
}

fn Pool.share_part(edit self, handle: Handle, start: Size, size: Size) -> Handle {
  proved require start + size <= handle.size

  claim (old self).has(handle) and every loan: Loan { @keeps_loan(old self, loan) }
  claim @made(old self, result, part_of((old self).bytes_of(handle), start, start + size))
  claim @keeps_all(old self) and @copied_nothing(old self)
  claim @handles_gained(old self) == 1

  slot = @slot_of(handle)
  proof slots_are_backed(self, slot, no_slot)
  rope = @slots.entries[slot].rope.slice(edit @buffers, start, size)
  proof others_are_unchanged(old self, @buffers, no_slot, no_slot, rope.pieces())
  Handle { pool_id: @id, slot: @slots.add(:handle, take rope), size }
}

type Side = front | back

// Cuts a string in two. Returns one side, and leaves the other in `handle`.
inline fn Pool.split(edit self, edit handle: Handle, at: Size, returned: Side) -> Handle {
  proved require at <= handle.size

  slot = @slot_of(handle)
  proof slots_are_backed(self, slot, no_slot)
  edit kept = @slots.entries[slot].rope
  var cut = kept.split_off(edit @buffers, at)
  proof others_are_unchanged(old self, @buffers, slot, no_slot, kept.pieces() + cut.pieces())
  if returned == :front { swap(edit kept, edit cut) }
  size = if returned == :front { at } else { handle.size - at }
  handle.size -= size
  Handle { pool_id: @id, slot: @slots.add(:handle, take cut), size }
}

// The id isn't enough, since two pools may draw the same one, as they do from a seeded Random. A
// stray handle that passes this check is just like one of ours, so it can't corrupt the pool.
fn Pool.slot_of(self, handle: Handle, holder: Holder = :handle) -> Size {
  proved require holder != :nobody

  claim result == handle.slot and @has_as(holder, handle)

  if handle.pool_id != @id or not @slots.has(handle.slot, holder, handle.size) {
    refuse_foreign_handle()
  }

  handle.slot
}

fn refuse_foreign_handle() -> never { panic("this handle belongs to another pool") }
