// The backing buffers, each with a count of the pieces that refer to it.
import ./roster { Roster, sum_over_members }

// The largest Size.
internal const max_size = 1 << 56

internal type BufferId = distinct Int

// A run of bytes in one buffer. It's never empty, so whatever keeps a buffer alive sees some of it.
internal data Piece { buffer: BufferId, start: Size, size: Size } where size > 0

internal fn Piece.end(self) -> Int { @start + @size }

internal fn Piece.part(self, offset: Size, size: Size) -> Piece {
  require size > 0, offset + size <= @size
  proved require @start + @size <= max_size

  Piece { buffer: @buffer, start: @start + offset, size }
}

// Lending freezes a buffer and writing thaws it, and both just move its list. Buffers aren't always
// frozen because on some targets every edit of a Frozen copies all of it.
type Storage = editable(List<u8>) | frozen(Frozen<List<u8>>)

fn Storage.bytes(self) -> [u8] {
  match self {
    :editable(bytes) => bytes
    :frozen(bytes) => bytes.value
  }
}

fn Storage.freeze(edit self) -> Frozen<List<u8>> {
  claim @content() == (old self).content() and result.value == @content()

  frozen = match replace(edit self, :editable([])) {
    :editable(bytes) => Frozen.of(bytes)
    :frozen(bytes) => bytes
  }

  self = :frozen(frozen)
  frozen
}

fn Storage.overwrite(edit self, start: Size, with_bytes: [u8]) {
  proved require start + with_bytes.size <= @content().size

  claim @content() == overwritten((old self).content(), start, with_bytes)

  var bytes = match replace(edit self, :editable([])) {
    :editable(list) => list
    :frozen(list) => list.into_owned()
  }

  bytes[start..start + with_bytes.size].copy_from(with_bytes)
  self = :editable(take bytes)
}

// Each loan also holds one of the references.
type Buffer { storage: Storage, references: Size, loans: Size = 0 }

internal type Buffers {
  // A vacant entry has no bytes and no references.
  entries: List<Buffer> = [],
  roster: Roster = Roster.new(),
  pub readonly bytes_held: Size = 0,
}
  claim @bytes_held == @entries.sum(buffer => buffer.storage.content().size)

  // A buffer has memory for just as long as it has references.
  claim every buffer in @entries {
    (buffer.references == 0) == buffer.storage.content().is_empty()
  }

  // The roster has just the buffers that are alive, so none of those is given out again.
  claim @roster.limit() == @entries.size
  claim every id, buffer in @entries { @roster.has(id) == (buffer.references > 0) }

internal fn Buffers.new() -> Buffers {
  claim every id: BufferId {
    result.reference_count(id) == 0 and result.loan_count(id) == 0
  }

  Buffers {}
}

// How many buffers are alive. Each has a place in the roster below this, which may change when a
// buffer is added or freed.
internal fn Buffers.count(self) -> Size { @roster.count }

internal fn Buffers.id_at(self, place: Int) -> BufferId {
  proved require 0 <= place < @count()

  claim result == @occupant(place) and @reference_count(result) > 0 and @place(result) == place

  BufferId(@roster.in_use()[place])
}

internal fn Buffers.place_of(self, id: BufferId) -> Size {
  proved require @reference_count(id) > 0

  claim result == @place(id) and result < @count() and @occupant(result) == id

  @roster.place_of(Int(id))
}

internal fn Buffers.bytes(self, id: BufferId) -> [u8] {
  proved require @has_entry(id)

  claim result == @content(id)

  @entries[Int(id)].storage.bytes()
}

internal fn Buffers.references(self, id: BufferId) -> Size {
  proved require @has_entry(id)

  @entries[Int(id)].references
}

internal fn Buffers.is_shared(self, id: BufferId) -> Bool {
  proved require @has_entry(id)

  @references(id) > 1
}

internal fn Buffers.is_lent(self, id: BufferId) -> Bool {
  proved require @has_entry(id)

  @entries[Int(id)].loans > 0
}

// Stores a buffer, and returns its one reference.
internal fn Buffers.add(edit self, take bytes: List<u8>) -> Piece {
  require bytes.size > 0

  claim (old self).reference_count(result.buffer) == 0 and @reference_count(result.buffer) == 1
  claim @content(result.buffer) == old bytes and result.start == 0 and result.size == old bytes.size
  claim @bytes_held == old @bytes_held + result.size
  claim @differs_only_in(result.buffer, old self) and @has_the_loans_of(old self)

  size = bytes.size
  @bytes_held = Size.of(@bytes_held + size) else panic("the buffers fit in memory")
  id = @roster.add()
  if id < @entries.size {
    edit buffer = @entries[id]
    buffer.storage = :editable(take bytes)
    buffer.references = 1
  } else {
    @entries.push(Buffer { storage: :editable(take bytes), references: 1 })
  }

  Piece { buffer: BufferId(id), start: 0, size }
}

internal fn Buffers.view(self, piece: Piece) -> [u8] {
  proved require @holds(piece)

  claim result == @seen_by(piece)

  @bytes(piece.buffer)[piece.start..piece.end()]
}

internal fn Buffers.retain(edit self, id: BufferId) {
  proved require @reference_count(id) > 0

  claim @reference_count(id) == (old self).reference_count(id) + 1
  claim @content(id) == (old self).content(id) and @bytes_held == old @bytes_held
  claim @differs_only_in(id, old self) and @has_the_loans_of(old self)

  @entries[Int(id)].references += 1
}

// Gives up one reference, and frees the buffer if that was the last.
internal fn Buffers.release(edit self, id: BufferId) {
  proved require @reference_count(id) > 0

  claim @reference_count(id) == (old self).reference_count(id) - 1
  claim if @reference_count(id) > 0 { @content(id) == (old self).content(id) }
  claim @bytes_held <= old @bytes_held
  claim if @reference_count(id) > 0 { @bytes_held == old @bytes_held }
  claim @differs_only_in(id, old self) and @has_the_loans_of(old self)

  edit buffer = @entries[Int(id)]
  buffer.references -= 1
  if buffer.references == 0 {
    @bytes_held -= buffer.storage.bytes().size
    buffer.storage = :editable([])
    @roster.remove(Int(id))
  }
}

// Moves a piece to a new buffer of just its size, and returns the piece to use instead.
internal fn Buffers.unshare(edit self, piece: Piece) -> Piece {
  proved require @holds(piece)

  claim @holds(result) and result.size == piece.size and @reference_count(result.buffer) == 1
  claim @seen_by(result) == (old self).seen_by(piece) and @exchanged(old self, [piece], [result])
  claim @bytes_held <= old @bytes_held + piece.size
  claim if (old self).reference_count(piece.buffer) > 1 {
    @bytes_held == old @bytes_held + piece.size and (old self).reference_count(result.buffer) == 0
  }

  private = copy @view(piece)
  moved = @add(take private)
  @release(piece.buffer)
  moved
}

// Overwrites part of a piece that has its buffer to itself, so that no other piece sees the change.
internal fn Buffers.write(edit self, piece: Piece, offset: Size, bytes: [u8]) {
  require offset + bytes.size <= piece.size
  proved require @holds(piece) and @reference_count(piece.buffer) == 1

  claim @holds(piece) and @seen_by(piece) == overwritten((old self).seen_by(piece), offset, bytes)
  claim @exchanged(old self, [piece], [piece]) and @bytes_held == old @bytes_held

  @entries[Int(piece.buffer)].storage.overwrite(piece.start + offset, bytes)
}

// Returns a buffer's own memory, and keeps it in place until the matching `end_loan`. The caller
// has to hold a reference for that long.
internal fn Buffers.start_loan(edit self, id: BufferId) -> Frozen<List<u8>> {
  proved require @has_entry(id)

  claim result.value == @content(id) and @differs_only_in_loans(old self)
  claim every other: BufferId {
    @loan_count(other) == (old self).loan_count(other) + Int(other == id)
  }

  edit buffer = @entries[Int(id)]
  buffer.loans += 1
  buffer.storage.freeze()
}

internal fn Buffers.end_loan(edit self, id: BufferId) {
  proved require @loan_count(id) > 0

  claim @differs_only_in_loans(old self)
  claim every other: BufferId {
    @loan_count(other) == (old self).loan_count(other) - Int(other == id)
  }

  @entries[Int(id)].loans -= 1
}

// Swaps a buffer's memory for a smaller list. The caller then has to repoint every piece of it.
internal fn Buffers.shrink(edit self, id: BufferId, take bytes: List<u8>) {
  proved require @loan_count(id) == 0 and 0 < bytes.size < @content(id).size

  claim @content(id) == old bytes and @reference_count(id) == (old self).reference_count(id)
  claim @bytes_held == old @bytes_held - (old self).content(id).size + old bytes.size
  claim @differs_only_in(id, old self) and @has_the_loans_of(old self)
  claim @id_limit() == (old self).id_limit() and @has_the_places_of(old self)

  @bytes_held -= @bytes(id).size - bytes.size
  @entries[Int(id)].storage = :editable(take bytes)
}

// The claims above are written in terms of these definitions, which are never compiled. An id that
// has no entry counts as a vacant one.

spec fn Storage.content(self) -> [u8] {
  match self {
    :editable(bytes) => bytes
    :frozen(bytes) => bytes.value
  }
}

// Every id is below this. It follows the most that the pool ever held, so it's only for claims.
internal spec fn Buffers.id_limit(self) -> Size { @entries.size }

internal spec fn Buffers.place(self, id: BufferId) -> Int { @roster.place(Int(id)) }

// The buffer at a place, or else an id that has no entry.
internal spec fn Buffers.occupant(self, place: Int) -> BufferId {
  BufferId(if 0 <= place < @roster.count { @roster.members()[place] } else { -1 })
}

// The buffers that are alive, in the order of their places.
internal spec fn Buffers.ids(self) -> [BufferId] {
  claim every id in result { @reference_count(id) > 0 }
  claim every id: BufferId {
    if @reference_count(id) > 0 { result.has(id) }
  }

  claim result.all_distinct(id => id)

  @roster.members().map(id => BufferId(id))
}

internal spec fn Buffers.has_the_places_of(self, before: Buffers) -> Bool {
  every id: BufferId { @place(id) == before.place(id) }
}

internal spec fn Buffers.has_entry(self, id: BufferId) -> Bool { 0 <= Int(id) < @entries.size }

internal spec fn Buffers.content(self, id: BufferId) -> [u8] {
  if @has_entry(id) { @entries[Int(id)].storage.content() } else { [] }
}

internal spec fn Buffers.reference_count(self, id: BufferId) -> Int {
  if @has_entry(id) { @entries[Int(id)].references } else { 0 }
}

internal spec fn Buffers.loan_count(self, id: BufferId) -> Int {
  if @has_entry(id) { @entries[Int(id)].loans } else { 0 }
}

// Whether a piece lies within its buffer.
internal spec fn Buffers.holds(self, piece: Piece) -> Bool {
  piece.start + piece.size <= @content(piece.buffer).size
}

internal spec fn Buffers.seen_by(self, piece: Piece) -> [u8] {
  if @holds(piece) {
    @content(piece.buffer)[piece.start..piece.start + piece.size]
  } else {
    []
  }
}

internal spec fn overwritten(bytes: [u8], at: Int, with_bytes: [u8]) -> [u8] {
  end = at + with_bytes.size
  if 0 <= at and end <= bytes.size { bytes[..at] + with_bytes + bytes[end..] } else { bytes }
}

internal spec fn Buffers.differs_only_in(self, id: BufferId, before: Buffers) -> Bool {
  every other: BufferId {
    other == id
      or (@content(other) == before.content(other)
        and @reference_count(other) == before.reference_count(other))
  }
}

internal spec fn Buffers.differs_only_in_loans(self, before: Buffers) -> Bool {
  @bytes_held == before.bytes_held and every id: BufferId {
    @content(id) == before.content(id) and @reference_count(id) == before.reference_count(id)
  }
}

internal spec fn Buffers.has_the_loans_of(self, before: Buffers) -> Bool {
  every id: BufferId { @loan_count(id) == before.loan_count(id) }
}

internal spec fn pieces_in(pieces: [Piece], id: BufferId) -> Int {
  pieces.count(piece => piece.buffer == id)
}

// Whether one owner has swapped the pieces that it `had` for those that it `has`, without harming
// anyone else. The counts follow the pieces, and a buffer that has any other reference is as it
// was.
internal spec fn Buffers.exchanged(self, before: Buffers, had: [Piece], has: [Piece]) -> Bool {
  @has_the_loans_of(before) and @exchanged_references(before, had, has)
}

// The same, but loans may have started or ended too.
internal spec fn Buffers.exchanged_references(
  self,
  before: Buffers,
  had: [Piece],
  has: [Piece],
) -> Bool {
  every id: BufferId {
    others = before.reference_count(id) - pieces_in(had, id)
    @reference_count(id) == others + pieces_in(has, id)
      and if others > 0 { @content(id) == before.content(id) }
  }
}

// Whether these pieces lie within their buffers, and each of them has a reference of its own.
internal spec fn Buffers.backs(self, pieces: [Piece]) -> Bool {
  (every piece in pieces { @holds(piece) })
    and every id: BufferId { pieces_in(pieces, id) <= @reference_count(id) }
}

// The string that some pieces make.
internal spec fn Buffers.string(self, pieces: [Piece]) -> [u8] {
  pieces.flat_map(piece => @seen_by(piece))
}

// Whether every buffer that's alive was already, and has the same bytes. So none were copied.
internal spec fn Buffers.only_freed_since(self, before: Buffers) -> Bool {
  @bytes_held <= before.bytes_held and every id: BufferId {
    if @reference_count(id) > 0 { @content(id) == before.content(id) }
  }
}

internal proof fn bytes_held_adds_up(buffers: Buffers) {
  claim buffers.bytes_held
    == range_list(0, buffers.id_limit()).sum(n => buffers.content(BufferId(n)).size)
}

internal proof fn sum_over_places(buffers: Buffers, amount: fn(BufferId) -> Int) {
  require every id: BufferId { buffers.reference_count(id) > 0 or amount(id) == 0 }

  claim range_list(0, buffers.count()).sum(place => amount(buffers.occupant(place)))
    == range_list(0, buffers.id_limit()).sum(n => amount(BufferId(n)))

  sum_over_members(buffers.roster, n => amount(BufferId(n)))
}
