// The backing buffers, each with a count of the pieces that refer to it.

internal type BufferId = distinct Int

// A run of bytes in one buffer. It's never empty, so whatever keeps a buffer alive sees some of it.
internal data Piece { buffer: BufferId, start: Size, size: Size } where size > 0

internal fn Piece.end(self) -> Int { @start + @size }

internal fn Piece.part(self, offset: Size, size: Size) -> Piece {
  require size > 0, offset + size <= @size

  Piece { buffer: @buffer, start: @start + offset, size }
}

// Lending freezes a buffer and writing thaws it, and both just move its list. Buffers aren't always
// frozen because on some targets every edit of a Frozen copies all of it.
type Storage = editable(List<u8>) | frozen(Frozen<List<u8>>)

fn Storage.bytes(self) -> [u8] {
  match self {
    :editable(bytes) => bytes
    :frozen(bytes) => bytes.value
  }
}

fn Storage.freeze(edit self) -> Frozen<List<u8>> {
  frozen = match replace(edit self, :editable([])) {
    :editable(bytes) => Frozen.of(bytes)
    :frozen(bytes) => bytes
  }

  self = :frozen(frozen)
  frozen
}

fn Storage.overwrite(edit self, start: Size, with_bytes: [u8]) {
  var bytes = match replace(edit self, :editable([])) {
    :editable(list) => list
    :frozen(list) => list.into_owned()
  }

  bytes[start..start + with_bytes.size].copy_from(with_bytes)
  self = :editable(take bytes)
}

// Each loan also holds one of the references.
type Buffer { storage: Storage, references: Size, loans: Size = 0 }

internal type Buffers {
  // A vacant entry has no bytes and no references.
  entries: List<Buffer> = [],
  vacant: List<BufferId> = [],
  pub readonly bytes_held: Size = 0,
}

internal fn Buffers.new() -> Buffers { Buffers {} }

// Every id is below this.
internal fn Buffers.id_limit(self) -> Size { @entries.size }

// The buffers that are alive.
internal fn Buffers.ids(self) -> List<BufferId> {
  var ids = List<BufferId>()
  for id, buffer in @entries {
    if buffer.references > 0 { ids.push(BufferId(id)) }
  }

  ids
}

internal fn Buffers.bytes(self, id: BufferId) -> [u8] { @entries[Int(id)].storage.bytes() }

internal fn Buffers.references(self, id: BufferId) -> Size { @entries[Int(id)].references }

internal fn Buffers.is_lent(self, id: BufferId) -> Bool { @entries[Int(id)].loans > 0 }

// Stores a buffer, and returns its one reference.
internal fn Buffers.add(edit self, take bytes: List<u8>) -> Piece {
  require bytes.size > 0

  size = bytes.size
  @bytes_held += size
  buffer = Buffer { storage: :editable(bytes), references: 1 }
  if @vacant.pop() is some(id) {
    @entries[Int(id)] = buffer
    return Piece { buffer: id, start: 0, size }
  }

  @entries.push(buffer)
  Piece { buffer: BufferId(@entries.size - 1), start: 0, size }
}

internal fn Buffers.view(self, piece: Piece) -> [u8] {
  @bytes(piece.buffer)[piece.start..piece.end()]
}

internal fn Buffers.retain(edit self, id: BufferId) { @entries[Int(id)].references += 1 }

// Gives up one reference, and frees the buffer if that was the last.
internal fn Buffers.release(edit self, id: BufferId) {
  edit buffer = @entries[Int(id)]
  buffer.references -= 1
  if buffer.references == 0 {
    @bytes_held -= buffer.storage.bytes().size
    buffer.storage = :editable([])
    @vacant.push(id)
  }
}

// Overwrites part of a piece, and returns the piece to use in its place. Unless it's the only
// reference to its buffer, it first moves to a copy, so that no other piece sees the change.
internal fn Buffers.write(edit self, piece: Piece, offset: Size, bytes: [u8]) -> Piece {
  require offset + bytes.size <= piece.size

  var target = piece
  if @references(piece.buffer) > 1 {
    private = copy @view(piece)
    target = @add(take private)
    @release(piece.buffer)
  }

  @entries[Int(target.buffer)].storage.overwrite(target.start + offset, bytes)
  target
}

// Returns a buffer's own memory, and keeps it in place until the matching `end_loan`. The caller
// has to hold a reference for that long.
internal fn Buffers.start_loan(edit self, id: BufferId) -> Frozen<List<u8>> {
  edit buffer = @entries[Int(id)]
  buffer.loans += 1
  buffer.storage.freeze()
}

internal fn Buffers.end_loan(edit self, id: BufferId) { @entries[Int(id)].loans -= 1 }

// Swaps a buffer's memory for a smaller list. The caller then has to repoint every piece of it.
internal fn Buffers.shrink(edit self, id: BufferId, take bytes: List<u8>) {
  require not @is_lent(id), bytes.size < @bytes(id).size

  @bytes_held -= @bytes(id).size - bytes.size
  @entries[Int(id)].storage = :editable(take bytes)
}
