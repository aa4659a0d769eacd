// Runs the same steps on a Pool and on plain lists, and checks every rule after each step.
import random
import slices { BufferUsage, Handle, Loan, NoRoom, Order, Pool, RoomMade, Savings }

// A Pick chooses a string, a loan or a position, modulo how many there are.
type Pick = u16

type Step =
  | adopt(Pick)
  | release(Pick)
  | share(Pick)
  | slice(Pick, Pick, Pick)
  | trim(Pick, Pick, Pick)
  | split_to(Pick, Pick)
  | split_off(Pick, Pick)
  | append(Pick, Pick)
  | join(Pick, Pick)
  | compare(Pick, Pick)
  | write(Pick, Pick, Pick)
  | gather(Pick)
  | lend(Pick)
  | give_back(Pick)
  | compact(Pick)
  | set_ceiling(Pick)
  | remove_ceiling

// A byte of the model knows where README.md and NOTES.md say that it lies, so the model can work
// out each buffer's usage without asking the pool.
data Cell { value: u8, buffer: Int, offset: Int, starts_piece: Bool }

type World {
  pool: Pool,
  // Multiplies the size of the largest read, and the largest allowance.
  scale: Int,
  handles: List<Handle> = [],
  strings: List<List<Cell>> = [],
  lent_strings: List<List<Cell>> = [],
  // Every buffer that there has been. The model never reuses a number.
  buffer_sizes: List<Size> = [],
  ceiling: Size? = none,
  room_made: RoomMade = RoomMade {},
}

fn values(cells: [Cell]) -> List<u8> { cells.map(cell => cell.value) }

fn cut(cells: [Cell], start: Int, end: Int) -> List<Cell> {
  var part = copy cells[start..end]
  if edit part.first() is some(first) { first.starts_piece = true }
  part
}

fn joined(front: [Cell], back: [Cell]) -> List<Cell> {
  var cells = copy front
  cells.extend(back)
  if front.last() is some(last) and back.first() is some(next) {
    cells[front.size].starts_piece = (next.buffer, next.offset) != (last.buffer, last.offset + 1)
  }

  cells
}

fn range_in(size: Int, a: Pick, b: Pick) -> (Int, Int) {
  start = Int(a) % (size + 1)
  (start, start + Int(b) % (size - start + 1))
}

fn World.which(self, pick: Pick) -> Int { Int(pick) % @handles.size }

fn World.cells(self) -> List<Cell> { @strings.flatten() + @lent_strings.flatten() }

fn World.add(edit self, take handle: Handle, take cells: List<Cell>) {
  @handles.push(take handle)
  @strings.push(cells)
}

fn World.adopt(edit self, size: Int) {
  buffer = @buffer_sizes.size
  cells = List.filled_by(size, offset => {
    Cell { value: u8.wrap(offset + buffer / 3), buffer, offset, starts_piece: offset == 0 }
  })

  usage = @usage()
  handle = @pool.adopt(values(cells)) catch refusal {
    @check_refusal(refusal, size)
    expect refusal.buffer == values(cells)
    return
  }

  for moved in @moves_for(size, usage) { @pack_for_room(moved) }
  @buffer_sizes.push(size)
  @add(take handle, cells)
}

fn World.step(edit self, edit loans: List<Loan>, step: Step) {
  if @handles.is_empty() { @adopt(min(16, @room() else 16)) }
  match step {
    :adopt(size) => @adopt(Int(size) % (40 * @scale))
    :release(pick) => {
      i = @which(pick)
      @pool.release(@handles.remove(i))
      @strings.remove(i)
    }
    :share(pick) => {
      i = @which(pick)
      handle = @pool.share(@handles[i])
      @add(take handle, @strings[i])
    }
    :slice(pick, a, b) => {
      i = @which(pick)
      (start, end) = range_in(@strings[i].size, a, b)
      handle = @pool.slice(@handles[i], start, end)
      @add(take handle, cut(@strings[i], start, end))
    }
    :trim(pick, a, b) => {
      i = @which(pick)
      (start, end) = range_in(@strings[i].size, a, b)
      @pool.trim(edit @handles[i], start, end)
      @strings[i] = cut(@strings[i], start, end)
    }
    :split_to(pick, a) => {
      i = @which(pick)
      at = Int(a) % (@strings[i].size + 1)
      handle = @pool.split_to(edit @handles[i], at)
      @add(take handle, cut(@strings[i], 0, at))
      @strings[i] = cut(@strings[i], at, @strings[i].size)
    }
    :split_off(pick, a) => {
      i = @which(pick)
      at = Int(a) % (@strings[i].size + 1)
      handle = @pool.split_off(edit @handles[i], at)
      @add(take handle, cut(@strings[i], at, @strings[i].size))
      @strings[i] = cut(@strings[i], 0, at)
    }
    :append(pick, other) => if @handles.size > 1 {
      j = @which(other)
      (back, cells) = (@handles.remove(j), @strings.remove(j))
      i = @which(pick)
      @pool.append(edit @handles[i], take back)
      @strings[i] = joined(@strings[i], cells)
    }
    :join(pick, other) => {
      (i, j) = (@which(pick), @which(other))
      handle = @pool.join(@handles[i], @handles[j])
      @add(take handle, joined(@strings[i], @strings[j]))
    }
    :compare(pick, other) => @compare(@which(pick), @which(other))
    :write(pick, a, b) => {
      i = @which(pick)
      (start, end) = range_in(@strings[i].size, a, b)
      @write(i, start, end)
    }
    :gather(pick) => @gather(@which(pick))
    :lend(pick) => {
      i = @which(pick)
      loans.push(@pool.lend(@handles[i]))
      @lent_strings.push(@strings[i])
    }
    :give_back(pick) => if not loans.is_empty() {
      i = Int(pick) % loans.size
      @pool.give_back(loans.remove(i))
      @lent_strings.remove(i)
    }
    :compact(allowance) => @compact(Int(allowance) % (64 * @scale))

    // A ceiling only matters if it's near, so it goes from just below the floor to above what's
    // held.
    :set_ceiling(pick) => {
      usage = @usage()
      choices = held_by(usage) - floor_of(usage) + 40 * @scale
      @set_ceiling(max(floor_of(usage) - 2 + Int(pick) % choices, 0))
    }
    :remove_ceiling => {
      @pool.remove_ceiling()
      @ceiling = none
    }
  }
}

// The model finds a write's need by making its copies, and then taking them back.
fn World.write(edit self, i: Int, start: Int, end: Int) {
  (usage, cells, sizes) = (@usage(), @strings[i], @buffer_sizes)
  if start < end { @copy_shared_blocks(i, start, end) }
  need = @buffer_sizes[sizes.size..].sum()
  bytes = cells[start..end].map(cell => cell.value +% 101)
  @pool.write(edit @handles[i], start, bytes) catch NoRoom(refusal) {
    (@strings[i], @buffer_sizes) = (cells, sizes)
    @check_refusal(refusal, need)
    return
  }

  moves = @moves_for(need, usage)
  (@strings[i], @buffer_sizes) = (cells, sizes)
  for buffer in moves { @pack_for_room(buffer) }
  if start < end { @copy_shared_blocks(i, start, end) }
  for at, byte in bytes { @strings[i][start + at].value = byte }
}

// Goes through the pieces in a range, and copies from each whose buffer has any other piece in it.
fn World.copy_shared_blocks(edit self, i: Int, start: Int, end: Int) {
  size = @strings[i].size
  var from = 0
  for to in 1..=size {
    if to < size and not @strings[i][to].starts_piece { continue }
    if from < end and start < to and @pieces_in(@strings[i][from].buffer) > 1 {
      copied = move_blocks(edit @strings[i][from..to], start - from, end - from, @buffer_sizes.size)
      @buffer_sizes.push(copied)
    }

    from = to
  }
}

fn World.pieces_in(self, buffer: Int) -> Size {
  @cells().count(cell => cell.starts_piece and cell.buffer == buffer)
}

// Moves each block of a piece that overlaps a range to a new buffer, and returns that one's size.
fn move_blocks(edit piece: [Cell], start: Int, end: Int, buffer: Int) -> Size {
  var moved = 0
  for at, edit cell in piece {
    block_start = at / 4096 * 4096
    if block_start < end and start < block_start + 4096 {
      cell = Cell { ..cell, buffer, offset: moved, starts_piece: moved == 0 }
      moved += 1
    } else if moved > 0 {
      cell.starts_piece = true
      break
    }
  }

  moved
}

fn World.gather(edit self, i: Int) {
  usage = @usage()
  need = if piece_sizes(@strings[i]).size >= 2 { @strings[i].size } else { 0 }
  copied = @pool.gather(edit @handles[i]) catch refusal {
    @check_refusal(refusal, need)
    return
  }

  expect copied == need
  if need == 0 { return }
  for moved in @moves_for(need, usage) { @pack_for_room(moved) }
  buffer = @buffer_sizes.size
  @buffer_sizes.push(need)
  for offset, edit cell in @strings[i] {
    cell = Cell { ..cell, buffer, offset, starts_piece: offset == 0 }
  }
}

fn World.compare(self, i: Int, j: Int) {
  (a, b) = (values(@strings[i]), values(@strings[j]))
  order: Order = if a < b { :less } else if a > b { :greater } else { :equal }
  expect @pool.compare(@handles[i], @handles[j]) == order
  expect @pool.equals(@handles[i], @handles[j]) == (a == b)
  expect @pool.equals_bytes(@handles[i], b) == (a == b)
  if b.last() is some(byte) { expect @pool.find(@handles[i], byte) == a.find(byte) }
}

// What the model expects of each buffer that anything sees.
fn World.usage(self) -> Map<Int, BufferUsage> {
  var seen = Map<Int, Set<Int>>(), usage = Map<Int, BufferUsage>()
  for cell in @cells() { seen.get_or_insert(cell.buffer, Set()).add(cell.offset) }
  lent = Set.of(@lent_strings.flatten().map(cell => cell.buffer))
  for buffer, offsets in seen {
    size = @buffer_sizes[buffer]
    usage[buffer] = BufferUsage { size, visible: offsets.size, is_lent: lent.has(buffer) }
  }

  usage
}

// Keeps moving the buffer that frees the most per byte moved, among those that can be afforded.
fn World.compact(edit self, allowance: Size) {
  held = @pool.bytes_held()
  savings = @pool.compact(allowance)
  expect savings.bytes_copied <= allowance and @pool.bytes_held() <= held
  expect savings.bytes_freed == held - @pool.bytes_held()

  var expected = Savings {}, left = worth_moving(@usage())
  loop {
    left.retain((_, usage) => expected.bytes_copied + usage.visible <= allowance)
    (buffer, best) = @take_best(edit left) else break
    @pack(buffer)
    expected.buffers_compacted += 1
    expected.bytes_copied += best.visible
    expected.bytes_freed += best.size - best.visible
  }

  expect savings == expected
}

fn worth_moving(take buffers: Map<Int, BufferUsage>) -> Map<Int, BufferUsage> {
  buffers.retain((_, usage) => not usage.is_lent and usage.visible < usage.size)
  buffers
}

// Removes the buffer that's next in compaction's order, once the pool has made its moves.
fn World.take_best(edit self, edit left: Map<Int, BufferUsage>) -> (Int, BufferUsage)? {
  best = try left.values().max_by(b => (F64(b.size) / F64(b.visible), b.size))

  // Nothing says which of two buffers goes first if they're just alike, so the pool may choose.
  alike = left.keys().filter(buffer => left[buffer] == best)
  buffer = alike[1..].first_where(other => @size_in_pool(other) < best.size) else alike[0]
  left.swap_remove(buffer)
  (buffer, best)
}

fn held_by(usage: Map<Int, BufferUsage>) -> Int { usage.values().sum(buffer => buffer.size) }

fn floor_of(usage: Map<Int, BufferUsage>) -> Int {
  usage.values().sum(buffer => if buffer.is_lent { buffer.size } else { buffer.visible })
}

fn World.room(self) -> Int? { @ceiling.map(ceiling => ceiling - floor_of(@usage())) }

fn World.check_refusal(self, refusal: NoRoom, need: Size) {
  expect refusal.need == need and refusal.room == @room() and need > refusal.room
}

fn World.set_ceiling(edit self, ceiling: Size) {
  usage = @usage()
  @pool.set_ceiling(ceiling) catch refusal {
    expect refusal.floor == floor_of(usage) and ceiling < refusal.floor
    return
  }

  @ceiling = ceiling
  for buffer in @moves_for(0, usage) { @pack_for_room(buffer) }
}

// The buffers that should have been compacted for a call that went ahead, given their usage before.
fn World.moves_for(edit self, need: Size, usage: Map<Int, BufferUsage>) -> List<Int> {
  ceiling = @ceiling else return []
  var held = held_by(usage), left = worth_moving(usage)
  if held + need <= ceiling { return [] }

  spare = (ceiling - floor_of(usage) - need) / 2
  var moves = left.keys().filter(buffer => 2 * left[buffer].visible <= left[buffer].size)
  held -= moves.sum(buffer => left[buffer].size - left[buffer].visible)
  left.retain((buffer, _) => not moves.has(buffer))
  while held + need + spare > ceiling {
    (buffer, best) = @take_best(edit left) else panic("the call should have been refused")
    moves.push(buffer)
    held -= best.size - best.visible
  }

  moves
}

fn World.pack_for_room(edit self, buffer: Int) {
  size = @buffer_sizes[buffer]
  @pack(buffer)
  @room_made.buffers_compacted += 1
  @room_made.bytes_copied += @buffer_sizes[buffer]
  @room_made.bytes_freed += size - @buffer_sizes[buffer]
}

// Finds the real size of a buffer that isn't lent, by lending one of its bytes for a moment.
fn World.size_in_pool(edit self, buffer: Int) -> Size {
  i = @strings.find_where(cells => cells.any(cell => cell.buffer == buffer)) else panic("it's seen")
  at = @strings[i].find_where(cell => cell.buffer == buffer) else panic("it's in this string")
  lent_before = lent_size(@pool)
  byte = @pool.slice(@handles[i], at, at + 1) catch _ { panic("it's within the string") }
  loan = @pool.lend(byte)
  size = lent_size(@pool) - lent_before
  @pool.give_back(loan)
  @pool.release(byte)
  size
}

fn lent_size(pool: Pool) -> Size { pool.usage().filter(b => b.is_lent).sum(b => b.size) }

// Closes up the gaps between the bytes that are seen in a buffer.
fn World.pack(edit self, buffer: Int) {
  offsets = @cells().filter(cell => cell.buffer == buffer).map(cell => cell.offset)
  seen = Set.of(offsets).keys().sorted()
  @buffer_sizes[buffer] = seen.size
  for edit cells in @strings {
    for edit cell in cells {
      if cell.buffer == buffer { cell.offset = seen.partition_point(at => at < cell.offset) }
    }
  }
}

fn in_order(usage: [BufferUsage]) -> List<BufferUsage> {
  usage.sorted_by(buffer => (buffer.size, buffer.visible, buffer.is_lent))
}

fn piece_sizes(cells: [Cell]) -> List<Int> {
  var sizes = List<Int>()
  for cell in cells {
    if cell.starts_piece { sizes.push(1) } else { sizes[sizes.size - 1] += 1 }
  }

  sizes
}

fn World.check(self, loans: [Loan]) {
  for i, handle in @handles {
    bytes = values(@strings[i])
    expect handle.size == bytes.size and @pool.to_list(handle) == bytes
    expect @pool.chunks(handle).map(chunk => chunk.size) == piece_sizes(@strings[i])
    for at in [0, bytes.size / 2, bytes.size - 1] { expect @pool.get(handle, at) == bytes.get(at) }
  }

  for i, loan in loans { expect concat(loan.chunks()) == values(@lent_strings[i]) }
  expect @pool.handle_count() == @handles.size + loans.size

  usage = @usage()
  expect in_order(@pool.usage()) == in_order(usage.values())
  expect @pool.bytes_held() == held_by(usage)
  expect @pool.bytes_visible() == usage.values().sum(buffer => buffer.visible)

  expect @pool.ceiling() == @ceiling and @pool.room_made() == @room_made
  expect @pool.room() == @ceiling.map(ceiling => ceiling - floor_of(usage))
  if @ceiling is some(ceiling) { expect @pool.bytes_held() <= ceiling }
}

// Takes no more steps once the strings and loans add up to more than `max_bytes`.
fn run(steps: [Step], max_bytes: Int = Int.max_value(), scale: Int = 1) {
  var world = World { pool: Pool.new(), scale }, loans = List<Loan>()
  for step in steps {
    world.step(edit loans, step) catch _ { panic("every range is within its string") }
    world.check(loans)
    if world.cells().size > max_bytes { break }
  }

  for loan in take loans { world.pool.give_back(take loan) }
  _ = world.pool.compact(1 << 56)
  expect world.pool.bytes_held() == world.pool.bytes_visible()
  while world.handles.pop() is some(handle) { world.pool.release(take handle) }
  expect world.pool.bytes_held() == 0 and world.pool.usage().is_empty()
}

// Each join can double a string, and the model goes through every byte after every step.
test "a pool behaves like plain lists" (steps: List<Step>) {
  run(steps.filter(step => step is not :set_ceiling(_)), max_bytes: 20_000)
}

test "a pool behaves like plain lists under a ceiling" (ceiling: Pick, steps: List<Step>) {
  run([Step.set_ceiling(ceiling)] + steps, max_bytes: 20_000)
}

// Moves the ceiling before about one step in five, and now and then removes it.
fn with_ceilings(steps: [Step], edit rng: random.Rng) -> List<Step> {
  var mixed = List<Step>()
  for step in steps {
    if rng.below(5) == 0 { mixed.push(:set_ceiling(u16(rng.below(65_536)))) }
    if rng.below(40) == 0 { mixed.push(:remove_ceiling) }
    mixed.push(step)
  }

  mixed
}

// Generated lists are short and favor small numbers, so these runs are longer and evenly drawn.
fn long_run(edit rng: random.Rng, may_write: Bool) -> List<Step> {
  List.filled_by(250, _ => {
    (a, b, c) = (u16(rng.below(256)), u16(rng.below(256)), u16(rng.below(256)))
    match rng.below(20) {
      0 | 1 => Step.adopt(a)
      2 | 3 | 4 => :release(a)
      5 => :share(a)
      6 => :slice(a, b, c)
      7 => :trim(a, b, c)
      8 => :split_to(a, b)
      9 => :split_off(a, b)
      10 | 11 => :append(a, b)
      12 => :join(a, b)
      13 => :lend(a)
      14 | 15 => :give_back(a)
      16 => :compact(a)
      17 if may_write => :write(a, b, c)
      18 => :gather(a)
      else => :compare(a, b)
    }
  })
}

test "a pool behaves like plain lists over a long run" {
  var rng = random.new(each(0..12))
  run(long_run(edit rng, each(false, true)))
}

test "a pool behaves like plain lists over a long run under a ceiling" {
  var rng = random.new(each(0..24))
  steps = long_run(edit rng, true)
  run(with_ceilings(steps, edit rng))
}

// A position that's at the edge or in the middle of a block, or a byte to either side.
fn near_an_edge(edit rng: random.Rng) -> Pick {
  u16(max(rng.below(5) * 2048 + rng.below(3) - 1, 0))
}

// The reads above are shorter than a block, so a write to one copies all of its piece.
fn run_of_long_pieces(edit rng: random.Rng) -> List<Step> {
  steps = List.filled_by(80, _ => {
    (a, b, c) = (u16(rng.below(65_536)), near_an_edge(edit rng), near_an_edge(edit rng))
    match rng.below(17) {
      0 => Step.adopt(a)
      1 | 2 => :release(a)
      3 => :share(a)
      4 => :slice(a, b, c)
      5 => :split_to(a, b)
      6 => :append(a, b)
      7 => :join(a, b)
      8 => :lend(a)
      9 => :give_back(a)
      10 => :compact(a)
      11 => :gather(a)
      else => :write(a, b, c)
    }
  })

  [Step.adopt(19_000), :share(0)] + steps
}

test "a pool behaves like plain lists when its pieces have several blocks" {
  var rng = random.new(each(0..12))
  run(run_of_long_pieces(edit rng), max_bytes: 150_000, scale: 500)
}

test "a pool behaves like plain lists when its pieces have several blocks, under a ceiling" {
  var rng = random.new(each(0..12))
  steps = run_of_long_pieces(edit rng)
  run(with_ceilings(steps, edit rng), max_bytes: 60_000, scale: 500)
}
