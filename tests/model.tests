// Runs the same steps on a Pool and on plain lists, and checks every rule after each step.
import random
import slices { BufferUsage, Handle, Loan, Order, Pool, Savings }

// A Pick chooses a string, a loan or a position, modulo how many there are.
type Pick = u8

type Step =
  | adopt(Pick)
  | release(Pick)
  | share(Pick)
  | slice(Pick, Pick, Pick)
  | trim(Pick, Pick, Pick)
  | split_to(Pick, Pick)
  | split_off(Pick, Pick)
  | append(Pick, Pick)
  | join(Pick, Pick)
  | compare(Pick, Pick)
  | write(Pick, Pick, Pick)
  | lend(Pick)
  | give_back(Pick)
  | compact(Pick)

// A byte of the model knows which read it came from, and where, so that overlaps can be counted.
data Cell { value: u8, origin: Int, offset: Int }

type World {
  pool: Pool,
  handles: List<Handle> = [],
  strings: List<List<Cell>> = [],
  lent_strings: List<List<Cell>> = [],
  reads: Int = 0,
  // The spec doesn't say how much a write copies, so after one, origins no longer name buffers.
  has_written: Bool = false,
}

fn values(cells: [Cell]) -> List<u8> { cells.map(cell => cell.value) }

fn range_in(size: Int, a: Pick, b: Pick) -> (Int, Int) {
  start = Int(a) % (size + 1)
  (start, start + Int(b) % (size - start + 1))
}

fn World.which(self, pick: Pick) -> Int { Int(pick) % @handles.size }

fn World.add(edit self, take handle: Handle, take cells: List<Cell>) {
  @handles.push(take handle)
  @strings.push(cells)
}

fn World.adopt(edit self, size: Int) {
  @reads += 1
  cells = List.filled_by(size, offset => {
    Cell { value: u8.wrap(offset + @reads / 3), origin: @reads, offset }
  })

  handle = @pool.adopt(values(cells))
  @add(take handle, cells)
}

fn World.step(edit self, edit loans: List<Loan>, step: Step) {
  if @handles.is_empty() { @adopt(16) }
  match step {
    :adopt(size) => @adopt(Int(size) % 40)
    :release(pick) => {
      i = @which(pick)
      @pool.release(@handles.remove(i))
      @strings.remove(i)
    }
    :share(pick) => {
      i = @which(pick)
      handle = @pool.share(@handles[i])
      @add(take handle, @strings[i])
    }
    :slice(pick, a, b) => {
      i = @which(pick)
      (start, end) = range_in(@strings[i].size, a, b)
      handle = @pool.slice(@handles[i], start, end)
      @add(take handle, copy @strings[i][start..end])
    }
    :trim(pick, a, b) => {
      i = @which(pick)
      (start, end) = range_in(@strings[i].size, a, b)
      @pool.trim(edit @handles[i], start, end)
      @strings[i] = copy @strings[i][start..end]
    }
    :split_to(pick, a) => {
      i = @which(pick)
      at = Int(a) % (@strings[i].size + 1)
      handle = @pool.split_to(edit @handles[i], at)
      @add(take handle, copy @strings[i][..at])
      @strings[i].remove_range(0, at)
    }
    :split_off(pick, a) => {
      i = @which(pick)
      at = Int(a) % (@strings[i].size + 1)
      handle = @pool.split_off(edit @handles[i], at)
      cells = @strings[i].split_off(at)
      @add(take handle, cells)
    }
    :append(pick, other) => if @handles.size > 1 {
      j = @which(other)
      (back, cells) = (@handles.remove(j), @strings.remove(j))
      i = @which(pick)
      @pool.append(edit @handles[i], take back)
      @strings[i].append(cells)
    }
    :join(pick, other) => {
      (i, j) = (@which(pick), @which(other))
      handle = @pool.join(@handles[i], @handles[j])
      @add(take handle, @strings[i] + @strings[j])
    }
    :compare(pick, other) => @compare(@which(pick), @which(other))
    :write(pick, a, b) => {
      i = @which(pick)
      (start, end) = range_in(@strings[i].size, a, b)
      for edit cell in @strings[i][start..end] { cell.value = cell.value +% 101 }
      @pool.write(edit @handles[i], start, values(@strings[i][start..end]))
      @has_written = true
    }
    :lend(pick) => {
      i = @which(pick)
      loans.push(@pool.lend(@handles[i]))
      @lent_strings.push(@strings[i])
    }
    :give_back(pick) => if not loans.is_empty() {
      i = Int(pick) % loans.size
      @pool.give_back(loans.remove(i))
      @lent_strings.remove(i)
    }
    :compact(allowance) => @compact(Int(allowance) % 64)
  }
}

fn World.compare(self, i: Int, j: Int) {
  (a, b) = (values(@strings[i]), values(@strings[j]))
  order: Order = if a < b { :less } else if a > b { :greater } else { :equal }
  expect @pool.compare(@handles[i], @handles[j]) == order
  expect @pool.equals(@handles[i], @handles[j]) == (a == b)
  expect @pool.equals_bytes(@handles[i], b) == (a == b)
  if b.last() is some(byte) { expect @pool.find(@handles[i], byte) == a.find(byte) }
}

fn World.compact(edit self, allowance: Size) {
  before = @pool.usage()
  held = @pool.bytes_held()
  savings = @pool.compact(allowance)
  expect savings.bytes_copied <= allowance and @pool.bytes_held() <= held
  expect savings.bytes_freed == held - @pool.bytes_held()
  expect savings == expected_savings(before, allowance)
  expect @pool.bytes_visible() == before.sum(buffer => buffer.visible)
  expect @pool.usage().filter(buffer => buffer.is_lent) == before.filter(buffer => buffer.is_lent)
}

// Keeps moving the buffer that frees the most per byte moved, among those that can be afforded.
fn expected_savings(usage: [BufferUsage], allowance: Int) -> Savings {
  var savings = Savings {}, left = usage.filter(b => not b.is_lent and b.visible < b.size)
  loop {
    left.retain(b => savings.bytes_copied + b.visible <= allowance)
    at = left.find_max_by(b => (F64(b.size) / F64(b.visible), b.size)) else return savings
    best = left.remove(at)
    savings.buffers_compacted += 1
    savings.bytes_copied += best.visible
    savings.bytes_freed += best.size - best.visible
  }
}

fn World.check(self, loans: [Loan]) {
  for i, handle in @handles {
    bytes = values(@strings[i])
    expect handle.size == bytes.size and @pool.to_list(handle) == bytes
    for at in [0, bytes.size / 2, bytes.size - 1] { expect @pool.get(handle, at) == bytes.get(at) }
  }

  for i, loan in loans { expect concat(loan.chunks()) == values(@lent_strings[i]) }
  usage = @pool.usage()
  expect @pool.handle_count() == @handles.size + loans.size
  expect @pool.bytes_held() == usage.sum(buffer => buffer.size)
  expect usage.all(buffer => 0 < buffer.visible <= buffer.size)
  if @has_written { return }

  var seen = Map<Int, Set<Int>>()
  for cell in @strings.flatten() + @lent_strings.flatten() {
    seen.get_or_insert(cell.origin, Set()).add(cell.offset)
  }

  lent = Set.of(@lent_strings.flatten().map(cell => cell.origin))
  expect usage.map(buffer => (Int(buffer.visible), buffer.is_lent)).sorted()
    == seen.map((origin, offsets) => (offsets.size, lent.has(origin))).sorted()
}

fn run(steps: [Step]) {
  var world = World { pool: Pool.new() }, loans = List<Loan>()
  for step in steps {
    world.step(edit loans, step) catch _ { panic("every range is within its string") }
    world.check(loans)
  }

  for loan in take loans { world.pool.give_back(take loan) }
  _ = world.pool.compact(1 << 56)
  expect world.pool.bytes_held() == world.pool.bytes_visible()
  while world.handles.pop() is some(handle) { world.pool.release(take handle) }
  expect world.pool.bytes_held() == 0 and world.pool.usage().is_empty()
}

test "a pool behaves like plain lists" (steps: List<Step>) { run(steps) }

// Generated lists are short and favor small numbers, so these runs are longer and evenly drawn.
test "a pool behaves like plain lists over a long run" {
  var rng = random.new(each(0..12))
  may_write = each(false, true)
  run(List.filled_by(250, _ => {
    (a, b, c) = (u8(rng.below(256)), u8(rng.below(256)), u8(rng.below(256)))
    match rng.below(19) {
      0 | 1 => Step.adopt(a)
      2 | 3 | 4 => :release(a)
      5 => :share(a)
      6 => :slice(a, b, c)
      7 => :trim(a, b, c)
      8 => :split_to(a, b)
      9 => :split_off(a, b)
      10 | 11 => :append(a, b)
      12 => :join(a, b)
      13 => :lend(a)
      14 | 15 => :give_back(a)
      16 => :compact(a)
      17 if may_write => :write(a, b, c)
      else => :compare(a, b)
    }
  }))
}
