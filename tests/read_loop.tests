// Runs the read loop that README.md shows.
import sim
import slices { Handle, Loan, NoRoom, Pool }
import system { FakeLog }
import /demo/read_loop { keep_header, keep_headers }

const read_size = 65_536

fn receive(number: Int) -> List<u8> { List.filled(read_size, u8.wrap(number)) }

test "the read loop gives up its oldest headers, and copies no read" {
  var pool = Pool.new(), headers = Deque<Handle>()
  pool.set_ceiling(92_000)
  allocated = sim.bytes_allocated(() => { headers = keep_headers(edit pool, 50, receive) })

  // Read 27 is refused, and only 3 headers can stay if the room is to be 65,536 + 23,000.
  expect headers.size == 3 + 23 and pool.get(headers[0], 0) == 27 - 3
  expect allocated < 50 * (read_size + 1000) + read_size
}

test "a read that can never fit is refused when there are no headers to give up" {
  var pool = Pool.new(), headers = Deque<Handle>()
  pool.set_ceiling(read_size - 1)
  expect keep_header(edit pool, edit headers, receive(0)) fails NoRoom {
    need: 65_536,
    room: 65_535,
    ..,
  }
}

test "the read loop reports a read that can never fit, and goes on with all of its headers" {
  var pool = Pool.new(), log = FakeLog.new(), headers = Deque<Handle>()
  pool.set_ceiling(5000)
  sizes = [2000, 2000, 5001, 2000]
  with Log = edit log {
    headers = keep_headers(edit pool, 4, number => List.filled(sizes[number], u8(number)))
  }

  expect headers.map(header => pool.get(header, 0)) == [0, 1, 3]
  expect log.lines == [`skipped read 2: "the pool has no room for 5,001 bytes, only for 3,000"`]
}

const ceiling = 12_000

// Some reads of one size. It's drawn by its number of bits, so that small ones are common too.
data Burst { reads: u8, bits: u8, low_bits: u16 }
type Traffic = List<Burst> where it.size <= 6

fn sizes_of(traffic: Traffic) -> List<Size> {
  traffic.flat_map(burst => {
    least = 1 << (burst.bits % 13)
    List.filled(burst.reads, Size(least + burst.low_bits % least))
  })
}

// Fills a pool to its ceiling with the headers of many small reads.
fn fill(edit pool: Pool) -> Deque<Handle> {
  pool.set_ceiling(ceiling)
  keep_headers(edit pool, ceiling / 40, _ => List.filled(40, u8(0)))
}

// A pass through the pool allocates a list of its pieces, so allocation stands in for time.
fn cost_of_a_pass(pool: Pool) -> Int {
  sim.bytes_allocated(() => { _ = pool.room() })
}

test "no read costs more than a few passes through the pool" (traffic: Traffic) {
  var pool = Pool.new()
  var headers = fill(edit pool)
  for size in sizes_of(traffic) {
    var buffer = List.filled(size, u8(1))
    pass = cost_of_a_pass(pool)
    cost = sim.bytes_allocated(() => keep_header(edit pool, edit headers, buffer.take()))
    expect cost <= 5 * pass + ceiling
  }
}

test "the loop seldom has to give headers up" (traffic: Traffic) {
  var pool = Pool.new(), times = 0
  var headers = fill(edit pool)
  sizes = sizes_of(traffic).map(size => min(size, 1000))
  for size in sizes {
    before = headers.size
    keep_header(edit pool, edit headers, List.filled(size, u8(1)))
    times += Int(headers.size <= before)
  }

  expect times <= 1 + sizes.sum() / (ceiling / 4)
}

test "only a refusal loses headers, oldest first, and no more than it may" (traffic: Traffic) {
  var pool = Pool.new()
  var headers = fill(edit pool)
  var expected = headers.map(header => pool.to_list(header))
  for number, size in sizes_of(traffic) {
    room = ceiling - expected.sum(header => header.size)
    keep_header(edit pool, edit headers, List.filled(size, u8.wrap(number)))
    lost = expected.size + 1 - headers.size
    if lost > 0 {
      expect size > room
      expect room + expected[..lost - 1].sum(header => header.size) < size + ceiling / 4
    }

    expected.remove_range(0, lost)
    expected.push(List.filled(min(size, 1000), u8.wrap(number)))
  }

  expect headers.map(header => pool.to_list(header)) == expected
  expect pool.handle_count() == headers.size
}

// What a program did before a read. Giving up a header frees less if something else sees it too.
type Earlier = read(u16) | other_string(u16) | slice_of_header(u8, u16) | loan_of_header(u8)
type Past = List<Earlier> where it.size <= 12

// The ceiling is high enough that none of these steps is refused.
fn replay(past: Past, edit pool: Pool, edit loans: List<Loan>) -> Deque<Handle> {
  var headers = Deque<Handle>()
  {
    pool.set_ceiling(13 * 1500)
    keep_header(edit pool, edit headers, List.filled(1500, u8(0)))
    for number, earlier in past {
      match earlier {
        :read(size) => keep_header(edit pool, edit headers, List.filled(size % 1500, u8(number)))
        :other_string(size) => _ = pool.adopt(List.filled(size % 1500, u8(number)))
        :slice_of_header(pick, size) => {
          header = headers[Int(pick) % headers.size]
          _ = pool.slice(header, 0, Int(size) % (header.size + 1))
        }
        :loan_of_header(pick) => loans.push(pool.lend(headers[Int(pick) % headers.size]))
      }
    }
  } catch _ {
    panic("every step fits")
  }

  headers
}

// Finds the largest read that could fit, by really giving up every header in another pool.
fn room_without_headers(past: Past) -> Size {
  var pool = Pool.new(), loans = List<Loan>()
  for header in take replay(past, edit pool, edit loans).into_list() { pool.release(header) }
  room = pool.room() else panic("there's a ceiling")
  for loan in take loans { pool.give_back(loan) }
  room
}

test "a read is refused just if it wouldn't fit without the headers, and loses none" (past: Past) {
  var pool = Pool.new(), loans = List<Loan>(), is_refused = false
  var headers = replay(past, edit pool, edit loans)
  before = headers.map(header => pool.to_list(header))
  too_much = each(0, 1, 100_000)
  size = room_without_headers(past) + too_much
  keep_header(edit pool, edit headers, List.filled(size, u8(255))) catch _ { is_refused = true }
  for loan in take loans { pool.give_back(loan) }

  expect is_refused == (too_much > 0)
  if is_refused { expect headers.map(header => pool.to_list(header)) == before }
}
