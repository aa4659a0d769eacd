// Runs the read loop that README.md shows.
import sim
import slices { Handle, NoRoom, Pool }
import system { FakeLog }
import /demo/read_loop { keep_header, keep_headers }

const read_size = 65_536

fn receive(number: Int) -> List<u8> { List.filled(read_size, u8.wrap(number)) }

test "the read loop gives up its oldest headers, and copies no read" {
  var pool = Pool.new(), headers = Deque<Handle>()
  pool.set_ceiling(92_000)
  allocated = sim.bytes_allocated(() => { headers = keep_headers(edit pool, 50, receive) })

  // Read 27 is refused, and only 3 headers can stay if the room is to be 65,536 + 23,000.
  expect headers.size == 3 + 23 and pool.get(headers[0], 0) == 27 - 3
  expect allocated < 50 * (read_size + 1000) + read_size
}

test "the read loop fails if a read could never fit" {
  var pool = Pool.new()
  pool.set_ceiling(read_size - 1)
  expect keep_headers(edit pool, 1, receive) fails NoRoom { need: 65_536, room: 65_535, .. }
}

test "the read loop reports a read that can never fit, and goes on with all of its headers" {
  var pool = Pool.new(), log = FakeLog.new(), headers = Deque<Handle>()
  pool.set_ceiling(5000)
  sizes = [2000, 2000, 5001, 2000]
  with Log = edit log {
    headers = keep_headers(edit pool, 4, number => List.filled(sizes[number], u8(number)))
  }

  expect headers.map(header => pool.get(header, 0)) == [0, 1, 3]
  expect log.lines == ["skipped read 2: the pool has no room for 5,001 bytes, only for 3,000"]
}

const ceiling = 12_000

// Some reads of one size. It's drawn by its number of bits, so that small ones are common too.
data Burst { reads: u8, bits: u8, low_bits: u16 }
type Traffic = List<Burst> where it.size <= 6

fn sizes_of(traffic: Traffic) -> List<Size> {
  traffic.flat_map(burst => {
    least = 1 << (burst.bits % 13)
    List.filled(burst.reads, Size(least + burst.low_bits % least))
  })
}

// Fills a pool to its ceiling with the headers of many small reads.
fn fill(edit pool: Pool) -> Deque<Handle> {
  pool.set_ceiling(ceiling)
  keep_headers(edit pool, ceiling / 40, _ => List.filled(40, u8(0)))
}

// A pass through the pool allocates a list of its pieces, so allocation stands in for time.
fn cost_of_a_pass(pool: Pool) -> Int {
  sim.bytes_allocated(() => { _ = pool.room() })
}

test "no read costs more than a few passes through the pool" (traffic: Traffic) {
  var pool = Pool.new()
  var headers = fill(edit pool)
  for size in sizes_of(traffic) {
    var buffer = List.filled(size, u8(1))
    pass = cost_of_a_pass(pool)
    cost = sim.bytes_allocated(() => keep_header(edit pool, edit headers, buffer.take()))
    expect cost <= 5 * pass + ceiling
  }
}

test "the loop seldom has to give headers up" (traffic: Traffic) {
  var pool = Pool.new(), times = 0
  var headers = fill(edit pool)
  sizes = sizes_of(traffic).map(size => min(size, 1000))
  for size in sizes {
    before = headers.size
    keep_header(edit pool, edit headers, List.filled(size, u8(1)))
    times += Int(headers.size <= before)
  }

  expect times <= 1 + sizes.sum() / (ceiling / 4)
}

test "only a refusal loses headers, oldest first, and no more than it may" (traffic: Traffic) {
  var pool = Pool.new()
  var headers = fill(edit pool)
  var expected = headers.map(header => pool.to_list(header))
  for number, size in sizes_of(traffic) {
    room = ceiling - expected.sum(header => header.size)
    keep_header(edit pool, edit headers, List.filled(size, u8.wrap(number)))
    lost = expected.size + 1 - headers.size
    if lost > 0 {
      expect size > room
      expect room + expected[..lost - 1].sum(header => header.size) < size + ceiling / 4
    }

    expected.remove_range(0, lost)
    expected.push(List.filled(min(size, 1000), u8.wrap(number)))
  }

  expect headers.map(header => pool.to_list(header)) == expected
  expect pool.handle_count() == headers.size
}
