// Runs the read loop that README.md shows.
import sim
import slices { Handle, NoRoom, Pool }
import /demo/read_loop { keep_headers }

const read_size = 65_536

fn receive(number: Int) -> List<u8> { List.filled(read_size, u8.wrap(number)) }

test "the read loop gives up its oldest headers, and copies no read" {
  var pool = Pool.new(), headers = Deque<Handle>()
  pool.set_ceiling(read_size + 10_000)
  allocated = sim.bytes_allocated(() => { headers = keep_headers(edit pool, 50, receive) })
  expect headers.size == 11 and pool.get(headers[0], 0) == 39
  expect allocated < 50 * (read_size + 1000) + read_size
}

test "the read loop fails if a read could never fit" {
  var pool = Pool.new()
  pool.set_ceiling(read_size - 1)
  expect keep_headers(edit pool, 1, receive) fails NoRoom { need: 65_536, room: 65_535, .. }
}
