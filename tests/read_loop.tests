// Runs the read loop that README.md shows.
import sim
import slices { Handle, NoRoom, Pool }

const read_size = 65_536

fn receive(number: Int) -> List<u8> { List.filled(read_size, u8.wrap(number)) }

// Keeps the first 1,000 bytes of each read, for as many of the latest as there's room for.
fn keep_headers(edit pool: Pool, reads: Int) -> Deque<Handle> {
  var headers = Deque<Handle>()
  for number in 0..reads {
    var buffer = receive(number)
    loop {
      var header = pool.adopt(buffer) catch refusal {
        // Give something up and offer the same list again, unless there's nothing left to give.
        pool.release(headers.pop_front() else fail refusal)
        buffer = take refusal.buffer
        continue
      }

      pool.trim(edit header, 0, min(header.size, 1000))
      headers.push_back(header)
      break
    }
  }

  headers
}

test "the read loop gives up its oldest headers, and copies no read" {
  var pool = Pool.new(), headers = Deque<Handle>()
  pool.set_ceiling(read_size + 10_000)
  allocated = sim.bytes_allocated(() => { headers = keep_headers(edit pool, 50) })
  expect headers.size == 11 and pool.get(headers[0], 0) == 39
  expect allocated < 50 * (read_size + 1000) + read_size
}

test "the read loop fails if a read could never fit" {
  var pool = Pool.new()
  pool.set_ceiling(read_size - 1)
  expect keep_headers(edit pool, 1) fails NoRoom { need: 65_536, room: 65_535, .. }
}
