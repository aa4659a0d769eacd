// The read loop that README.md shows. test/readme.sh checks that the two are the same.
import slices { Handle, NoRoom, Pool }

// Keeps the first 1,000 bytes of each read, for as many of the latest as there's room for.
pub fn keep_headers(edit pool: Pool, reads: Int, receive: fn(Int) -> List<u8>) -> Deque<Handle> {
  var headers = Deque<Handle>()
  for number in 0..reads {
    keep_header(edit pool, edit headers, receive(number)) catch NoRoom(refusal) {
      Log.line("skipped read {number}: {refusal}")
    }
  }

  headers
}

// Fails with NoRoom, and keeps every header, if the read wouldn't fit even without them.
pub fn keep_header(edit pool: Pool, edit headers: Deque<Handle>, take buffer: List<u8>) {
  loop {
    var header = pool.adopt(buffer) catch refusal {
      if pool.room_without(headers) is some(room) and room < refusal.need { fail refusal }

      // A refusal goes through the whole pool, so give up enough that the next is a long way off.
      ceiling = pool.ceiling() else panic("only a ceiling refuses a read")
      var shortfall = refusal.need + ceiling / 4 - refusal.room
      while shortfall > 0 and headers.pop_front() is some(oldest) {
        shortfall -= oldest.size
        pool.release(oldest)
      }

      buffer = take refusal.buffer
      continue
    }

    pool.trim(edit header, 0, min(header.size, 1000))
    headers.push_back(header)
    return
  }
}

fn main() {
  var pool = Pool.new()
  pool.set_ceiling(1 << 20)
  headers = keep_headers(edit pool, 2000, _ => List.filled(65_536, u8('x')))
  Console.print("kept {headers.size} headers in {pool.bytes_held()} bytes")
}
