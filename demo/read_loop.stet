// The read loop that README.md shows. test/readme.sh checks that the two are the same.
import slices { Handle, Pool }

// Keeps the first 1,000 bytes of each read, for as many of the latest as there's room for.
pub fn keep_headers(edit pool: Pool, reads: Int, receive: fn(Int) -> List<u8>) -> Deque<Handle> {
  var headers = Deque<Handle>()
  for number in 0..reads { keep_header(edit pool, edit headers, receive(number)) }
  headers
}

pub fn keep_header(edit pool: Pool, edit headers: Deque<Handle>, take buffer: List<u8>) {
  loop {
    var header = pool.adopt(buffer) catch refusal {
      // Give something up and offer the same list again, unless there's nothing left to give.
      pool.release(headers.pop_front() else fail refusal)
      buffer = take refusal.buffer
      continue
    }

    pool.trim(edit header, 0, min(header.size, 1000))
    headers.push_back(header)
    return
  }
}
