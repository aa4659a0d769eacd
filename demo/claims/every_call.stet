// A user's claims about each public call. A release only proves those of the package's claims that
// the user's rest on, so these make it prove them for every call.
import slices { BufferUsage, Handle, Loan, Order, Pool, Savings }

fn adopt(edit pool: Pool, take bytes: List<u8>) -> Handle {
  claim if succeeds { pool.bytes_of(result) == old bytes }
  claim if (old pool).ceiling() is none { succeeds }

  pool.adopt(take bytes)
}

fn copy_in(edit pool: Pool, bytes: [u8]) -> Handle {
  claim if succeeds { pool.bytes_of(result) == bytes }
  claim if (old pool).room() is some(room) { fails == (bytes.size > room) }
  claim if pool.ceiling() is some(limit) { pool.bytes_held() <= limit }

  pool.copy_in(bytes)
}

fn release(edit pool: Pool, take handle: Handle) {
  claim pool.handle_count() == (old pool).handle_count() - 1
  claim pool.bytes_held() <= (old pool).bytes_held()

  pool.release(take handle)
}

fn share(edit pool: Pool, handle: Handle) -> Handle {
  claim pool.bytes_of(result) == (old pool).bytes_of(handle)

  pool.share(handle)
}

fn slice(edit pool: Pool, handle: Handle, start: Int, end: Int) -> Handle {
  claim fails == not 0 <= start <= end <= handle.size
  claim if succeeds {
    pool.bytes_of(result) == (old pool).bytes_of(handle)[start..end]
  }

  pool.slice(handle, start, end)
}

fn trim(edit pool: Pool, edit handle: Handle, start: Int, end: Int) {
  claim if succeeds {
    pool.bytes_of(handle) == (old pool).bytes_of(old handle)[start..end]
  }

  pool.trim(edit handle, start, end)
}

fn split_to(edit pool: Pool, edit handle: Handle, at: Int) -> Handle {
  claim if succeeds {
    pool.bytes_of(result) + pool.bytes_of(handle) == (old pool).bytes_of(old handle)
  }

  pool.split_to(edit handle, at)
}

fn split_off(edit pool: Pool, edit handle: Handle, at: Int) -> Handle {
  claim if succeeds {
    pool.bytes_of(handle) + pool.bytes_of(result) == (old pool).bytes_of(old handle)
  }

  pool.split_off(edit handle, at)
}

fn append(edit pool: Pool, edit handle: Handle, take back: Handle) {
  claim pool.bytes_of(handle) == (old pool).bytes_of(old handle) + (old pool).bytes_of(old back)

  pool.append(edit handle, take back)
}

fn join(edit pool: Pool, front: Handle, back: Handle) -> Handle {
  claim pool.bytes_of(result) == (old pool).bytes_of(front) + (old pool).bytes_of(back)

  pool.join(front, back)
}

fn write_to_a_share(edit pool: Pool, handle: Handle, at: Int, bytes: [u8]) -> Handle {
  claim if (old pool).has(handle) { pool.bytes_of(handle) == (old pool).bytes_of(handle) }
  claim pool.bytes_held() <= (old pool).bytes_held() + bytes.size + 8190
  claim if succeeds { pool.bytes_of(result)[at..at + bytes.size] == bytes }

  var shared = pool.share(handle)
  pool.write(edit shared, at, bytes)
  shared
}

fn gather(edit pool: Pool, edit handle: Handle) {
  claim pool.bytes_of(handle) == (old pool).bytes_of(old handle)
  claim if succeeds { pool.chunk_count(handle) <= 1 }

  _ = pool.gather(edit handle)
}

fn compare(pool: Pool, a: Handle, b: Handle) -> Order {
  claim (result == :less) == pool.bytes_of(a).less(pool.bytes_of(b))
  claim (result == :greater) == pool.bytes_of(b).less(pool.bytes_of(a))

  pool.compare(a, b)
}

fn equals_its_copy(pool: Pool, handle: Handle) -> Bool {
  claim result

  pool.equals_bytes(handle, pool.to_list(handle))
}

fn find(pool: Pool, handle: Handle, byte: u8) -> Size? {
  claim if result is some(at) { pool.bytes_of(handle)[at] == byte }

  pool.find(handle, byte)
}

fn first_byte(pool: Pool, handle: Handle) -> u8? {
  claim result == pool.bytes_of(handle).first()

  pool.get(handle, 0)
}

fn lend_and_compact(edit pool: Pool, handle: Handle) -> Loan {
  claim pool.has_lent(result)
  claim result.chunks().flat_map(chunk => chunk) == (old pool).bytes_of(handle)

  loan = pool.lend(handle)
  _ = pool.compact(4096)
  loan
}

fn give_back(edit pool: Pool, take loan: Loan) {
  claim pool.handle_count() == (old pool).handle_count() - 1

  pool.give_back(take loan)
}

fn compact(edit pool: Pool, allowance: Size) -> Savings {
  claim result.bytes_copied <= allowance
  claim (old pool).floor() <= pool.bytes_held() == (old pool).bytes_held() - result.bytes_freed

  pool.compact(allowance)
}

fn set_ceiling(edit pool: Pool, ceiling: Size) {
  claim fails == (ceiling < (old pool).floor())
  claim if succeeds { pool.bytes_held() <= ceiling }
  claim pool.room_made().bytes_freed - (old pool).room_made().bytes_freed
    == (old pool).bytes_held() - pool.bytes_held()

  pool.set_ceiling(ceiling)
}

fn remove_ceiling(edit pool: Pool) {
  claim pool.room() is none

  pool.remove_ceiling()
}

fn room_without(pool: Pool, handles: Deque<Handle>) -> Size? {
  claim (result is none) == (pool.ceiling() is none)

  pool.room_without(handles)
}

fn measure(pool: Pool) -> (Size, List<BufferUsage>) {
  claim every usage in result.1 { usage.visible <= usage.size }
  claim result.0 <= pool.bytes_held()

  (pool.bytes_visible(), pool.usage())
}

fn main() {}
