// A user's claims that rest on the package's claims about compaction.
import slices { Handle, Pool }

fn tidy(edit pool: Pool, handle: Handle) {
  claim pool.bytes_held() <= (old pool).bytes_held()
  claim if (old pool).has(handle) { pool.bytes_of(handle) == (old pool).bytes_of(handle) }

  _ = pool.compact(4096)
}

fn main() {
  var pool = Pool.new()
  var read = pool.adopt(List.filled(65_536, u8('x')))
  pool.trim(edit read, 0, 20)
  tidy(edit pool, read)
  Console.print("{pool.bytes_held()}")
  pool.release(read)
}
