// Makes many small writes all over one long, shared string, and checks that they stay practical.
import slices { Pool }

const size = 67_108_864
const writes = 100_000

fn position_of(write: Int) -> Int { write * 1_000_003 % size }

fn main() {
  var pool = Pool.new(), expected = List.filled(size, u8('.'))
  body = pool.copy_in(expected)
  var share = pool.share(body)

  start = Clock.monotonic()
  for write in 0..writes { pool.write(edit share, position_of(write), "x") }
  elapsed = Clock.monotonic() - start
  Console.print("{writes} writes took {elapsed}, and the pool holds {pool.bytes_held()} bytes")

  if elapsed > 5s { panic("the writes should be well within ten seconds") }
  if pool.bytes_held() > 134_217_728 { panic("a block was copied more than once") }
  if not pool.equals_bytes(body, expected) { panic("the first handle changed") }
  for write in 0..writes { expected[position_of(write)] = 'x' }
  if not pool.equals_bytes(share, expected) {
    panic("the share doesn't have just what was written")
  }
}
