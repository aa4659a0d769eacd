// Reads 1.3 GB under a ceiling of 16 MiB, and checks that making room stays practical, and that
// a call which fits doesn't pay for the pool's other strings.
import slices { Handle, Pool, RoomMade }
import ./ids { check_ids, read_and_keep_id }

const reads = 20_000
const ceiling = 16_777_216

// Makes each kind of call that has a need. Going through 20,000 strings each time would take
// minutes.
fn make_calls_that_fit(edit pool: Pool) {
  for _ in 0..100_000 {
    word = pool.copy_in("heron")
    var share = pool.share(word)
    pool.write(edit share, 0, "ba")
    pool.append(edit share, pool.adopt([1, 2, 3]))
    pool.release(word)
    pool.release(share)
    pool.set_ceiling(ceiling)
  }
}

fn main() {
  var pool = Pool.new(), ids = List<Handle>()
  pool.set_ceiling(ceiling)

  start = Clock.monotonic()
  for number in 0..reads { ids.push(read_and_keep_id(edit pool, number)) }
  make_calls_that_fit(edit pool)
  elapsed = Clock.monotonic() - start
  Console.print("that took {elapsed}, and the pool holds {pool.bytes_held()}: {pool.room_made()}")

  if elapsed > 5s { panic("the calls should be well within ten seconds") }
  if pool.bytes_held() != 4_003_380 { panic("the pool holds the wrong amount") }
  expected = RoomMade {
    buffers_compacted: 19_945,
    bytes_copied: 398_900,
    bytes_freed: 1_306_716_620,
  }

  if pool.room_made() != expected { panic("the totals are wrong") }
  check_ids(pool, ids)
}
