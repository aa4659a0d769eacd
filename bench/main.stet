// Times each operation at the sizes that the package is meant for.
import random
import slices { Handle, Pool }

const million = 1_000_000

fn time<E>(name: Str, count: Int, work: fn() -> Int fails E) fails E {
  start = Clock.monotonic()
  answer = work()
  elapsed = Clock.monotonic() - start
  each_ns = F64(elapsed.micros()) * 1000.0 / F64(count)
  Console.print("{name.pad_end(44)} {elapsed.ms()} ms, {each_ns.to_fixed(1)} ns each ({answer})")
}

// Keeps 20-byte slices, at random positions, of each of many buffers.
fn hoard(edit pool: Pool, buffers: Int, buffer_size: Int, slices_each: Int) -> List<Handle> {
  var rng = random.new(1), kept = List<Handle>()
  for _ in 0..buffers {
    whole = pool.adopt(List.filled(buffer_size + rng.below(64), u8(1)))
    for _ in 0..slices_each {
      start = rng.below(buffer_size - 20)
      kept.push(pool.slice(whole, start, start + 20))
    }

    pool.release(whole)
  }

  kept
}

fn time_compaction(buffers: Int, buffer_size: Int, slices_each: Int) {
  var pool = Pool.new()
  pieces = hoard(edit pool, buffers, buffer_size, slices_each).size
  Console.print("{buffers} buffers of {buffer_size} bytes, and {pieces} slices:")
  time("  measure", pieces, () => pool.bytes_visible())
  time("  compact, copying 10 kB", pieces, () => pool.compact(10_000).bytes_freed)
  time("  compact the rest", pieces, () => pool.compact(1 << 40).bytes_freed)
}

fn time_one_piece() {
  var pool = Pool.new()
  var whole = pool.adopt(List.filled(million, u8(1)))
  time("slice and release", 10 * million, () => {
    for n in 0..10 * million { pool.release(pool.slice(whole, n % 1000, 2000)) }
    pool.handle_count()
  })

  time("split and join again", 10 * million, () => {
    for n in 0..10 * million {
      back = pool.split_off(edit whole, n % million)
      pool.append(edit whole, back)
    }

    whole.size
  })

  time("write 4 bytes in place", 10 * million, () => {
    for n in 0..10 * million { pool.write(edit whole, n % 1000, "abcd") }
    pool.bytes_held()
  })

  time("copy in 5 bytes and release", 10 * million, () => {
    for _ in 0..10 * million { pool.release(pool.copy_in("heron")) }
    pool.handle_count()
  })

  twin = pool.share(whole)
  time("compare 1 MB with its own share", 1000, () => {
    var equal = 0
    for _ in 0..1000 { equal += Int(pool.equals(whole, twin)) }
    equal
  })
}

fn time_a_million_pieces() {
  var pool = Pool.new(), rng = random.new(2)
  var long = pool.copy_in(""), parts = hoard(edit pool, 1000, 4096, 1000)
  time("append a million pieces", million, () => {
    while parts.pop() is some(part) { pool.append(edit long, part) }
    long.size
  })

  time("get a random byte of them", million, () => {
    var sum = 0
    for _ in 0..million {
      sum += pool.get(long, rng.below(long.size)) else panic("it's in range")
    }

    sum
  })

  time("split them off the front", million, () => {
    for _ in 0..million { pool.release(pool.split_to(edit long, 20)) }
    long.size
  })
}

// Each write lands in a block that's still shared, so it copies that block and cuts a piece.
fn time_a_write_to_each_block(mebibytes: Int) {
  var pool = Pool.new(), rng = random.new(3)
  body = pool.adopt(List.filled(mebibytes << 20, u8(1)))
  var starts = List.filled_by(body.size / 4096, block => block * 4096)
  Console.print("a write to each block of a shared {mebibytes} MiB:")
  for is_shuffled in [false, true] {
    if is_shuffled { rng.shuffle(edit starts) }
    var share = pool.share(body)
    time(
      if is_shuffled { "  in a random order" } else { "  from front to back" },
      starts.size,
      () => {
        for start in starts { pool.write(edit share, start, "x") }
        pool.bytes_held()
      },
    )

    pool.release(share)
  }
}

fn gather_by_hand(edit pool: Pool, edit record: Handle) -> Size {
  gathered = pool.adopt(pool.to_list(record))
  pool.release(replace(edit record, gathered))
  record.size
}

// Each time includes sharing the record and releasing it, so that there's another to gather.
fn time_gathering(size: Int, read_size: Int, count: Int) {
  var pool = Pool.new()
  var record = pool.copy_in("")
  while record.size < size {
    pool.append(edit record, pool.adopt(List.filled(min(read_size, size - record.size), u8(1))))
  }

  Console.print("a record of {size} bytes, in reads of {read_size}:")
  for is_by_hand in [false, true] {
    time(if is_by_hand { "  copy out, adopt and release" } else { "  gather" }, count, () => {
      var copied = 0
      for _ in 0..count {
        var share = pool.share(record)
        copied += if is_by_hand {
          gather_by_hand(edit pool, edit share)
        } else {
          pool.gather(edit share)
        }

        pool.release(share)
      }

      copied
    })
  }
}

fn time_a_ceiling(buffers: Int, buffer_size: Int) {
  var pool = Pool.new()
  _ = hoard(edit pool, buffers, buffer_size, 1)
  var word = pool.copy_in(List.filled(2000, u8(1)))
  pool.set_ceiling(pool.bytes_held())
  Console.print("{buffers} buffers of {buffer_size} bytes, at the ceiling:")
  time("  write 4 bytes in place", 10 * million, () => {
    for n in 0..10 * million { pool.write(edit word, n % 1000, "abcd") }
    pool.bytes_held()
  })

  time("  ask for the room", buffers, () => pool.room() else panic("there's a ceiling"))
  time("  make room for a byte", buffers, () => {
    _ = pool.copy_in("x")
    pool.room_made().bytes_freed
  })
}

fn main() {
  time_one_piece()
  time_a_million_pieces()
  time_gathering(15, 15, 10 * million)
  time_gathering(15, 8, 10 * million)
  time_gathering(16_384, 1460, million)
  time_gathering(million, 10, 100)
  time_compaction(8192, 65_536, 1)
  time_compaction(8, 64 << 20, 125_000)
  time_compaction(million, 512, 1)
  time_a_ceiling(8192, 65_536)
  time_a_ceiling(million, 512)
  time_a_write_to_each_block(64)
  time_a_write_to_each_block(1024)
}
