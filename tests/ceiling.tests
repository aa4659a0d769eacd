// Checks what a pool does at its ceiling: when it makes room, how much, and when it refuses.
import slices { BelowFloor, Handle, Pool, RoomMade }

// No two bytes are the same if they're close together.
fn pattern(size: Size) -> List<u8> { List.filled_by(size, at => u8(at % 251)) }

// Adopts `size` bytes, and keeps the first `kept` of them.
fn adopt_and_trim(edit pool: Pool, size: Size, kept: Size) -> Handle {
  var handle = pool.adopt(pattern(size))
  pool.trim(edit handle, 0, kept)
  handle
}

fn totals(buffers_compacted: Int, bytes_copied: Int, bytes_freed: Int) -> RoomMade {
  RoomMade { buffers_compacted, bytes_copied, bytes_freed }
}

test "a ceiling can be set, changed, read and removed" {
  var pool = Pool.new()
  expect pool.ceiling() is none and pool.room() is none and pool.room_made() == totals(0, 0, 0)
  for ceiling in [0, 1 << 56, 100] {
    pool.set_ceiling(ceiling)
    expect pool.ceiling() == ceiling and pool.room() == ceiling
  }

  pool.remove_ceiling()
  expect pool.ceiling() is none and pool.room() is none
}

test "the room counts all of a lent buffer, and only what's visible of another" {
  var pool = Pool.new()
  pool.set_ceiling(1000)
  word = adopt_and_trim(edit pool, 100, 10)
  _ = pool.share(word)
  _ = adopt_and_trim(edit pool, 200, 150)
  expect pool.room() == 840

  loan = pool.lend(word)
  expect pool.room() == 750
  pool.give_back(loan)
  expect pool.room() == 840 and pool.bytes_held() == 300
}

test "lowering the ceiling compacts what's at most half visible, and then only what it must" {
  var pool = Pool.new(), kept = List<Handle>()
  for size in [900, 600, 500, 100] { kept.push(adopt_and_trim(edit pool, 1000, size)) }
  pool.set_ceiling(4000)
  expect pool.bytes_held() == 4000 and pool.room_made() == totals(0, 0, 0)

  pool.set_ceiling(3999)
  expect pool.bytes_held() == 2600 and pool.room_made() == totals(2, 600, 1400)

  pool.set_ceiling(2200)
  expect pool.bytes_held() == 2200 and pool.room_made() == totals(3, 1200, 1800)
  for handle in kept { expect pool.equals_bytes(handle, pattern(handle.size)) }
}

test "a ceiling below the floor moves nothing, and the old one stays" {
  var pool = Pool.new()
  pool.set_ceiling(500)
  _ = adopt_and_trim(edit pool, 200, 20)
  loan = pool.lend(adopt_and_trim(edit pool, 100, 10))
  expect pool.set_ceiling(each(0, 119)) fails BelowFloor { floor: 120 }
  expect pool.ceiling() == 500 and pool.bytes_held() == 300
  pool.give_back(loan)
}

expect "{BelowFloor { floor: 120 }}" == "the pool can't hold less than 120 bytes"

test "the totals leave out calls of compact, and outlast the ceiling" {
  var pool = Pool.new()
  _ = adopt_and_trim(edit pool, 100, 10)
  pool.set_ceiling(50)
  pool.set_ceiling(500)
  _ = adopt_and_trim(edit pool, 200, 20)
  expect pool.compact(20).bytes_freed == 180

  pool.remove_ceiling()
  expect pool.room_made() == totals(1, 10, 90)
}
