// Checks which strings gathering copies, what it lets go of, and what it needs under a ceiling.
import sim
import slices { Handle, NoRoom, Pool, RoomMade }
import ./helpers { chunk_sizes, pattern }

// Makes a string of 15 bytes that came in two reads.
fn request_line(edit pool: Pool) -> Handle {
  var line = pool.copy_in("GET /ind")
  pool.append(edit line, pool.copy_in("ex.html"))
  line
}

test "a record that spans two reads becomes one chunk, and is only copied once" {
  var pool = Pool.new()
  var line = request_line(edit pool)
  expect pool.gather(edit line) == 15
  expect chunk_sizes(pool, line) == [15] and pool.equals_bytes(line, "GET /index.html")
  expect pool.bytes_held() == 15 and pool.usage().size == 1 and pool.handle_count() == 1
  expect pool.gather(edit line) == 0
}

test "gathering a slice leaves the long string alone, and lets go of its buffers" {
  var pool = Pool.new()
  var long = pool.adopt(pattern(65_536))
  pool.append(edit long, pool.adopt(pattern(65_536)))
  var record = pool.slice(long, 65_500, 65_600)
  expect chunk_sizes(pool, record) == [36, 64]
  expect pool.gather(edit record) == 100 and pool.bytes_held() == 131_172
  expect chunk_sizes(pool, long) == [65_536, 65_536]

  pool.release(long)
  expect pool.bytes_held() == 100
  expect pool.equals_bytes(record, pattern(65_536)[65_500..] + pattern(64))
}

test "a string of one chunk or none is left as it is" {
  var pool = Pool.new()
  var id = pool.adopt(pattern(65_536))
  pool.trim(edit id, 0, 20)
  var share = pool.share(id), empty = pool.copy_in("")
  expect pool.gather(edit share) == 0 and pool.bytes_held() == 65_536
  expect pool.gather(edit empty) == 0 and chunk_sizes(pool, empty) == []
}

test "chunks of one buffer are gathered too, and a write is then in place" {
  var pool = Pool.new()
  first = pool.copy_in("abc")
  var twice = pool.join(first, first)
  expect pool.gather(edit twice) == 6 and pool.bytes_held() == 9

  pool.write(edit twice, 0, "X")
  expect pool.equals_bytes(twice, "Xbcabc") and pool.equals_bytes(first, "abc")
  expect pool.bytes_held() == 9
}

test "chunks that compaction has made adjacent merge in a later join, but not in an earlier one" {
  var pool = Pool.new()
  whole = pool.adopt(pattern(100))
  first = pool.slice(whole, 0, 10)
  last = pool.slice(whole, 90, 100)
  pool.release(whole)
  var earlier = pool.join(first, last)
  savings = pool.compact(20)
  expect savings.bytes_copied == 20 and savings.bytes_freed == 80

  var later = pool.join(first, last)
  expect pool.equals(earlier, later)
  expect chunk_sizes(pool, earlier) == [10, 10] and chunk_sizes(pool, later) == [20]
  expect pool.gather(edit later) == 0
  expect pool.gather(edit earlier) == 20 and pool.bytes_held() == 40
}

test "gathering keeps what was written to a share" {
  var pool = Pool.new(), written = pattern(20_000)
  body = pool.adopt(pattern(20_000))
  var share = pool.share(body)
  pool.write(edit share, 5000, [255])
  written[5000] = 255
  expect chunk_sizes(pool, share) == [4096, 4096, 11_808] and pool.bytes_held() == 24_096

  expect pool.gather(edit share) == 20_000
  expect pool.equals_bytes(share, written) and pool.equals_bytes(body, pattern(20_000))
  expect pool.bytes_held() == 40_000 and pool.usage().size == 2
}

test "a loan keeps the old buffers of a string that's gathered" {
  var pool = Pool.new()
  var line = request_line(edit pool)
  loan = pool.lend(line)
  copied = pool.gather(edit line) catch _ { panic("there's no ceiling") }
  pool.write(edit line, 0, "PUT") catch _ { panic("the write fits") }
  expect loan.chunks().map(chunk => chunk.utf8_lossy()) == ["GET /ind", "ex.html"]
  expect copied == 15 and pool.bytes_held() == 30

  pool.give_back(loan)
  expect pool.bytes_held() == 15
}

// A list that grew to this size by doubling would take more memory than the pool counts.
test "gathering allocates little more than the bytes that it copies" {
  var pool = Pool.new()
  var frame = pool.copy_in("")
  for _ in 0..12 { pool.append(edit frame, pool.adopt(pattern(1460))) }
  expect sim.bytes_allocated(() => { _ = pool.gather(edit frame) }) < 17_520 + 500
  expect sim.bytes_allocated(() => { _ = pool.gather(edit frame) }) == 0
}

test "the buffers that gathering is about to free don't count as room" {
  var pool = Pool.new()
  pool.set_ceiling(29)
  var line = request_line(edit pool)
  expect pool.gather(edit line) fails NoRoom { need: 15, room: 14, .. }
  expect chunk_sizes(pool, line) == [8, 7] and pool.bytes_held() == 15

  pool.set_ceiling(30)
  expect pool.gather(edit line) == 15 and pool.bytes_held() == 15
}

test "a string of one chunk or none needs no room" {
  var pool = Pool.new()
  pool.set_ceiling(100)
  var id = pool.adopt(pattern(100))
  pool.trim(edit id, 0, each(0, 20, 100))
  expect pool.gather(edit id) == 0 and pool.room_made() == RoomMade {}
}

test "gathering can make its room in the buffer that it copies from" {
  var pool = Pool.new()
  pool.set_ceiling(1000)
  var part = pool.adopt(pattern(1000))
  pool.trim(edit part, 500, 600)
  var twice = pool.join(part, part)
  expect pool.gather(edit twice) == 200 and pool.bytes_held() == 300
  expect pool.room_made() == RoomMade { buffers_compacted: 1, bytes_copied: 100, bytes_freed: 900 }

  bytes = pattern(1000)
  expect pool.equals_bytes(part, bytes[500..600])
  expect pool.equals_bytes(twice, bytes[500..600] + bytes[500..600])
}

test "a string that's far larger than the ceiling is refused before anything is copied or moved" {
  var pool = Pool.new()
  pool.set_ceiling(4 << 20)
  var huge = pool.adopt(pattern(2 << 20))
  pool.trim(edit huge, 0, 1 << 20)
  for _ in 0..10 { pool.append(edit huge, pool.share(huge)) }
  allocated = sim.bytes_allocated(() => {
    expect pool.gather(edit huge) fails NoRoom { need: 1_073_741_824, room: 3_145_728, .. }
  })

  expect allocated < 100_000 and pool.bytes_held() == 2 << 20
}
