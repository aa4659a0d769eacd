// Checks what a pool does at its ceiling: when it makes room, how much, and when it refuses.
import sim
import slices { BelowFloor, Handle, NoRoom, OutOfRange, Pool, RoomMade }
import ./helpers { chunk_sizes, pattern }

// Adopts `size` bytes, and keeps the first `kept` of them.
fn adopt_and_trim(edit pool: Pool, size: Size, kept: Size) -> Handle {
  var handle = pool.adopt(pattern(size))
  pool.trim(edit handle, 0, kept)
  handle
}

fn totals(buffers_compacted: Int, bytes_copied: Int, bytes_freed: Int) -> RoomMade {
  RoomMade { buffers_compacted, bytes_copied, bytes_freed }
}

test "a ceiling can be set, changed, read and removed" {
  var pool = Pool.new()
  expect pool.ceiling() is none and pool.room() is none and pool.room_made() == totals(0, 0, 0)
  for ceiling in [0, 1 << 56, 100] {
    pool.set_ceiling(ceiling)
    expect pool.ceiling() == ceiling and pool.room() == ceiling
  }

  pool.remove_ceiling()
  expect pool.ceiling() is none and pool.room() is none
}

test "the room counts all of a lent buffer, and only what's visible of another" {
  var pool = Pool.new()
  pool.set_ceiling(1000)
  word = adopt_and_trim(edit pool, 100, 10)
  _ = pool.share(word)
  _ = adopt_and_trim(edit pool, 200, 150)
  expect pool.room() == 840

  loan = pool.lend(word)
  expect pool.room() == 750
  pool.give_back(loan)
  expect pool.room() == 840 and pool.bytes_held() == 300
}

test "the room without some handles counts only the bytes that nothing else keeps" {
  var pool = Pool.new(), handles = Deque<Handle>()
  for size in [1, 20, 300] { handles.push_back(adopt_and_trim(edit pool, 400, size)) }
  expect pool.room_without(handles) is none

  pool.set_ceiling(2000)
  expect pool.room_without(Deque()) == 1679 and pool.room_without(handles) == 2000
  handles.push_back(pool.share(handles[2]))
  _ = pool.slice(handles[2], 10, 15)
  expect pool.room_without(handles) == 1995

  loan = pool.lend(handles[0])
  expect pool.room_without(handles) == 1595 and pool.bytes_held() == 1200
  pool.give_back(loan)
}

test "the room without handles that overlap counts their common bytes only if both go" {
  var pool = Pool.new(), a = Deque<Handle>(), b = Deque<Handle>()
  pool.set_ceiling(1000)
  whole = pool.adopt(pattern(300))
  a.push_back(pool.slice(whole, 0, 100))
  b.push_back(pool.slice(whole, 50, 200))
  pool.release(whole)
  expect pool.room() == 800 and pool.room_without(a) == 850 and pool.room_without(b) == 900

  var both = take a
  for handle in take b.into_list() { both.push_back(handle) }
  expect pool.room_without(both) == 1000 and pool.bytes_held() == 300
}

test "lowering the ceiling compacts what's at most half visible, and then only what it must" {
  var pool = Pool.new(), kept = List<Handle>()
  for size in [900, 600, 500, 100] { kept.push(adopt_and_trim(edit pool, 1000, size)) }
  pool.set_ceiling(4000)
  expect pool.bytes_held() == 4000 and pool.room_made() == totals(0, 0, 0)

  pool.set_ceiling(3999)
  expect pool.bytes_held() == 2600 and pool.room_made() == totals(2, 600, 1400)

  pool.set_ceiling(each(2299, 2300))  // Either has to leave the pool at 2,200 or less.
  expect pool.bytes_held() == 2200 and pool.room_made() == totals(3, 1200, 1800)

  pool.set_ceiling(2199)
  expect pool.bytes_held() == 2100 and pool.room_made() == totals(4, 2100, 1900)
  for handle in kept { expect pool.equals_bytes(handle, pattern(handle.size)) }
}

test "a ceiling below the floor moves nothing, and the old one stays" {
  var pool = Pool.new()
  pool.set_ceiling(500)
  _ = adopt_and_trim(edit pool, 200, 20)
  loan = pool.lend(adopt_and_trim(edit pool, 100, 10))
  expect pool.set_ceiling(each(0, 119)) fails BelowFloor { floor: 120 }
  expect pool.ceiling() == 500 and pool.bytes_held() == 300
  pool.give_back(loan)
}

expect "{BelowFloor { floor: 120 }}" == "the pool can't hold less than 120 bytes"

test "the totals leave out calls of compact, and outlast the ceiling" {
  var pool = Pool.new()
  _ = adopt_and_trim(edit pool, 100, 10)
  pool.set_ceiling(50)
  pool.set_ceiling(500)
  _ = adopt_and_trim(edit pool, 200, 20)
  expect pool.compact(20).bytes_freed == 180

  pool.remove_ceiling()
  expect pool.room_made() == totals(1, 10, 90)
}

test "reads fill the pool to its ceiling, and the next makes room in all of them" {
  var pool = Pool.new(), ids = List<Handle>()
  pool.set_ceiling(262_144)
  for _ in 0..4 { ids.push(adopt_and_trim(edit pool, 65_536, 20)) }
  expect pool.bytes_held() == 262_144 and pool.room_made() == totals(0, 0, 0)

  ids.push(adopt_and_trim(edit pool, 65_536, 20))
  expect pool.bytes_held() == 65_616 and pool.room_made() == totals(4, 80, 262_064)
  for id in ids { expect pool.equals_bytes(id, pattern(20)) }
}

test "buffers that are more than half visible are compacted only as a call needs" {
  var pool = Pool.new()
  pool.set_ceiling(4000)
  for size in [900, 600, 500, 100] { _ = adopt_and_trim(edit pool, 1000, size) }
  expect pool.room() == 1900

  _ = pool.copy_in(pattern(1))
  expect pool.bytes_held() == 2601
  _ = pool.copy_in(pattern(1500))
  expect pool.bytes_held() == 3701
  expect pool.copy_in(pattern(400)) fails NoRoom { need: 400, room: 399, .. }
  expect pool.bytes_held() == 3701
  _ = pool.copy_in(pattern(399))
  expect pool.bytes_held() == 4000 and pool.room_made() == totals(4, 2100, 1900)
}

// The pool then holds just its ceiling, and the room is 2,200. Returns the first string.
fn adopt_ten_lists(edit pool: Pool) -> Handle {
  pool.set_ceiling(10_000)
  first = adopt_and_trim(edit pool, 1000, 600)
  for kept in 640..=960 by 40 { _ = adopt_and_trim(edit pool, 1000, kept) }
  first
}

fn after_ten_lists_and(need: Size) -> (Size, RoomMade) {
  var pool = Pool.new()
  _ = adopt_ten_lists(edit pool)
  _ = pool.copy_in(pattern(need))
  (pool.bytes_held(), pool.room_made())
}

test "making room stops once half of the room less the need is spare" {
  expect after_ten_lists_and(0) == (10_000, totals(0, 0, 0))
  expect after_ten_lists_and(521) == (9161, totals(4, 2640, 1360))
  expect after_ten_lists_and(522) == (8922, totals(5, 3400, 1600))
  expect after_ten_lists_and(2200) == (10_000, totals(10, 7800, 2200))
}

test "a call that needs a byte more than the room changes nothing" {
  var pool = Pool.new()
  _ = adopt_ten_lists(edit pool)
  expect pool.copy_in(pattern(2201)) fails NoRoom { need: 2201, room: 2200, .. }
  expect pool.bytes_held() == 10_000 and pool.room_made() == totals(0, 0, 0)
}

test "lowering the ceiling leaves half of the room spare" {
  var pool = Pool.new()
  _ = adopt_ten_lists(edit pool)
  pool.set_ceiling(10_000)
  expect pool.bytes_held() == 10_000 and pool.room_made() == totals(0, 0, 0)

  pool.set_ceiling(9999)
  expect pool.bytes_held() == 8640 and pool.room_made() == totals(4, 2640, 1360)
}

// The pool holds 300 bytes, and its floor is 240.
fn pool_of_three_lists() -> Pool {
  var pool = Pool.new()
  for kept in [55, 90, 95] { _ = adopt_and_trim(edit pool, 100, kept) }
  pool
}

test "a ceiling that's a byte lower can take another buffer to leave enough spare" {
  (ceiling, held, made) = each((269, 255, totals(1, 55, 45)), (268, 245, totals(2, 145, 55)))
  var pool = pool_of_three_lists()
  pool.set_ceiling(ceiling)
  expect pool.bytes_held() == held and pool.room_made() == made
}

test "a call's need makes the same room as lowering the ceiling by that much" {
  (need, held, made) = each((31, 286, totals(1, 55, 45)), (32, 277, totals(2, 145, 55)))
  var pool = pool_of_three_lists()
  pool.set_ceiling(300)
  _ = pool.copy_in(pattern(need))
  expect pool.bytes_held() == held and pool.room_made() == made
}

test "a lent buffer gives no bytes to spare" {
  var pool = Pool.new()
  loan = pool.lend(adopt_ten_lists(edit pool))
  expect pool.room() == 1800

  _ = pool.copy_in("x") catch _ { panic("there's room for a byte") }
  expect pool.bytes_held() == 9041 and pool.room_made() == totals(3, 2040, 960)
  expect pool.usage().filter(buffer => buffer.is_lent).map(buffer => buffer.size) == [1000]
  pool.give_back(loan)
}

test "making room goes past the half-visible buffers if they leave too little spare" {
  var pool = Pool.new()
  pool.set_ceiling(5000)
  for kept in 500..=900 by 100 { _ = adopt_and_trim(edit pool, 1000, kept) }
  _ = pool.copy_in("x")
  expect pool.bytes_held() == 4101 and pool.room_made() == totals(2, 1100, 900)
}

type ReadSize = Int where 1 <= it <= 100

// Each time costs a pass through the pool, so it has to be paid for by many reads.
test "a pool with plenty of room seldom makes it" (size: ReadSize, waste: u8) {
  var pool = Pool.new(), times = 0
  kept = size - Int(waste) % size
  pool.set_ceiling(400 * kept + 41 * size)  // So there's always room for a read and 40 more.
  for _ in 0..400 {
    before = pool.room_made()
    _ = adopt_and_trim(edit pool, size, kept)
    times += Int(pool.room_made() != before)
  }

  expect times <= 400 / 20
}

expect "{NoRoom { need: 4000, room: 1399, buffer: [1, 2] }}"
  == "the pool has no room for 4,000 bytes, only for 1,399"

// Returns why a list was refused.
fn refusal_of(edit pool: Pool, take list: List<u8>) -> NoRoom {
  _ = pool.adopt(list) catch e { return e }
  panic("the list should have been refused")
}

test "a list that a loan left no room for can be offered again" {
  var pool = Pool.new()
  pool.set_ceiling(100_000)
  loan = pool.lend(adopt_and_trim(edit pool, 65_536, 20))
  refusal = refusal_of(edit pool, pattern(65_536))
  expect refusal.need == 65_536 and refusal.room == 34_464

  pool.give_back(loan)
  second = pool.adopt(refusal.buffer)
  expect pool.bytes_held() == 65_556 and pool.equals_bytes(second, pattern(65_536))
}

test "no bytes are copied by a refusal, or by offering a list again" {
  var pool = Pool.new(), list = pattern(100_000)
  pool.set_ceiling(99_999)
  allocated = sim.bytes_allocated(() => {
    expect pool.copy_in(list) fails NoRoom { .. }
    refusal = refusal_of(edit pool, list.take())
    pool.set_ceiling(100_000)
    _ = pool.adopt(refusal.buffer)
  })

  expect allocated < 2000 and pool.bytes_held() == 100_000
}

test "a ceiling can be set at the floor, however much that has to copy" {
  var pool = Pool.new()
  whole = pool.adopt(List.filled(67_108_864, u8(1)))
  for n in 0..4000 { _ = pool.slice(whole, n * 16_000, n * 16_000 + 20) }
  pool.release(whole)
  expect pool.set_ceiling(79_999) fails BelowFloor { floor: 80_000 }
  expect pool.ceiling() is none and pool.bytes_held() == 67_108_864

  pool.set_ceiling(80_000)
  expect pool.bytes_held() == 80_000 and pool.adopt([]).size == 0
  expect pool.adopt([7]) fails NoRoom { need: 1, room: 0, .. }

  pool.remove_ceiling()
  expect pool.adopt([7]).size == 1 and pool.bytes_held() == 80_001
}

test "a ceiling of zero admits only empty strings" {
  var pool = Pool.new()
  pool.set_ceiling(0)
  expect pool.copy_in("").size == 0
  expect pool.copy_in("x") fails NoRoom { need: 1, room: 0, .. }
  expect pool.handle_count() == 1
}

test "a write needs the blocks that it copies, and none once it's in place" {
  var pool = Pool.new()
  pool.set_ceiling(24_096)
  body = pool.adopt(pattern(20_000))
  var share = pool.share(body)
  expect pool.write(edit share, 8191, "xy") fails NoRoom { need: 8192, room: 4096, .. }
  expect pool.equals_bytes(share, pattern(20_000)) and chunk_sizes(pool, share) == [20_000]
  expect pool.write(edit share, 19_999, "xy") fails OutOfRange { .. }

  pool.write(edit share, 8191, "x")
  expect pool.bytes_held() == 24_096 and pool.room() == 0
  expect sim.bytes_allocated(() => pool.write(edit share, 5000, "z")) == 0
  expect pool.get(share, 8191) == 'x' and pool.get(share, 5000) == 'z'

  pool.write(edit share, 100, "")
  expect pool.write(edit share, 19_999, "xy") fails OutOfRange { .. }
}

test "a write doesn't need to copy a piece that it has just left alone in its buffer" {
  var pool = Pool.new()
  pool.set_ceiling(199)
  half = pool.adopt(pattern(100))
  var twice = pool.join(half, half)
  pool.release(half)
  expect pool.write(edit twice, 99, "xy") fails NoRoom { need: 100, room: 99, .. }

  pool.set_ceiling(200)
  pool.write(edit twice, 99, "xy")
  expect pool.bytes_held() == 200
}

test "a write does need to if it leaves some of the earlier piece there" {
  var pool = Pool.new()
  pool.set_ceiling(5000)
  half = pool.adopt(pattern(5000))
  var twice = pool.join(half, half)
  pool.release(half)
  expect pool.write(edit twice, 4999, "xy") fails NoRoom { need: 5000, room: 0, .. }
}

test "a write can make its room in the buffer that it copies from" {
  var pool = Pool.new()
  pool.set_ceiling(20_000)
  var part = pool.adopt(pattern(20_000))
  pool.trim(edit part, 5000, 15_000)
  var share = pool.share(part)
  pool.write(edit share, 5000, [255])
  expect chunk_sizes(pool, share) == [4096, 4096, 1808] and pool.get(share, 5000) == 255
  expect pool.equals_bytes(part, pattern(20_000)[5000..15_000])
  expect pool.bytes_held() == 14_096 and pool.room_made() == totals(1, 10_000, 10_000)
}

test "the bytes that a write is about to replace don't count as room" {
  var pool = Pool.new()
  pool.set_ceiling(100)
  var front = pool.adopt(pattern(100))
  _ = pool.split_off(edit front, 60)
  expect pool.write(edit front, 0, "x") fails NoRoom { need: 60, room: 0, .. }
}
