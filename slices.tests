import runtime
import sim
import tasks

fn Pool.text(self, handle: Handle) -> Text { @to_list(handle).utf8_lossy() }

fn Pool.chunk_texts(self, handle: Handle) -> List<Text> {
  @chunks(handle).map(chunk => chunk.utf8_lossy())
}

test "a handle reads back its bytes, and releasing it frees them" {
  var pool = Pool.new()
  word = pool.copy_in("heron")
  expect word.size == 5 and pool.text(word) == "heron"
  expect pool.get(word, 0) == 'h' and pool.get(word, 4) == 'n'
  expect pool.get(word, each(-1, 5, Int.min_value(), Int.max_value())) is none
  expect pool.bytes_held() == 5 and pool.handle_count() == 1

  pool.release(word)
  expect pool.bytes_held() == 0 and pool.handle_count() == 0
}

test "an empty string has no chunks and no buffer" {
  var pool = Pool.new()
  empty = pool.adopt([])
  expect pool.chunks(empty).count() == 0 and pool.buffers.count() == 0
}

test "adopting a buffer doesn't copy it" {
  var pool = Pool.new(), buffer = List.filled(100_000, u8(1))
  expect sim.bytes_allocated(() => { _ = pool.adopt(buffer.take()) }) < 1000
  expect pool.bytes_held() == 100_000
}

test "a steady turnover of handles needs no more slots" {
  var pool = Pool.new()
  for _ in 0..100 { pool.release(pool.copy_in("x")) }
  expect pool.slots.entries.size == 1
}

type Stray =
  | beyond_the_slots
  | released
  | of_another_size
  | in_a_loans_slot
  | appended_to_its_twin
  | joined_into_its_slot

fn use_a_handle_of_a_pool_with_the_same_id(stray: Stray) {
  var ours = Pool.new(), theirs = Pool.new()
  theirs.id = ours.id
  var first = ours.copy_in(if stray == :of_another_size { "heron" } else { "" })
  foreign = theirs.copy_in("")
  second_foreign = theirs.copy_in("")
  match stray {
    :beyond_the_slots => ours.release(second_foreign)
    :released => {
      ours.release(first)
      ours.release(foreign)
    }
    :of_another_size => ours.release(foreign)
    :in_a_loans_slot => {
      _loan = ours.lend(first)
      ours.release(second_foreign)
      panic("the loan's slot was released")
    }
    :appended_to_its_twin => ours.append(edit first, foreign)
    :joined_into_its_slot => _ = ours.join(first, second_foreign)
  }
}

test "a handle that would corrupt a pool is refused, even if both pools drew the same id" {
  stray = each(Stray.all)
  sim.allow_panics(1)
  expect tasks.isolated(
    () => use_a_handle_of_a_pool_with_the_same_id(stray)
  ) fails tasks.StopReport { .. }
  expect runtime.last_stop()?.message == "this handle belongs to another pool"
}

test "a small slice keeps its whole buffer alive, and an empty one doesn't" {
  var pool = Pool.new()
  line = pool.copy_in("GET /index.html")
  path = pool.slice(line, 4, 10)
  nothing = pool.slice(line, 4, 4)
  pool.release(line)
  expect pool.text(path) == "/index" and pool.bytes_held() == 15

  pool.release(path)
  expect pool.bytes_held() == 0 and nothing.size == 0
}

test "a string can be split from either end, and joined in another order" {
  var pool = Pool.new()
  var middle = pool.copy_in("one two three")
  first = pool.split_to(edit middle, 3)
  var last = pool.split_off(edit middle, 5)
  expect (pool.text(first), pool.text(middle), pool.text(last)) == ("one", " two ", "three")

  pool.append(edit last, middle)
  joined = pool.join(last, first)
  expect pool.text(joined) == "three two one" and pool.text(last) == "three two "
  expect pool.bytes_held() == 13
}

test "a range outside the string is refused, and nothing changes" {
  (start, end) = each((-1, 2), (3, 2), (0, 6), (Int.min_value(), Int.max_value()))
  var pool = Pool.new()
  var word = pool.copy_in("heron")
  expect pool.slice(word, start, end) fails OutOfRange { size: 5, .. }
  expect pool.trim(edit word, start, end) fails OutOfRange { size: 5, .. }
  expect pool.split_to(edit word, 6) fails OutOfRange { start: 0, end: 6, size: 5 }
  expect pool.split_off(edit word, -1) fails OutOfRange { start: -1, end: 5, size: 5 }
  expect pool.text(word) == "heron" and word.size == 5 and pool.handle_count() == 1
}

expect "{OutOfRange { start: 2, end: 9, size: 5 }}"
  == "the range 2..9 isn't within a string of 5 bytes"

test "cutting and joining copy no bytes" {
  var pool = Pool.new()
  var big = pool.adopt(List.filled(100_000, u8(1)))
  allocated = sim.bytes_allocated(() => {
    front = pool.split_to(edit big, 30_000)
    back = pool.split_off(edit big, 30_000)
    var joined = pool.join(back, front)
    pool.append(edit joined, pool.share(big))
    pool.trim(edit joined, 1, 99_999)
    _ = pool.slice(joined, 1, 99_000)
  })

  expect allocated < 2000 and pool.bytes_held() == 100_000
}

// Makes a string that's in a separate buffer after each |.
fn Pool.pieced(edit self, parts: Str) -> Handle {
  var handle = @copy_in("")
  for part in parts.split('|') {
    next = @copy_in(part)
    @append(edit handle, next)
  }

  handle
}

test "both splits cut at the same seam, and differ only in the side that they return" {
  var pool = Pool.new()
  var word = pool.pieced("her|on|s")
  var share = pool.share(word)
  expect pool.bytes_held() == 6

  front = pool.split_to(edit word, 3)
  expect pool.chunk_texts(front) == ["her"] and pool.chunk_texts(word) == ["on", "s"]
  expect pool.bytes_held() == 6

  back = pool.split_off(edit share, 3)
  expect pool.chunk_texts(back) == ["on", "s"] and pool.chunk_texts(share) == ["her"]
  expect pool.bytes_held() == 6
}

test "comparing goes by the bytes, wherever the seams are" {
  samples = ["", "a", "ab", "a|b", "abc", "a|bc", "ab|c", "a|b|d", "b", "b|a", "é", "a|é"]
  var pool = Pool.new()
  for x in samples {
    for y in samples {
      a = pool.pieced(x)
      b = pool.pieced(y)
      (plain_a, plain_b) = (x.replace("|", ""), y.replace("|", ""))
      expect (pool.compare(a, b) == :less) == (plain_a < plain_b)
      expect (pool.compare(a, b) == :greater) == (plain_a > plain_b)
      expect pool.equals(a, b) == (plain_a == plain_b)
      expect pool.equals_bytes(a, plain_b) == (plain_a == plain_b)
    }
  }
}

test "a string of two chunks is ordered as a plain one is" {
  var pool = Pool.new()
  heron = pool.pieced("her|on")
  same = pool.copy_in("heron")
  before = pool.copy_in(each("hero", "egret", ""))
  after = pool.copy_in(each<List<u8>>(copy "herons".bytes, [255]))
  expect pool.chunks(heron).count() == 2
  expect pool.compare(heron, same) == :equal and pool.equals(heron, same)
  expect pool.compare(heron, before) == :greater and pool.compare(before, heron) == :less
  expect pool.compare(heron, after) == :less and pool.compare(after, heron) == :greater
}

test "a byte is found in any piece" {
  var pool = Pool.new()
  line = pool.pieced("ke|y=va|l=")
  expect pool.find(line, 'k') == 0 and pool.find(line, '=') == 3 and pool.find(line, 'l') == 6
  expect pool.find(line, '?') is none
}

test "comparing allocates nothing" {
  var pool = Pool.new()
  a = pool.pieced("ab|cd|ef")
  b = pool.pieced("abc|def")
  var are_equal = false
  allocated = sim.bytes_allocated(() => {
    are_equal = pool.equals(a, b) and pool.equals_bytes(a, "abcdef")
  })

  expect are_equal and allocated == 0
}

test "a write isn't seen through any other handle" {
  var pool = Pool.new()
  var word = pool.copy_in("heron")
  twin = pool.share(word)
  var tail = pool.slice(word, 2, 5)
  pool.write(edit word, 0, "ba")
  pool.write(edit tail, 1, "a")
  expect (pool.text(word), pool.text(twin), pool.text(tail)) == ("baron", "heron", "ran")
}

test "a write to a string that repeats its own bytes changes only one of the repeats" {
  var pool = Pool.new()
  half = pool.copy_in("murk")
  var twice = pool.join(half, half)
  pool.release(half)
  pool.write(edit twice, 3, "-p")
  expect pool.text(twice) == "mur-purk"
}

test "a write copies only the shared pieces that it touches, and only once" {
  var pool = Pool.new()
  var line = pool.pieced("abc|defg|hi")
  expect sim.bytes_allocated(() => pool.write(edit line, 2, "CDEFGH")) == 0

  _ = pool.share(line)
  pool.write(edit line, 8, "")
  expect pool.bytes_held() == 9
  pool.write(edit line, 4, "e")
  pool.write(edit line, 5, "f")
  expect pool.text(line) == "abCDefGHi" and pool.bytes_held() == 9 + 4
}

test "a write that doesn't fit changes nothing" {
  var pool = Pool.new()
  var word = pool.copy_in("heron")
  at = each(-1, 4, 6, Int.min_value(), Int.max_value())
  expect pool.write(edit word, at, "xy") fails OutOfRange { size: 5, .. }
  expect pool.text(word) == "heron"
}

test "a write that's refused reports the range that it was asked for" {
  var pool = Pool.new()
  var word = pool.copy_in("heron")
  (start, end) = each((4, 6), (7, 9), (-1, 1), (Int.max_value() - 1, Int.max_value()))
  expect pool.write(edit word, start, "xy") fails OutOfRange { .. }
  pool.write(edit word, start, "xy") catch OutOfRange(e) {
    expect e == OutOfRange { start, end, size: 5 }
  }
}

fn Loan.text(self) -> Text { concat(@chunks()).utf8_lossy() }

test "a loan outlasts writes to its handle, and the handle itself" {
  var pool = Pool.new()
  var line = pool.pieced("old| news")
  loan = pool.lend(line)
  pool.write(edit line, 0, "new") catch _ { panic("the write fits") }
  expect pool.text(line) == "new news" and loan.text() == "old news"

  pool.release(line)
  expect loan.text() == "old news" and pool.bytes_held() == 8

  pool.give_back(loan)
  expect pool.bytes_held() == 0 and pool.handle_count() == 0
}

test "lending copies no bytes, and nor does a write after the loan is back" {
  var pool = Pool.new()
  var big = pool.adopt(List.filled(100_000, u8(1)))
  allocated = sim.bytes_allocated(() => {
    first = pool.lend(big)
    second = pool.lend(big)
    _ = first.chunks()
    pool.give_back(first)
    pool.give_back(second)
    pool.write(edit big, 7, "x")
  })

  expect allocated < 2000 and pool.get(big, 7) == 'x'
}

// Adopts a buffer of the bytes 0, 1, 2 and so on, and keeps only these ranges of it.
fn Pool.keep(edit self, size: Size, ranges: [(Int, Int)]) -> List<Handle> {
  whole = @adopt(List.filled_by(size, at => u8.wrap(at)))
  kept = ranges.map(((start, end)) => @slice(whole, start, end))
  @release(whole)
  kept
}

test "bytes that overlap, nest or repeat are counted once" {
  var pool = Pool.new()
  _ = pool.keep(100, [(90, 100), (15, 30), (10, 20), (12, 14), (10, 20), (30, 31)])
  _ = pool.keep(50, [])
  _ = pool.keep(8, [(0, 8)])
  expect pool.usage() == [
    BufferUsage { size: 100, visible: 31, is_lent: false },
    BufferUsage { size: 8, visible: 8, is_lent: false },
  ]

  expect pool.bytes_visible() == 39 and pool.bytes_held() == 108
}

test "bytes that only a loan sees are visible" {
  var pool = Pool.new()
  var word = pool.copy_in("heron")
  pool.trim(edit word, 1, 3)
  loan = pool.lend(word)
  pool.release(word)
  expect pool.usage() == [BufferUsage { size: 5, visible: 2, is_lent: true }]

  pool.give_back(loan)
  expect pool.usage().is_empty()
}

test "compaction keeps every handle's bytes, and copies an overlap once" {
  var pool = Pool.new()
  kept = pool.keep(100, [(90, 93), (11, 14), (10, 12)])
  joined = pool.join(kept[0], kept[2])
  expect pool.compact(6) == Savings {}
  expect pool.compact(7) == Savings { buffers_compacted: 1, bytes_copied: 7, bytes_freed: 93 }
  expect pool.bytes_held() == 7
  expect pool.to_list(kept[0]) == [90, 91, 92] and pool.to_list(kept[1]) == [11, 12, 13]
  expect pool.to_list(joined) == [90, 91, 92, 10, 11]
  expect pool.compact(1000) == Savings {}
}

test "the allowance goes to the buffers that free the most for each byte" {
  var pool = Pool.new()
  _ = pool.keep(1000, [(0, 500)])
  _ = pool.keep(100, [(5, 10)])
  _ = pool.keep(400, [(5, 15)])
  expect "{pool.compact(12)}" == "freed 390 bytes by copying 10 from 1 buffer"
  expect "{pool.compact(504)}" == "freed 95 bytes by copying 5 from 1 buffer"
  expect pool.usage().map(buffer => buffer.size) == [1000, 5, 10]
}

test "an allowance below every buffer's visible size frees nothing" {
  var pool = Pool.new()
  for visible in [5000, 6000, 7000] { _ = pool.keep(65_536, [(0, visible)]) }
  expect pool.compact(4999) == Savings {}
  expect pool.bytes_held() == 196_608 and pool.bytes_visible() == 18_000

  savings = pool.compact(10_999)
  expect savings == Savings { buffers_compacted: 1, bytes_copied: 5000, bytes_freed: 60_536 }
  expect pool.bytes_held() == 136_072
}

test "handles that overlap after compaction still don't see each other's writes" {
  var pool = Pool.new()
  var kept = pool.keep(100, [(10, 13), (11, 14)])
  _ = pool.compact(100)
  pool.write(edit kept[0], 1, [0, 0])
  expect pool.to_list(kept[0]) == [10, 0, 0] and pool.to_list(kept[1]) == [11, 12, 13]
}

test "a lent buffer stays put until its last loan is back" {
  var pool = Pool.new()
  kept = pool.keep(100, [(65, 67), (80, 81)])
  _ = pool.keep(10, [(0, 5)])
  first = pool.lend(kept[0])
  second = pool.lend(kept[1])
  expect pool.compact(1000).bytes_freed == 5

  pool.give_back(second)
  expect pool.compact(1000) == Savings {} and first.text() == "AB"

  pool.give_back(first)
  expect pool.compact(1000).bytes_freed == 97 and pool.text(kept[0]) == "AB"
}

test "the bytes that nothing sees in a lent buffer can't be freed until it's back" {
  var pool = Pool.new()
  kept = pool.keep(1000, [(0, 10)])
  _ = pool.keep(100, [(0, 40)])
  loan = pool.lend(kept[0])
  expect pool.bytes_held() == 1100 and pool.bytes_visible() == 50
  expect pool.compact(1000).bytes_freed == 60

  pool.give_back(loan)
  expect pool.compact(1000).bytes_freed == 990 and pool.bytes_held() == 50
}

test "a string that's joined to itself again and again still sees only its first bytes" {
  var pool = Pool.new()
  var word = pool.copy_in("a gray heron")
  pool.trim(edit word, 7, 12)
  for _ in 0..16 {
    doubled = pool.join(word, word)
    pool.release(replace(edit word, doubled))
  }

  expect pool.compact(5) == Savings { buffers_compacted: 1, bytes_copied: 5, bytes_freed: 7 }
  expect pool.text(word) == "heron".repeat(1 << 16)
  pool.release(word)
  expect pool.bytes_held() == 0
}
