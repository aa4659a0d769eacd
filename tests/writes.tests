// Checks how much a write copies, in strings that are longer than a block.
import sim
import slices { Handle, NoRoom, OutOfRange, Pool, Savings }
import ./helpers { chunk_sizes, pattern }

const mebibyte = 1 << 20

test "marking each record of a read before it's cut off doesn't copy the rest of the read" {
  var pool = Pool.new()
  var rest = pool.adopt(List.filled(mebibyte, u8('.'))), records = List<Handle>()
  for _ in 0..1024 {
    pool.write(edit rest, 0, "x")
    records.push(pool.split_to(edit rest, 1024))
  }

  expect pool.bytes_held() == 3_665_920
  _ = pool.compact(mebibyte)
  expect pool.bytes_held() == mebibyte
  marked = "x" + ".".repeat(1023)
  for record in records { expect pool.equals_bytes(record, marked) }
}

test "patching a shared body for each receiver copies one block for each" {
  var pool = Pool.new(), patched = List<Handle>()
  body = pool.adopt(List.filled(8 * mebibyte, u8('.')))
  for receiver in 0..50 {
    var share = pool.share(body)
    pool.write(edit share, 3, [u8(receiver)])
    patched.push(share)
  }

  expect pool.bytes_held() == 8_593_408 and pool.get(body, 3) == '.'
  for receiver, share in patched {
    expect chunk_sizes(pool, share) == [4096, 8_384_512] and pool.get(share, 3) == u8(receiver)
  }
}

test "the blocks that a write touches are copied together, and only once" {
  var pool = Pool.new()
  body = pool.adopt(pattern(20_000))
  var share = pool.share(body)
  pool.write(edit share, 8191, "xy")
  expect chunk_sizes(pool, share) == [4096, 8192, 7712] and pool.bytes_held() == 28_192

  pool.write(edit share, 5000, "z")
  expect chunk_sizes(pool, share) == [4096, 8192, 7712] and pool.bytes_held() == 28_192
}

test "blocks are counted from a piece's own start, and the last may be shorter" {
  var pool = Pool.new()
  body = pool.adopt(pattern(20_000))
  var part = pool.slice(body, 100, 10_100)
  pool.write(edit part, 9999, "x")
  expect chunk_sizes(pool, part) == [8192, 1808] and pool.bytes_held() == 21_808
}

test "a write across a seam copies from each piece separately" {
  var pool = Pool.new()
  front = pool.adopt(pattern(10_000))
  back = pool.adopt(pattern(10_000))
  var joined = pool.join(front, back)
  pool.write(edit joined, 9999, "xy")
  expect chunk_sizes(pool, joined) == [8192, 1808, 4096, 5904] and pool.bytes_held() == 25_904
}

test "a block that was replaced under a loan can be compacted away once the loan is back" {
  var pool = Pool.new()
  var body = pool.adopt(pattern(20_000))
  loan = pool.lend(body)
  pool.write(edit body, 10_000, "x") catch _ { panic("the write fits") }
  expect loan.chunks().size == 1 and loan.chunks()[0] == pattern(20_000)
  expect pool.bytes_held() == 24_096 and pool.compact(20_000) == Savings {}

  pool.give_back(loan)
  expect pool.compact(20_000)
    == Savings { buffers_compacted: 1, bytes_copied: 15_904, bytes_freed: 4096 }
}

test "overwriting a share one byte at a time copies each block once" {
  var pool = Pool.new()
  body = pool.adopt(List.filled(mebibyte, u8('.')))
  var share = pool.share(body)
  for at in 0..mebibyte { pool.write(edit share, at, "x") }
  expect pool.chunks(share).count() == 256 and pool.bytes_held() == 2_097_152
  expect pool.find(share, '.') is none and pool.find(body, 'x') is none
}

test "a write that's in place, empty or refused doesn't cut or copy a long piece" {
  var pool = Pool.new()
  var body = pool.adopt(pattern(20_000))
  expect sim.bytes_allocated(() => pool.write(edit body, 10_000, "x")) == 0

  _ = pool.share(body)
  expect sim.bytes_allocated(() => pool.write(edit body, 10_000, "")) == 0
  expect pool.write(edit body, 19_999, "xy") fails OutOfRange { .. }
  expect chunk_sizes(pool, body) == [20_000] and pool.bytes_held() == 20_000
}

test "the pieces on either side of a write still share their buffer with each other" {
  var pool = Pool.new()
  var body = pool.adopt(pattern(20_000))
  twin = pool.share(body)
  pool.write(edit body, 10_000, "x")
  pool.release(twin)
  pool.write(edit body, 0, "x")
  expect chunk_sizes(pool, body) == [4096, 4096, 4096, 7712] and pool.bytes_held() == 28_192
}

// A number of bytes that's often at the edge of a block, or just beside it.
data Span { half_blocks: u8, nudge: u8 }

const longest_span = 7 * 2048 + 1

fn Span.size(self) -> Size { max(Int(@half_blocks % 8) * 2048 + Int(@nudge % 3) - 1, 0) }

// A part of a string, which is cut from a common read or has a buffer to itself.
data Part { start: Span, length: Span, is_shared: Bool }
type Parts = List<Part> where 1 <= it.size <= 6

fn string_of(edit pool: Pool, common: Handle, parts: Parts) -> Handle {
  var string = pool.copy_in("")
  for part in parts {
    (start, end) = (part.start.size(), part.start.size() + part.length.size())
    var next = if part.is_shared { pool.share(common) } else { pool.adopt(pattern(end)) }
    pool.trim(edit next, start, end)
    pool.append(edit string, next)
  }

  string
}

test "a write costs little more than its size, and changes only its own bytes" (
  parts: Parts,
  start: (Span, Span),
  length: Span,
) {
  var pool = Pool.new()
  common = pool.adopt(pattern(2 * longest_span))
  var string = string_of(edit pool, common, parts)
  at = (start.0.size() + start.1.size()) % (string.size + 1)
  bytes = List.filled(min(length.size(), string.size - at), u8(255))
  (before, held) = (pool.to_list(string), pool.bytes_held())

  allocated = sim.bytes_allocated(() => pool.write(edit string, at, bytes))
  expect pool.bytes_held() - held <= bytes.size + 8190
  expect allocated <= bytes.size + 8190 + 2000  // The pool's tables may have to grow too.
  expect pool.to_list(string) == concat([before[..at], bytes, before[at + bytes.size..]])
  expect pool.equals_bytes(common, pattern(common.size))
}

// Makes a string whose pieces may be the only references to the read that they were cut from.
fn lone_string_of(edit pool: Pool, parts: Parts) -> Handle {
  common = pool.adopt(pattern(2 * longest_span))
  string = string_of(edit pool, common, parts)
  pool.release(common)
  string
}

test "a write needs exactly what it adds to a pool with no ceiling" (
  parts: Parts,
  start: Span,
  end: Span,
) {
  var free = Pool.new(), capped = Pool.new()
  var twin = lone_string_of(edit free, parts), string = lone_string_of(edit capped, parts)
  at = min(start.size(), string.size)
  bytes = List.filled(max(string.size - at - end.size(), 0), u8(255))
  (held, floor) = (free.bytes_held(), free.bytes_visible())
  free.write(edit twin, at, bytes)
  need = free.bytes_held() - held

  if need > 0 {
    before = capped.to_list(string)
    capped.set_ceiling(floor + need - 1)
    expect capped.write(edit string, at, bytes) fails NoRoom { .. }
    expect capped.equals_bytes(string, before)
  }

  capped.set_ceiling(floor + need)
  capped.write(edit string, at, bytes)
  expect capped.bytes_held() == floor + need and capped.to_list(string) == free.to_list(twin)
  expect chunk_sizes(capped, string) == chunk_sizes(free, twin)
}
