// Checks how much a write copies, in strings that are longer than a block.
import sim
import slices { Handle, Pool }

const mebibyte = 1 << 20

fn chunk_sizes(pool: Pool, handle: Handle) -> List<Int> {
  pool.chunks(handle).map(chunk => chunk.size)
}

test "marking each record of a read before it's cut off doesn't copy the rest of the read" {
  var pool = Pool.new()
  var rest = pool.adopt(List.filled(mebibyte, u8('.'))), records = List<Handle>()
  for _ in 0..1024 {
    pool.write(edit rest, 0, "x")
    records.push(pool.split_to(edit rest, 1024))
  }

  expect pool.bytes_held() == 3_665_920
  _ = pool.compact(mebibyte)
  expect pool.bytes_held() == mebibyte
  marked = "x" + ".".repeat(1023)
  for record in records { expect pool.equals_bytes(record, marked) }
}

test "patching a shared body for each receiver copies one block for each" {
  var pool = Pool.new(), patched = List<Handle>()
  body = pool.adopt(List.filled(8 * mebibyte, u8('.')))
  for receiver in 0..50 {
    var share = pool.share(body)
    pool.write(edit share, 3, [u8(receiver)])
    patched.push(share)
  }

  expect pool.bytes_held() == 8_593_408 and pool.get(body, 3) == '.'
  for receiver, share in patched {
    expect chunk_sizes(pool, share) == [4096, 8_384_512] and pool.get(share, 3) == u8(receiver)
  }
}

// No two bytes are the same if they're close together, or a few whole blocks apart.
fn pattern(size: Size) -> List<u8> { List.filled_by(size, at => u8(at % 251)) }

// A number of bytes that's often at the edge of a block, or just beside it.
data Span { half_blocks: u8, nudge: u8 }

const longest_span = 7 * 2048 + 1

fn Span.size(self) -> Size { max(Int(@half_blocks % 8) * 2048 + Int(@nudge % 3) - 1, 0) }

// A part of a string, which is cut from a common read or has a buffer to itself.
data Part { start: Span, length: Span, is_shared: Bool }
type Parts = List<Part> where 1 <= it.size <= 6

fn string_of(edit pool: Pool, common: Handle, parts: Parts) -> Handle {
  var string = pool.copy_in("")
  for part in parts {
    (start, end) = (part.start.size(), part.start.size() + part.length.size())
    var next = if part.is_shared { pool.share(common) } else { pool.adopt(pattern(end)) }
    pool.trim(edit next, start, end)
    pool.append(edit string, next)
  }

  string
}

test "a write costs little more than its size, and changes only its own bytes" (
  parts: Parts,
  start: (Span, Span),
  length: Span,
) {
  var pool = Pool.new()
  common = pool.adopt(pattern(2 * longest_span))
  var string = string_of(edit pool, common, parts)
  at = (start.0.size() + start.1.size()) % (string.size + 1)
  bytes = List.filled(min(length.size(), string.size - at), u8(255))
  (before, held) = (pool.to_list(string), pool.bytes_held())

  allocated = sim.bytes_allocated(() => pool.write(edit string, at, bytes))
  expect pool.bytes_held() - held <= bytes.size + 8190
  expect allocated <= bytes.size + 8190 + 2000  // The pool's tables may have to grow too.
  expect pool.to_list(string) == concat([before[..at], bytes, before[at + bytes.size..]])
  expect pool.equals_bytes(common, pattern(common.size))
}
