// Checks how much a write copies, in strings that are longer than a block.
import slices { Handle, Pool }

const mebibyte = 1 << 20

fn chunk_sizes(pool: Pool, handle: Handle) -> List<Int> {
  pool.chunks(handle).map(chunk => chunk.size)
}

test "marking each record of a read before it's cut off doesn't copy the rest of the read" {
  var pool = Pool.new()
  var rest = pool.adopt(List.filled(mebibyte, u8('.'))), records = List<Handle>()
  for _ in 0..1024 {
    pool.write(edit rest, 0, "x")
    records.push(pool.split_to(edit rest, 1024))
  }

  expect pool.bytes_held() == 3_665_920
  _ = pool.compact(mebibyte)
  expect pool.bytes_held() == mebibyte
  marked = "x" + ".".repeat(1023)
  for record in records { expect pool.equals_bytes(record, marked) }
}

test "patching a shared body for each receiver copies one block for each" {
  var pool = Pool.new(), patched = List<Handle>()
  body = pool.adopt(List.filled(8 * mebibyte, u8('.')))
  for receiver in 0..50 {
    var share = pool.share(body)
    pool.write(edit share, 3, [u8(receiver)])
    patched.push(share)
  }

  expect pool.bytes_held() == 8_593_408 and pool.get(body, 3) == '.'
  for receiver, share in patched {
    expect chunk_sizes(pool, share) == [4096, 8_384_512] and pool.get(share, 3) == u8(receiver)
  }
}
