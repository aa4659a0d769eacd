// Keeps a 20-byte id from each of 4,000 large reads, and then gets the memory back.
import slices { Handle, Pool }

const read_size = 65_536

// Stands in for a network read: a line with an id, and then a large body.
fn receive(number: Int) -> List<u8> {
  var buffer = List.filled(read_size, u8('.'))
  header = "request-{number.zero_pad(12)}\n"
  buffer[..header.size].copy_from(header)
  buffer
}

fn keep_ids(edit pool: Pool, reads: Int) -> List<Handle> {
  var ids = List<Handle>()
  for number in 0..reads {
    var message = pool.adopt(receive(number))
    if pool.find(message, '\n') is some(end) { ids.push(pool.split_to(edit message, end)) }
    pool.release(message)
  }

  ids
}

fn print_usage(pool: Pool) {
  (held, visible) = (pool.bytes_held().with_commas(), pool.bytes_visible().with_commas())
  Console.print("holding {held} bytes, of which {visible} are visible")
}

fn show(reads: Int) {
  var pool = Pool.new()
  ids = keep_ids(edit pool, reads)
  print_usage(pool)

  // The first id is being read directly, as by a slow write to a socket, so its buffer stays put.
  loan = pool.lend(ids[0])
  Console.print("{pool.compact(20_000)}")
  Console.print("{pool.compact(1_000_000)}")
  print_usage(pool)
  Console.print("the loan still reads {concat(loan.chunks()).utf8_lossy()}")

  pool.give_back(loan)
  Console.print("{pool.compact(1_000_000)}")
  print_usage(pool)
  Console.print("the last id is still {pool.to_list(ids[reads - 1]).utf8_lossy()}")
}

fn main() { show(4000) }
