// Gathers a string of 100,000 pieces, and checks that it stays practical.
import slices { Pool }

const reads = 100_000

fn main() {
  var pool = Pool.new(), expected = ""
  var message = pool.copy_in("")

  start = Clock.monotonic()
  for number in 0..reads {
    bytes = number.zero_pad(10)
    pool.append(edit message, pool.copy_in(bytes))
    expected.add(bytes)
  }

  copied = pool.gather(edit message)
  elapsed = Clock.monotonic() - start
  Console.print("that took {elapsed}, and the pool holds {pool.bytes_held()} bytes")

  if elapsed > 5s { panic("the calls should be well within ten seconds") }
  if copied != 1_000_000 { panic("gathering gave the wrong answer") }
  if pool.bytes_held() != 1_000_000 or pool.usage().size != 1 {
    panic("the pool should hold just one buffer, of the string's size")
  }

  if pool.chunks(message).count() != 1 { panic("the string isn't one chunk") }
  if not pool.equals_bytes(message, expected) { panic("the string changed") }
}
