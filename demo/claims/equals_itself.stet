// A user's claim that rests on the package's claim about comparing.
import slices { Handle, Pool }

fn equals_itself(pool: Pool, handle: Handle) -> Bool {
  claim result

  pool.equals(handle, handle)
}

fn main() {
  var pool = Pool.new()
  word = pool.copy_in("heron")
  Console.print("{equals_itself(pool, word)}")
  pool.release(word)
}
