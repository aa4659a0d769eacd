import sim
import tasks

fn Pool.text(self, handle: Handle) -> Text { @to_list(handle).utf8_lossy() }

test "a handle reads back its bytes, and releasing it frees them" {
  var pool = Pool.new()
  word = pool.copy_in("heron")
  expect word.size == 5 and pool.text(word) == "heron"
  expect pool.get(word, 0) == 'h' and pool.get(word, 4) == 'n'
  expect pool.get(word, each(-1, 5, Int.min_value(), Int.max_value())) is none
  expect pool.bytes_held() == 5 and pool.handle_count() == 1

  pool.release(word)
  expect pool.bytes_held() == 0 and pool.handle_count() == 0
}

test "an empty string has no chunks and no buffer" {
  var pool = Pool.new()
  empty = pool.adopt([])
  expect pool.chunks(empty).count() == 0 and pool.buffers.count() == 0
}

test "adopting a buffer doesn't copy it" {
  var pool = Pool.new(), buffer = List.filled(100_000, u8(1))
  expect sim.bytes_allocated(() => { _ = pool.adopt(buffer.take()) }) < 1000
  expect pool.bytes_held() == 100_000
}

test "a steady turnover of handles needs no more slots" {
  var pool = Pool.new()
  for _ in 0..100 { pool.release(pool.copy_in("x")) }
  expect pool.ropes.size == 1
}

fn read_through_the_wrong_pool() -> Text {
  var ours = Pool.new(), theirs = Pool.new()
  _ = theirs.copy_in("secret")
  theirs.text(ours.copy_in("public"))
}

test "a handle is refused by another pool" {
  sim.allow_panics(1)
  expect tasks.isolated(() => read_through_the_wrong_pool()) fails tasks.StopReport { .. }
}
