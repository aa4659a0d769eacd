// Checks what the proofs can't see: the memory that the pool really uses and allocates.
import sim
import slices { Handle, Pool }
import tasks

// Makes a string that came in many reads of 10 bytes.
fn message_of(edit pool: Pool, reads: Int) -> Handle {
  var message = pool.copy_in("")
  for _ in 0..reads {
    next = pool.copy_in("0123456789")
    pool.append(edit message, next)
  }

  message
}

fn keep_an_id_from_each(messages: Int, start: Int) -> Size {
  var pool = Pool.new(), ids = List<Handle>()
  for _ in 0..messages {
    var id = message_of(edit pool, 2000)
    pool.trim(edit id, start, start + 20)
    ids.push(id)
    _ = pool.compact(20)
  }

  pool.bytes_held()
}

test "small survivors of strings of many pieces fit in a little memory" {
  start = each(5, 10_005, 19_975)
  limits = tasks.Limits { memory: 4 << 20 }
  expect tasks.isolated(limits: limits, () => keep_an_id_from_each(200, start)) == 200 * 20
}

test "taking records off the front with split_off doesn't go through the rest each time" {
  var pool = Pool.new()
  var message = message_of(edit pool, 1000)
  allocated = sim.bytes_allocated(() => {
    while message.size > 0 {
      rest = pool.split_off(edit message, 10)
      pool.release(replace(edit message, rest))
    }
  })

  expect allocated < 100 * 1000
}

type Split = split_to | split_off

test "a split only pays for the side that has fewer pieces" (before: u8, after: u8, split: Split) {
  var pool = Pool.new()
  var message = message_of(edit pool, Int(before) + 1 + Int(after))
  at = 10 * Int(before) + each(0, 5, 10)
  allocated = sim.bytes_allocated(() => {
    match split {
      :split_to => _ = pool.split_to(edit message, at)
      :split_off => _ = pool.split_off(edit message, at)
    }
  })

  // A piece takes 40 bytes, and growing by doubling allocates up to four times that.
  expect allocated <= 500 + 160 * Int(min(before, after))
}

test "building a string from either end doesn't go through all of it each time" {
  is_from_the_back = each(false, true)
  var pool = Pool.new()
  record = pool.copy_in("0123456789")
  var message = pool.copy_in("")
  allocated = sim.bytes_allocated(() => {
    for _ in 0..1000 {
      var next = pool.share(record)
      if is_from_the_back { swap(edit message, edit next) }
      pool.append(edit message, next)
    }
  })

  expect message.size == 10_000 and allocated < 160 * 1000
}

// A list that grew to this size by doubling would take more memory than the buffer did.
test "compaction allocates little more than the bytes that it keeps" {
  var pool = Pool.new()
  whole = pool.adopt(List.filled(100_000, u8(1)))
  _ = pool.slice(whole, 0, 80_000)
  _ = pool.slice(whole, 90_000, 100_000)
  pool.release(whole)
  allocated = sim.bytes_allocated(() => { _ = pool.compact(100_000) })
  expect pool.bytes_held() == 90_000 and allocated < 92_000
}

// Adopts buffers of three bytes, and keeps two of each.
fn strings_with_waste(edit pool: Pool, count: Int) -> List<Handle> {
  List.filled_by(count, _ => {
    var handle = pool.copy_in("abc")
    pool.trim(edit handle, 0, 2)
    handle
  })
}

// What each call that goes through the pool allocates. One is refused, and the last two compact.
fn costs_of_passes(edit pool: Pool) -> List<Int> {
  pool.set_ceiling(pool.bytes_held())
  [
    sim.bytes_allocated(() => { _ = pool.usage() }),
    sim.bytes_allocated(() => { _ = pool.bytes_visible() }),
    sim.bytes_allocated(() => { _ = pool.room() }),
    sim.bytes_allocated(() => { _ = pool.room_without(Deque()) }),
    sim.bytes_allocated(() => {
      pool.set_ceiling(0) catch _ {}
    }),
    sim.bytes_allocated(() => { _ = pool.compact(2) }),
    sim.bytes_allocated(() => pool.set_ceiling(pool.bytes_held() - 1)),
  ]
}

test "a pass costs what it would in a pool that never held more" (stays: List<Bool>) {
  var used = Pool.new(), fresh = Pool.new()
  for i, handle in take strings_with_waste(edit used, stays.size + 2) {
    if stays.get(i) == false { used.release(handle) }
  }

  _ = strings_with_waste(edit fresh, used.handle_count())
  expect costs_of_passes(edit used) == costs_of_passes(edit fresh)
}
