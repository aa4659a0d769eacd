// Uses loans from tasks, as a server would.
import sim
import slices { Loan, Pool }
import tasks

const buffer_size = 100_000

// Takes its time over each byte, like a write to a slow socket.
fn send(loan: Loan) -> Text {
  var sent = List<u8>()
  for chunk in loan.chunks() {
    for byte in chunk {
      sim.sleep(1ms)
      sent.push(byte)
    }
  }

  sent.utf8_lossy()
}

test "tasks read their loans while another writes, trims and compacts" {
  simulate(only: [], () => {
    var pool = Pool.new()
    var word = pool.copy_in("a gray heron")
    pool.trim(edit word, 7, 12)
    first = pool.lend(word)
    second = pool.lend(word)
    results = tasks.all(
      () => {
        sim.sleep(1ms)
        pool.write(edit word, 0, "egret") catch _ { panic("the write fits") }
        sim.sleep(1ms)
        pool.trim(edit word, 0, 0) catch _ { panic("the range fits") }
        pool.compact(100).bytes_freed
      },
      () => send(first),
      () => send(second),
    )

    pool.give_back(first)
    pool.give_back(second)
    expect results == (0, "heron", "heron") and pool.bytes_held() == 0
  })
}

// Counts the copies of a buffer that are made by two loans, and then by two writes.
fn copies_made() -> (Int, Int) {
  var pool = Pool.new()
  var big = pool.adopt(List.filled(buffer_size, u8(1)))
  lending = sim.bytes_allocated(() => {
    for _ in 0..2 { pool.give_back(pool.lend(big)) }
  })

  writing = sim.bytes_allocated(() => {
    for _ in 0..2 { pool.write(edit big, 7, "x") }
  })

  (lending / buffer_size, writing / buffer_size)
}

// Stet copies a value into or out of a Frozen there. See the open question in NOTES.md.
test "in an isolated task, only the first loan and the first write after it copy a buffer" {
  expect copies_made() == (0, 0)
  expect tasks.isolated(() => copies_made()) == (1, 1)
}
