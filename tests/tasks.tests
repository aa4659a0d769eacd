// Uses loans from tasks, as a server would.
import sim
import slices { Loan, NoRoom, Pool }
import tasks

const buffer_size = 100_000

// Takes its time over each byte, like a write to a slow socket.
fn send(loan: Loan) -> Text {
  var sent = List<u8>()
  for chunk in loan.chunks() {
    for byte in chunk {
      sim.sleep(1ms)
      sent.push(byte)
    }
  }

  sent.utf8_lossy()
}

test "tasks read their loans while another writes, trims and compacts" {
  simulate(only: [], () => {
    var pool = Pool.new()
    var word = pool.copy_in("a gray heron")
    pool.trim(edit word, 7, 12)
    first = pool.lend(word)
    second = pool.lend(word)
    results = tasks.all(
      () => {
        sim.sleep(1ms)
        pool.write(edit word, 0, "egret") catch _ { panic("the write fits") }
        sim.sleep(1ms)
        pool.trim(edit word, 0, 0) catch _ { panic("the range fits") }
        pool.compact(100).bytes_freed
      },
      () => send(first),
      () => send(second),
    )

    pool.give_back(first)
    pool.give_back(second)
    expect results == (0, "heron", "heron") and pool.bytes_held() == 0
  })
}

// Counts the copies of a buffer that are made by two loans, and then by two writes.
fn copies_made() -> (Int, Int) {
  var pool = Pool.new()
  var big = pool.adopt(List.filled(buffer_size, u8(1)))
  lending = sim.bytes_allocated(() => {
    for _ in 0..2 { pool.give_back(pool.lend(big)) }
  })

  writing = sim.bytes_allocated(() => {
    for _ in 0..2 { pool.write(edit big, 7, "x") }
  })

  (lending / buffer_size, writing / buffer_size)
}

// Stet copies a value into or out of a Frozen there, as README.md says under Limits.
test "in an isolated task, only the first loan and the first write after it copy a buffer" {
  expect copies_made() == (0, 0)
  expect tasks.isolated(() => copies_made()) == (1, 1)
}

// Holds a pool that outlives the requests which use it.
type Cache { pool: Pool }

shared port Words = Cache { lend_word, give_back, bytes_after_compaction }

// Lends five bytes out of twelve, which the cache keeps too.
fn Cache.lend_word(edit self) -> Loan {
  var word = @pool.copy_in("a gray heron") catch _ { panic("there's no ceiling") }
  @pool.trim(edit word, 7, 12) catch _ { panic("the range fits") }
  @pool.lend(word)
}

fn Cache.give_back(edit self, take loan: Loan) { @pool.give_back(loan) }

fn Cache.bytes_after_compaction(edit self) -> Size {
  _ = @pool.compact(100)
  @pool.bytes_held()
}

fn send_with_a_bug(loan: Loan) {
  if send(loan) == "heron" { panic("a bug in the request") }
}

// `must finish` doesn't cover a panic, and there's no release by id (README.md).
test "a loan that dies with its task keeps its buffer" with Words = Cache { pool: Pool.new() } {
  sim.allow_panics(1)
  expect tasks.isolated(() => {
    loan = Words.lend_word()
    send_with_a_bug(loan)
    Words.give_back(loan)
  }) fails tasks.StopReport { .. }

  expect Words.bytes_after_compaction() == 12
}

test "a loan outlives a task that only borrowed it" with Words = Cache { pool: Pool.new() } {
  sim.allow_panics(1)
  loan = Words.lend_word()
  expect tasks.isolated(() => send_with_a_bug(loan)) fails tasks.StopReport { .. }
  Words.give_back(loan)
  expect Words.bytes_after_compaction() == 5
}

// Holds a pool with a ceiling, which several connections read into.
type Inbox { pool: Pool, refusals: Int = 0 }

shared port Reads = Inbox { lend_id, give_back, state }

// Keeps the first five bytes of a read, and lends them.
fn Inbox.lend_id(edit self, take buffer: List<u8>) -> Loan fails NoRoom {
  var id = @pool.adopt(buffer) catch refusal {
    @refusals += 1
    fail refusal
  }

  @pool.trim(edit id, 0, 5) catch _ { panic("the range fits") }
  @pool.lend(id)
}

fn Inbox.give_back(edit self, take loan: Loan) { @pool.give_back(loan) }

// The bytes held, the bytes visible and the refusals so far.
fn Inbox.state(self) -> (Size, Size, Int) { (@pool.bytes_held(), @pool.bytes_visible(), @refusals) }

fn inbox_of(ceiling: Size) -> Inbox {
  var pool = Pool.new()
  pool.set_ceiling(ceiling) catch _ { panic("the pool is empty") }
  Inbox { pool }
}

// Offers a read until other tasks' loans have left room for it, and then sends its id.
fn echo_id(id: Str) -> Text {
  var buffer = copy id.pad_end(100).bytes
  loop {
    loan = Reads.lend_id(buffer) catch refusal {
      buffer = take refusal.buffer
      sim.sleep(500ms)
      continue
    }

    sim.sleep(1s)  // A simulation starts tasks a little apart, and their loans have to overlap.
    sent = send(loan)
    (held, _, _) = Reads.state()
    Reads.give_back(loan)
    expect held <= 250
    return sent
  }
}

test "tasks that share a ceiling wait for each other's loans" with Reads = inbox_of(250) {
  ids: List<Text> = ["heron", "egret", "stork", "crane", "snipe"]
  simulate(only: [], () => { expect tasks.map(ids, id => echo_id(id)) == ids })
  (held, visible, refusals) = Reads.state()
  expect held <= 250 and visible == 25 and refusals > 0
}
