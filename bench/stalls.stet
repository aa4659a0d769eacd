// Every check of speed. Each gives a pool work that could stall it, at its full size, and checks
// the answers too. test/no_stalls.sh runs them.
import slices { Handle, Loan, NoRoom, Pool, RoomMade }
import tasks
import /demo/read_loop { keep_header, keep_headers }
import /test/ids { check_ids, read_and_keep_id }

// The limit is on CPU time, so it stops a stall early, and leaves out what other scripts take.
fn must_finish_in<E: Copy>(limit: Duration, name: Str, work: concurrent fn() fails E)
    fails E | tasks.StopReport {
  Console.print("{name}:")
  start = Clock.monotonic()
  tasks.isolated(limits: tasks.Limits { cpu: :total(limit) }, work)
  Console.print("  that took {Clock.monotonic() - start}")
}

fn write_all_over_a_share() {
  size = 64 << 20
  positions = List.filled_by(100_000, write => write * 1_000_003 % size)
  var pool = Pool.new(), expected = List.filled(size, u8('.'))
  body = pool.copy_in(expected)
  var share = pool.share(body)
  for at in positions { pool.write(edit share, at, "x") }

  if pool.bytes_held() > 2 * size { panic("a block was copied more than once") }
  if not pool.equals_bytes(body, expected) { panic("the first handle changed") }
  for at in positions { expected[at] = 'x' }
  if not pool.equals_bytes(share, expected) {
    panic("the share doesn't have just what was written")
  }
}

fn gather_many_pieces() {
  var pool = Pool.new(), expected = ""
  var message = pool.copy_in("")
  for number in 0..100_000 {
    bytes = number.zero_pad(10)
    pool.append(edit message, pool.copy_in(bytes))
    expected.add(bytes)
  }

  if pool.gather(edit message) != 1_000_000 { panic("gathering gave the wrong answer") }
  if pool.bytes_held() != 1_000_000 or pool.usage().size != 1 {
    panic("the pool should hold just one buffer, of the string's size")
  }

  if pool.chunks(message).count() != 1 { panic("the string isn't one chunk") }
  if not pool.equals_bytes(message, expected) { panic("the string changed") }
}

fn pool_under(ceiling: Size) -> Pool {
  var pool = Pool.new()
  pool.set_ceiling(ceiling)
  pool
}

// Adopts `reads` buffers of `size` bytes, trims each to `kept`, and keeps only the `latest`.
fn keep_latest(edit pool: Pool, reads: Int, size: Size, kept: Size, latest: Int) {
  var handles = Deque<Handle>()
  for _ in 0..reads {
    var handle = pool.adopt(List.filled(size, u8(1)))
    pool.trim(edit handle, 0, kept)
    handles.push_back(handle)
    if handles.size > latest and handles.pop_front() is some(oldest) { pool.release(oldest) }
  }
}

fn check_totals(pool: Pool, held: Size, compacted: Int, copied: Int, freed: Int) {
  expected = RoomMade { buffers_compacted: compacted, bytes_copied: copied, bytes_freed: freed }
  if pool.bytes_held() != held { panic("the pool holds {pool.bytes_held()} bytes") }
  if pool.room_made() != expected { panic("the totals are {pool.room_made()}") }
}

// Reads 1.3 GB, and then makes calls that fit. If each went through the 20,000 ids, they'd take
// minutes.
fn keep_every_id() {
  ceiling: Size = 16 << 20
  var pool = pool_under(ceiling)
  ids = List.filled_by(20_000, number => read_and_keep_id(edit pool, number))
  for _ in 0..100_000 {
    word = pool.copy_in("heron")
    var share = pool.share(word)
    pool.write(edit share, 0, "ba")
    pool.append(edit share, pool.adopt([1, 2, 3]))
    pool.release(word)
    pool.release(share)
    pool.set_ceiling(ceiling)
  }

  check_totals(pool, held: 4_003_380, compacted: 19_945, copied: 398_900, freed: 1_306_716_620)
  check_ids(pool, ids)
}

fn keep_every_packet() {
  var pool = pool_under(256 << 20)
  keep_latest(edit pool, reads: 160_000, size: 2048, kept: 1460, latest: 160_000)
  check_totals(pool, held: 264_344_168, compacted: 107_714, copied: 157_262_440, freed: 63_335_832)
}

fn keep_the_latest_packets() {
  var pool = pool_under(16 << 20)
  keep_latest(edit pool, reads: 100_000, size: 2048, kept: 1460, latest: 10_000)
}

// A read that starts with its own number.
fn numbered(number: Int, size: Size) -> List<u8> {
  var buffer = List.filled(size, u8(1))
  buffer[..8].copy_from(u64(number).be_bytes())
  buffer
}

// Checks that these are the headers of the latest reads, with none missing in between.
fn check_headers(pool: Pool, headers: Deque<Handle>, reads: Int, size_of_read: fn(Int) -> Size) {
  for i, header in headers {
    number = reads - headers.size + i
    expected = numbered(number, min(size_of_read(number), 1000))
    if not pool.equals_bytes(header, expected) { panic("header {i} isn't that of read {number}") }
  }
}

fn run_read_loop(reads: Int, fewest: Int, most: Int, size_of_read: fn(Int) -> Size) {
  var pool = pool_under(16 << 20)
  headers = keep_headers(edit pool, reads, number => numbered(number, size_of_read(number)))
  if not fewest <= headers.size <= most { panic("the loop kept {headers.size} headers") }
  check_headers(pool, headers, reads, size_of_read)
}

fn read_large_after_small() {
  run_read_loop(400_001, 288_358 + 1, 393_216 + 1, n => if n < 400_000 { 40 } else { 1 << 20 })
}

fn read_on_when_full() { run_read_loop(100_000, 12_518, 16_712, _ => 65_536) }

fn read_what_can_never_fit() {
  var pool = pool_under(16 << 20), refusals = List<(Size, Size)>()
  var headers = keep_headers(edit pool, 16_000, number => numbered(number, 65_536))
  keep_header(edit pool, edit headers, numbered(16_000, 17_000_000)) catch NoRoom(refusal) {
    refusals.push((refusal.need, refusal.room))
  }

  if headers.size != 16_000 { panic("only {headers.size} headers are left") }
  if refusals != [(17_000_000, 777_216)] { panic("the refusals were {refusals}") }
  keep_header(edit pool, edit headers, numbered(16_000, 65_536))
  if headers.size != 16_001 { panic("the next read left {headers.size} headers") }
  check_headers(pool, headers, 16_001, _ => 65_536)
}

type Prelude = no_burst | burst | burst_but_the_last

fn keep_ids_after(prelude: Prelude) {
  var pool = pool_under(1 << 20)
  var burst =
    List.filled_by(if prelude == :no_burst { 0 } else { 1_000_000 }, _ => pool.copy_in("x"))
  if prelude == :burst_but_the_last { _ = burst.pop() }
  for handle in take burst { pool.release(handle) }

  keep_latest(edit pool, reads: 100_000, size: 65_536, kept: 20, latest: 100)
  if prelude != :burst_but_the_last {
    check_totals(pool, held: 591_644, compacted: 99_991, copied: 1_999_820, freed: 6_551_010_356)
  } else if pool.bytes_held() != 657_161 {
    panic("the pool holds {pool.bytes_held()} bytes")
  }
}

// What a pool can hold a million of. Each grows its tables in another way.
type Hoard = strings | shares | pieces_of_one_string | loans

fn add_byte(edit pool: Pool) -> Handle {
  pool.copy_in("x") catch _ { panic("there's no ceiling") }
}

// Has a million things come and go, and leaves six bytes from both ends and in between.
fn hold_and_release(edit pool: Pool, hoard: Hoard) {
  var first = add_byte(edit pool), handles = List<Handle>(), loans = List<Loan>()
  for number in 0..=1_000_000 {
    match hoard {
      :strings => handles.push(add_byte(edit pool))
      :shares => handles.push(pool.share(first))
      :pieces_of_one_string => pool.append(edit first, add_byte(edit pool))
      :loans => loans.push(pool.lend(first))
    }

    if number % 250_000 == 0 { _ = add_byte(edit pool) }
  }

  for loan in take loans { pool.give_back(loan) }
  for handle in take handles { pool.release(handle) }
  pool.trim(edit first, first.size - 1, first.size)
}

// Makes each call that goes through the pool, so often that none could go through the million too.
fn make_every_pass_after(hoard: Hoard) {
  var pool = Pool.new()
  hold_and_release(edit pool, hoard)
  pool.set_ceiling(100)
  for round in 1..=50_000 {
    var id = pool.adopt(List.filled(94, u8(1)))
    pool.trim(edit id, 0, 2)
    if pool.room() != 92 or pool.room_without(Deque()) != 92 { panic("the room is wrong") }
    if pool.bytes_visible() != 8 or pool.usage().size != 7 { panic("the usage is wrong") }

    pool.release(pool.copy_in("x"))
    if pool.room_made().buffers_compacted != round { panic("room wasn't made") }
    pool.trim(edit id, 0, 1)
    if pool.compact(1).bytes_freed != 1 { panic("the byte wasn't freed") }
    pool.release(id)

    var refusals = 0
    pool.release(pool.adopt(List.filled(95, u8(1)))) catch _ { refusals += 1 }
    pool.set_ceiling(5) catch _ { refusals += 1 }
    if refusals != 2 { panic("a call wasn't refused") }
  }
}

fn main() {
  must_finish_in(1.5s, "many small writes to a shared string", () => write_all_over_a_share())
  must_finish_in(1.5s, "gathering a string of many pieces", () => gather_many_pieces())
  must_finish_in(1.5s, "an id from each large read, and calls that fit", () => keep_every_id())
  must_finish_in(8s, "packets that are more than half full", () => keep_every_packet())
  must_finish_in(8s, "only the latest of those packets", () => keep_the_latest_packets())
  must_finish_in(8s, "a large read after many small ones", () => read_large_after_small())
  must_finish_in(8s, "a read loop that stays full", () => read_on_when_full())
  must_finish_in(8s, "a read that can never fit", () => read_what_can_never_fit())
  for prelude in Prelude.all {
    must_finish_in(8s, "large reads after {prelude}", () => keep_ids_after(prelude))
  }

  for hoard in Hoard.all {
    must_finish_in(8s, "every pass after a million {hoard}", () => make_every_pass_after(hoard))
  }
}
