# slices
Reference-counted byte strings that split and join without copying, and a compactor that finds small
survivors keeping large buffers alive. If you keep twenty bytes from each large read, it gets you
the rest of the memory back. Give it a ceiling, and it does that by itself.

Add it to a Stet project with `stet add PATH/TO/slices local/slices`, and put `may use Random` below
its entry in package.stet. Each pool draws one number, to tell its handles from another's. Then:

```stet
import local/slices { Pool }

fn main() {
  var pool = Pool.new()
  var message = pool.adopt(List.filled(65_536, u8('x')))  // Such as a network read.
  id = pool.split_to(edit message, 20)
  pool.release(message)
  Console.print("{pool.bytes_visible()} of {pool.bytes_held()}")  // 20 of 65536

  Console.print("{pool.compact(4096)}")  // freed 65,516 bytes by copying 20 from 1 buffer
  Console.print(pool.to_list(id).utf8_lossy())  // The same twenty bytes.
  pool.release(id)
}
```

demo/main.stet does this with 4,000 reads and a loan. Build it with
`stet build demo/main.stet -o tmp/demo`, and run `tmp/demo`.

## A ceiling
After `pool.set_ceiling(16 << 20)`, the pool never holds more than 16 MiB when a call returns or
fails. Its *floor* is what it would hold if every buffer that isn't lent were compacted, and its
*room* is the ceiling less the floor.

`adopt` and `copy_in` need their size, and `write` and `gather` need just what they copy. The
buffers that `gather` is about to free don't count as room, so a record of over half the ceiling
can't be gathered from several reads.

If the need fits beside what's held, nothing is compacted. If not, but it's within the room, the
pool makes room first. Otherwise the call fails with `NoRoom { need, room, buffer }`, and nothing
changes. For `adopt`, `buffer` is your own list, so offer that one again. If you use the variable
that you passed instead, Stet has to copy it for each call.

```stet
// Keeps the first 1,000 bytes of each read, for as many of the latest as there's room for.
pub fn keep_headers(edit pool: Pool, reads: Int, receive: fn(Int) -> List<u8>) -> Deque<Handle> {
  var headers = Deque<Handle>()
  for number in 0..reads {
    keep_header(edit pool, edit headers, receive(number)) catch NoRoom(refusal) {
      Log.line("skipped read {number}: {refusal}")
    }
  }

  headers
}

// Fails with NoRoom, and keeps every header, if the read wouldn't fit even without them.
pub fn keep_header(edit pool: Pool, edit headers: Deque<Handle>, take buffer: List<u8>) {
  loop {
    var header = pool.adopt(buffer) catch refusal {
      if pool.room_without(headers) is some(room) and room < refusal.need { fail refusal }

      // A refusal goes through the whole pool, so give up enough that the next is a long way off.
      ceiling = pool.ceiling() else panic("only a ceiling refuses a read")
      var shortfall = refusal.need + ceiling / 4 - refusal.room
      while shortfall > 0 and headers.pop_front() is some(oldest) {
        shortfall -= oldest.size
        pool.release(oldest)
      }

      buffer = take refusal.buffer
      continue
    }

    pool.trim(edit header, 0, min(header.size, 1000))
    headers.push_back(header)
    return
  }
}
```

To make room, the pool compacts every buffer that isn't lent and is at most half visible. It then
goes on through the rest, best first, until the call fits *with bytes to spare*: at least half of
the room less the need, rounded down. So the next calls usually fit as they are. Lowering the
ceiling below the memory held does the same, with a need of zero. A ceiling below the floor fails
with `BelowFloor { floor }`.

- **A call that fits** doesn't go through the pool's other strings. A write goes through the pieces
  that it writes to once more, to find its need.
- **Making room** goes through every piece in the pool, sorts the buffers that have something to
  free, and copies what's visible in those that it compacts. It has no allowance, so one call may
  copy nearly as much as the ceiling.
- **Being refused** copies no bytes, but goes through every piece in the pool, and so do `room` and
  `room_without`. So before you retry, free enough for many calls. The loop above gives up headers
  until the room is the read's size plus a quarter of the ceiling, or less if you've shared some.
- **Leave plenty of room above the floor.** With room for only one read, every read pays for a pass
  through the pool, and for two if it's refused first. The loop above is at its slowest just before
  each refusal, and more so the more headers it has. Under 16 MiB, it takes 3 s over 100,000 reads
  of 64 KiB, or 17 s if they follow 400,000 reads of 40 bytes, though no one read takes 0.1 s.
- **The ceiling is on `bytes_held`.** It covers neither the pool's tables, nor the moment when a
  buffer's old and new memory both exist. Nor does it cover the list of pieces that a pass makes, or
  a list that you haven't yet adopted.

## Calls
A `Pool` owns the buffers, and a `Handle` is one string in it, made of one or more *pieces* of
buffers. `handle.size` is its length. Everything else is a method of the pool.

| Call | What it does |
|-|-|
| `adopt(list)`, `copy_in(bytes)` | Makes a string, from your list itself or from a copy. |
| `share(h)`, `slice(h, start, end)` | Returns a new handle to all or part of a string. |
| `trim(edit h, start, end)` | Narrows a string. |
| `split_to(edit h, at)`, `split_off(edit h, at)` | Cuts off the front or the back, and returns it. |
| `join(a, b)`, `append(edit a, b)` | Joins two strings, as a new handle or by using up `b`. |
| `compare(a, b)`, `equals(a, b)`, `equals_bytes(h, bytes)` | Compares byte by byte. |
| `get(h, at)`, `find(h, byte)`, `chunks(h)` | Reads in place. |
| `to_list(h)` | Copies a string out. |
| `write(edit h, at, bytes)` | Overwrites bytes. Where a piece's buffer is shared, it first copies the blocks of 4,096 bytes that it touches. |
| `gather(edit h)` | Copies a string of two or more chunks into one new buffer of just its size, and returns that size. It leaves any other string as it is, and returns 0. |
| `lend(h)`, `give_back(loan)` | In between, `loan.chunks()` reads the buffers directly, while the pool is free to change. |
| `release(h)` | Gives up a handle. A buffer is freed with its last reference. |
| `bytes_held()`, `bytes_visible()`, `usage()` | Measures the pool, or each buffer. Overlaps count once. |
| `compact(allowance)` | Copies at most that many bytes out of the buffers that free the most per byte, and returns the `Savings`. |
| `set_ceiling(bytes)`, `ceiling()`, `remove_ceiling()` | Sets, reads or removes the limit on `bytes_held`. A new pool has none. |
| `room()` | Returns the most that a call may need without being refused, or none if there's no ceiling. |
| `room_without(handles)` | Returns what the room would be once the handles in a `Deque` were released. It releases nothing. |
| `room_made()` | Returns running totals of the buffers that making room compacted, and the bytes that it copied and freed. They leave out `compact`, and outlast the ceiling. |

- **Release every handle.** One that's only dropped keeps its bytes until the pool goes.
  `handle_count()` shows such a leak.
- **Don't truncate a list before you adopt it.** `adopt` doesn't copy, and doesn't count spare
  capacity, so compaction never frees that. Adopt the whole buffer and `trim` the handle, or use
  `copy_in`.
- **Memory held means the buffers' bytes.** The pool's tables take about 60 bytes more for each
  handle, and 80 for each buffer. They stay at their largest size, and are reused. So after a
  million small buffers have come and gone, each with a handle, an empty pool takes about 130 MiB.
  That costs no time, since no call goes through the entries that aren't in use.
- **You can write before or after you cut.** Either way, one write raises the memory held by at most
  its own size plus 8,190. The bytes that it replaced stay in their old buffer, and `compact` can
  free them once nothing sees them.
- **In a server, keep the pool in a shared value that `main` holds.** In a pool that a request or an
  isolated task makes for itself, a buffer is copied whole by its first loan, and again by a write
  after that. NOTES.md says why. With a shared pool, Stet instead copies a request's list on its
  way to `adopt`, and again if a refusal carries it back to the request.
- **Let a task that may be stopped only borrow a handle or a loan.** There's no release by id. If a
  panic or a limit stops the task that owns one, a shared pool never gets it back, and a lent buffer
  is never compacted. So lend before `tasks.isolated`, and give back after it.
- **Don't give two pools a `Random` with the same seed.** `Pool.new` takes no id, so they'd draw the
  same one, and may mistake each other's handles.
- A range outside a string fails with `OutOfRange`, however full the pool is.

## Speed
Cutting and joining take time for each piece that they share, move or drop, and none for each byte.
A split or an `append` moves only the side that has fewer pieces.

A write finds its position by a binary search. In a piece that has its buffer to itself, it then just
overwrites. In a shared one, it first copies the blocks that it touches: 4,096 bytes each, counted
from the piece's own start. The copy has a buffer to itself, so the next write there is in place.
What lies before and after it stays shared, even if only with the rest of the same string.

So a write can add two pieces to its string. To insert them, it shifts the pieces on the side that has
fewer, at about 3 ns each. That only matters for scattered writes to a string of some 100,000 pieces
or more, and working from either end avoids it. 100,000 writes of a byte, all over a shared 64 MiB,
take 0.2 s.

Gathering takes time for each byte and each piece of its string, about as much as `to_list`, `adopt`
and `release` together. For a string of one chunk or none, it takes constant time and no memory. The
copy has its buffer to itself, so a write there is in place. The old buffers are freed only if
nothing else refers to them, so the memory held can rise by the string's whole size. Joining can
make a string far larger than the pool, and only a ceiling stops you from gathering that.

`usage`, `bytes_visible` and `compact` go through every piece in the pool, so call them now and
then, and not after each read. bench/main.stet gave these times on one core:

| Work | Time |
|-|-|
| Slice and release | 23 ns |
| Split, and join again | 43 ns |
| Write four bytes in place | 12 ns |
| Write a byte to a shared block, going from front to back | 1.3 µs |
| The same, to each block of 64 MiB in a random order | 6 µs |
| The same, to each block of 1 GiB in a random order | 90 µs |
| Share, gather and release 15 bytes in two chunks | 100 ns |
| The same, for 16 KiB that came in reads of 1,460 bytes | 650 ns |
| The same, for a million bytes in 100,000 chunks | 4 ms |
| Read a random byte of a string of a million pieces | 1.2 µs |
| Compact 512 MiB in 8,192 buffers, with a survivor in each | 10 ms |
| Compact 512 MiB in 8 buffers, with a million survivors | 120 ms |
| Compact a million buffers of about 512 bytes | 250 ms |
| Write four bytes in place, under a ceiling | 20 ns |
| Ask for the room, among 8,192 buffers or a million | 0.3 ms or 45 ms |
| Make room in those 8,192 buffers, or that million | 7 ms or 550 ms |

In a release build, compacting those 8,192 reads took the process from 518 MiB resident to 28 MiB.
Keeping 20 bytes from each of 20,000 reads of 64 KiB, under a ceiling of 16 MiB, takes under a
second and peaks at 21 MiB resident.

## How far you can trust it
**Proved** of the public calls, for any pool and any arguments, when the call returns or fails. The
claims are at the top of each call, and terms.stet defines their words.
- **Compaction** changes no handle's bytes, never raises `bytes_held`, and copies no more than the
  allowance. A buffer that it moves ends up with just its visible size. The `Savings` count what was
  really moved and freed.
- **The best buffers go first:** those that free the most for each byte copied. `compact` only skips
  a buffer if it's lent, has nothing to free, or doesn't fit in what's left of the allowance after
  those that are at least as good.
- **A write** changes just the bytes that you asked it to, and alters no other handle or loan. It
  raises `bytes_held` by at most its own size plus 8,190, and an empty one makes no buffer.
- **Gathering** leaves a string with the same bytes in at most one chunk, and alters no other handle
  or loan. A string of two or more chunks gets a buffer of just its size to itself. The call needs
  and returns that size, and raises `bytes_held` by no more. For any other string, nothing changes
  and the call returns zero.
- **Nothing else raises `bytes_held`,** except that `adopt` and `copy_in` add just their size, less
  what making room freed.
- **`bytes_held` is never more than the ceiling,** and only you change the ceiling.
- **A call fails with `NoRoom`** just when its need is more than the room, and then nothing changes.
  The failure has that need and room, and the bytes that `adopt` was given. A write's need is just
  what it adds when it goes ahead.
- **A ceiling is refused** just when it's below the floor. `room` is the ceiling less the floor, and
  no allowance takes `compact` below the floor. `room_without` is the same for a floor that leaves
  out the bytes which only those handles see, in buffers that aren't lent.
- **Making room** changes no handle's bytes, and moves no lent buffer. A call that fits leaves the
  totals in `room_made` as they are.
- **Once room has been made, the call fits with bytes to spare:** at least half of the room less its
  need, rounded down.
- **Room is made only when a call doesn't fit, and in order.** First comes every buffer that isn't
  lent and is at most half visible, and then another only if the better ones didn't free enough to
  leave those bytes spare. `room_made` counts just that work. This is proved of `set_ceiling`, and
  of the step that makes room for `adopt`, `copy_in`, `write` and `gather`. It's only tested that
  `gather` compacts nothing outside that step.
- **A lent buffer stays put.** A loan reads the bytes that its handle had. Until it's given back, no
  call frees, compacts or overwrites a buffer that it reads.
- **Cutting and joining** give the bytes that plain strings would, alter no other handle, and make
  or change no buffer. Adopting, releasing and lending alter no other handle either.
- **Reading, searching and comparing** give the answers that plain strings would.
- **A range** fails with `OutOfRange` just when it's outside its string, and then nothing changes.
  The failure has the range that you asked for.
- **`handle_count`** is the number of handles and loans that are out, and no call leaves a hidden
  one behind.
- **A buffer's count of references** is the number of pieces in it, and a buffer that nothing sees
  has been freed. `usage` and `bytes_visible` count each visible byte once, and `bytes_held` is the
  total size of the buffers.
- **No index, range or sum can panic,** whatever position you pass, apart from the run-time checks
  below.

These are proved again in your own project when you add the package, which takes about a minute the
first time. To rely on one, put a claim on your own function that makes the call, as
demo/claims/every_call.stet does for each.

The proofs are about values, so they don't see addresses, allocations or time. What they say of
memory is about `bytes_held`, which leaves out the pool's tables, each string's list of pieces and
an adopted list's spare capacity. So the process can take far more than the ceiling, and can still
run out of memory. The proofs also rely on the compiler to stop a handle from being copied.

**Only tested,** mostly against a plain model over generated steps (tests/model.tests):
- That adopting, cutting, joining, comparing and lending make no copy behind the scenes. So it's
  only tested that a loan reads the buffer's own memory, and not a copy of it. Lending in an
  isolated task is the exception above (tests/tasks.tests).
- That a write copies just the blocks that it touches, and none of a piece that has its buffer to
  itself. Also what it allocates (tests/writes.tests), and that many small writes are quick
  (bench/stalls.stet).
- That a refused `adopt` hands back your list itself, and that a refusal copies nothing
  (tests/ceiling.tests and tests/read_loop.tests). Also that keeping 20 bytes of each large read
  under a ceiling is quick, and that a call which fits doesn't go through the other strings
  (bench/stalls.stet).
- That a pool with plenty of room seldom has to make it (tests/ceiling.tests), so that packets which
  are more than half full are quick too (bench/stalls.stet, which test/no_stalls.sh runs).
- That the read loop above keeps the latest headers, loses none to a read that can never fit, and
  makes only a few passes through the pool for any read (tests/read_loop.tests and
  bench/stalls.stet).
- That `room_without` is the room that's left after a real release (tests/read_loop.tests).
- That what a pool once held doesn't slow it now (tests/costs.tests and bench/stalls.stet).
- That gathering copies a string just once (tests/gather.tests), and is quick for one of many pieces
  (bench/stalls.stet).
- That a join merges pieces which are adjacent.
- What splitting, appending and compacting allocate, and that a string which gets shorter gives back
  the capacity for its pieces (tests/costs.tests). The pool's own count of that capacity is proved to stay
  within four times the pieces.
- That a pool never refuses a handle of its own, and the wording of messages.
- That freed memory is really reused, over 2 GiB of reads (test/hoard.stet).
- That a new project with an empty cache can add the package with every claim proved, and release a
  program that relies on it (test/added.sh, test/released.sh and slow/added.sh). `stet add` leaves
  out saved proofs, so none may take a long search (slow/short_proofs.sh). Run those in slow/ by
  hand.

**Checked at run time,** with a panic:
- A handle or a loan is used only with its own pool (tests/other_pool.tests tries every call).
  The check can miss if you give two pools a `Random` with the same seed (NOTES.md).
- An allowance or a ceiling is a `Size`, from 0 to 2^56. Use `Size.of` on one that comes from
  outside.
- Neither a string nor a pool has more than 2^56 bytes or pieces, and no counter overflows.

**Refused by the compiler** (test/misuse.sh): copying a handle, using one after its release,
dropping a loan without giving it back, and reading its chunks after it's back. That doesn't cover a
loan whose task is stopped (tests/tasks.tests).
