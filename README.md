# slices
A program that keeps twenty bytes from each large network read soon holds hundreds of megabytes,
because each small slice keeps its whole buffer alive. This Stet package gets that memory back.

It gives you reference-counted byte strings that can be cut, joined and compared without copying.
When you ask it to *compact*, it copies the bytes that are still visible out of the buffers that are
mostly waste, and frees those buffers. If you give it a ceiling, it does that by itself.

## Getting started
1. In your project, run `stet add PATH/TO/slices local/slices`. That proves the package's claims,
   which takes about a minute the first time.
2. In your package.stet, put the indented line `may use Random` below the new entry. Each pool draws
   one random number, to tell its own handles from another pool's.
3. Put this program in src/main.stet, and run it with `stet run src/main.stet`.

```stet
import local/slices { Pool }

fn main() {
  var pool = Pool.new()
  var message = pool.adopt(List.filled(65_536, u8('x')))  // Such as a network read.
  id = pool.split_to(edit message, 20)
  pool.release(message)
  Console.print("{pool.bytes_visible()} of {pool.bytes_held()}")

  Console.print("{pool.compact(4096)}")  // It may copy up to 4,096 bytes.
  Console.print(pool.to_list(id).utf8_lossy())
  pool.release(id)
}
```

It prints:

```text
20 of 65536
freed 65,516 bytes by copying 20 from 1 buffer
xxxxxxxxxxxxxxxxxxxx
```

demo/main.stet does the same with 4,000 reads, one of which is lent out. To see it, run
`stet run demo/main.stet` in the package's folder.

## Calls
A `Pool` owns the buffers, and a `Handle` is one string in it. A string is made of *pieces* of
buffers, and you read each piece as one *chunk*. The *memory held* is the total size of the buffers,
and a byte is *visible* if some handle or loan sees it.

`handle.size` is a string's length. Everything else is a method of the pool.

| Call | What it does |
|-|-|
| `adopt(list)`, `copy_in(bytes)` | Makes a string, from your list itself or from a copy. |
| `release(h)` | Gives up a handle. A buffer is freed with its last reference. |
| `share(h)`, `slice(h, start, end)` | Returns a new handle to all or part of a string. |
| `trim(edit h, start, end)` | Narrows a string. |
| `split_to(edit h, at)`, `split_off(edit h, at)` | Cuts off the front or the back, and returns it. |
| `join(a, b)`, `append(edit a, b)` | Joins two strings, as a new handle or by using up `b`. The two pieces at the seam become one if they're adjacent in one buffer. |
| `compare(a, b)`, `equals(a, b)`, `equals_bytes(h, bytes)` | Compares byte by byte. |
| `get(h, at)`, `find(h, byte)`, `chunks(h)` | Reads in place. |
| `to_list(h)` | Copies a string out. |
| `write(edit h, at, bytes)` | Overwrites bytes, and never grows the string. Where a piece's buffer is shared, it first copies the blocks of 4,096 bytes that it touches, counted from the piece's own start. |
| `gather(edit h)` | Copies a string of two or more chunks into one new buffer of just its size, and returns that size. It leaves any other string as it is, and returns 0. |
| `lend(h)`, `give_back(loan)` | Lends out a string's buffers. In between, `loan.chunks()` reads them directly and the whole of each stays put, while the pool is free to change. |
| `bytes_held()`, `bytes_visible()`, `usage()` | Measures the pool, or each buffer. Overlaps count once. |
| `handle_count()` | Returns how many handles and loans are out. |
| `compact(allowance)` | Copies at most that many bytes out of the buffers that free the most for each byte, and returns the `Savings`. |
| `set_ceiling(bytes)`, `ceiling()`, `remove_ceiling()` | Sets, reads or removes a limit on the memory held. A new pool has none. |
| `room()` | Returns the most that a call may need without being refused, or none if there's no ceiling. |
| `room_without(handles)` | Returns what the room would be once the handles in a `Deque` were released. It releases nothing. |
| `room_made()` | Returns running totals of the buffers that making room compacted, and the bytes that it copied and freed. They leave out `compact`, and outlast the ceiling. |

A range outside a string fails with `OutOfRange`, however full the pool is.

- **Release every handle.** One that's only dropped keeps its bytes until the pool goes, and
  `handle_count()` shows the leak.
- **Don't truncate a list before you adopt it.** The pool can't see a list's spare capacity, so it
  never counts or frees that. Adopt the whole buffer and `trim` the handle, or use `copy_in`.
- **In a server, keep the pool in a shared value that `main` holds,** so that lending doesn't copy
  (see Limits). Stet then copies a request's list on its way to `adopt`, and again if a refusal
  carries it back.
- **Let a task that may be stopped only borrow a handle or a loan.** There's no release by id. If a
  panic or a limit stops the task that owns one, a shared pool never gets it back, and a lent buffer
  is never compacted. So lend before `tasks.isolated`, and give back after it.
- **Don't give two pools a `Random` with the same seed.** They'd draw the same number, and may
  mistake each other's handles.

## A ceiling
After `pool.set_ceiling(16 << 20)`, the pool never holds more than 16 MiB when a call returns or
fails. Its *floor* is what it would hold if every buffer that isn't lent were compacted, and its
*room* is the ceiling less the floor.

Four calls have a *need*. `adopt` and `copy_in` need their size, and `write` and `gather` need just
what they copy.
- If the need fits beside what's held, nothing is compacted.
- If it doesn't, but is within the room, the pool *makes room* first. It compacts every buffer that
  isn't lent and is at most half visible. It then goes on through the rest, best first, until the
  call fits with *bytes to spare*: at least half of the room less the need, rounded down. So the
  next calls usually fit as they are.
- Otherwise the call fails with `NoRoom { need, room, buffer }`, and nothing changes. For `adopt`,
  `buffer` is your own list, so offer that one again. If you use the variable that you passed
  instead, Stet has to copy it for each call.

Lowering the ceiling below the memory held makes room too, with a need of zero. A ceiling below the
floor fails with `BelowFloor { floor }`, and the old one stays.

This read loop gives up its oldest headers when a read is refused.

```stet
import local/slices { Handle, NoRoom, Pool }

// Keeps the first 1,000 bytes of each read, for as many of the latest as there's room for.
pub fn keep_headers(edit pool: Pool, reads: Int, receive: fn(Int) -> List<u8>) -> Deque<Handle> {
  var headers = Deque<Handle>()
  for number in 0..reads {
    keep_header(edit pool, edit headers, receive(number)) catch NoRoom(refusal) {
      Log.line("skipped read {number}: {refusal}")
    }
  }

  headers
}

// Fails with NoRoom, and keeps every header, if the read wouldn't fit even without them.
pub fn keep_header(edit pool: Pool, edit headers: Deque<Handle>, take buffer: List<u8>) {
  loop {
    var header = pool.adopt(buffer) catch refusal {
      if pool.room_without(headers) is some(room) and room < refusal.need { fail refusal }

      // A refusal goes through the whole pool, so give up enough that the next is a long way off.
      ceiling = pool.ceiling() else panic("only a ceiling refuses a read")
      var shortfall = refusal.need + ceiling / 4 - refusal.room
      while shortfall > 0 and headers.pop_front() is some(oldest) {
        shortfall -= oldest.size
        pool.release(oldest)
      }

      buffer = take refusal.buffer
      continue
    }

    pool.trim(edit header, 0, min(header.size, 1000))
    headers.push_back(header)
    return
  }
}

fn main() {
  var pool = Pool.new()
  pool.set_ceiling(1 << 20)
  headers = keep_headers(edit pool, 2000, _ => List.filled(65_536, u8('x')))
  Console.print("kept {headers.size} headers in {pool.bytes_held()} bytes")
}
```

It prints:

```text
kept 944 headers in 1008536 bytes
```

Leave plenty of room above the floor. With room for only one read, every read pays for a pass
through the pool, and for two if it's refused first. The loop gives up headers only once a read is
refused, so it's at its slowest just before that, and more so the more headers it has. Under 16 MiB,
it takes 3 s over 100,000 reads of 64 KiB. If those follow 400,000 reads of 40 bytes, it takes 10 to
17 s, though no one read takes 0.1 s.

## Speed
- **Cutting and joining** take time for each piece that they share, move or drop, and none for each
  byte. A split or an `append` moves only the side that has fewer pieces.
- **A write** finds its position by a binary search. Blocks that it copies get a buffer to
  themselves, so the next write there is in place. What lies before and after them stays shared,
  even if only with the rest of the same string. So a write can add two pieces, and it then shifts
  the pieces on the side that has fewer, at about 3 ns each. Working from either end avoids that.
- **Gathering** takes time for each byte and each piece, about as much as `to_list`, `adopt` and
  `release` together. A write to the copy is in place. A string of one chunk or none takes constant
  time and no memory.
- **A pass through every piece in the pool** is made by `usage`, `bytes_visible`, `compact`, `room`
  and `room_without`, and by a call that makes room or is refused. So measure and compact now and
  then, and not after each read, and free enough for many calls before you retry one. A call that
  fits under the ceiling makes no such pass, and what a pool once held doesn't slow one.

bench/main.stet gave these times on one core. Each is the median of three runs.

| Work | Time |
|-|-|
| Slice and release | 26 ns |
| Split, and join again | 38 ns |
| Write four bytes in place | 11 ns |
| The same, under a ceiling | 21 ns |
| Write a byte to each block of a shared string, from front to back | 1.5 µs each |
| The same, in a random order, for 64 MiB | 5 µs each |
| The same, in a random order, for 1 GiB | 87 µs each |
| Share, gather and release 15 bytes in two chunks | 100 ns |
| The same, for 16 KiB that came in reads of 1,460 bytes | 610 ns |
| The same, for a million bytes in 100,000 chunks | 3 ms |
| Read a random byte of a string of a million pieces | 1.1 µs |
| Compact 512 MiB in 8,192 buffers, with a survivor in each | 6 ms |
| Compact 512 MiB in 8 buffers, with a million survivors | 120 ms |
| Compact a million buffers of about 512 bytes | 160 ms |
| Ask for the room, among those 8,192 buffers or that million | 0.3 ms or 46 ms |
| Make room in those 8,192 buffers or that million | 10 ms or 570 ms |

Compacting 8,192 reads of 64 KiB took the process from 516 MiB resident to 37 MiB. Keeping 20 bytes
from each of 20,000 such reads, under a ceiling of 16 MiB, took 0.2 s and peaked at 21 MiB.

## Limits
**The process can take far more memory than the ceiling,** which counts only the buffers' bytes.
- Each piece takes memory that the ceiling doesn't count. One byte, joined to itself 23 times,
  peaked at 996 MiB with one byte held. A pass through the pool also makes a list of all the pieces.
- The pool's tables take about 60 bytes for each handle, and 80 for each buffer. They stay at their
  largest size, and are reused. After a million small strings have come and gone, an empty pool
  takes about 130 MiB.
- While a buffer is being compacted, its old and new memory both exist.
- A list doesn't count until you've adopted it.

**Compaction doesn't always free what it could, and isn't always quick.**
- An allowance below every buffer's visible size frees nothing, however much waste there is.
- An allowance limits the bytes copied, and not the time, since each call goes through the pool.
- Making room has no allowance, so one call may copy nearly as much as the ceiling.

**Copying for a write or a gather needs memory for both copies.** The bytes that a write replaced
stay in their buffer until that's compacted or freed, and a gather frees its old buffers only if
nothing else refers to them. Neither counts as room, so a record of over half the ceiling can't be
gathered from several reads. Joining can make a string far larger than the pool, and only a ceiling
stops you from gathering that.

**Cutting and rejoining the middle of a string of many pieces is quadratic.** 100,000 insertions
took 36 s or more.

**Lending copies in two cases,** though a buffer still stays put while it's lent.
- Built for JavaScript, each turn of lending and then writing copies the whole buffer, even in a
  pool that `main` holds.
- In a pool that a request or an isolated task makes for itself, a buffer is copied whole at each
  turn from writing to lending or back, and by its first loan. A loan holds a `Frozen`, and there
  Stet copies a value into and out of one.

## What is proved, and what is only tested
### Proved
These hold for any pool and any arguments, whenever a call returns or fails. The claims are at the
top of each call, and terms.stet defines their words. To rely on one, put a claim on your own
function that makes the call, as demo/claims/every_call.stet does for each.

**Strings give the answers that plain ones would.** That covers cutting, joining, reading, searching
and comparing, and a write changes just the bytes that you asked it to. A range fails with
`OutOfRange` just when it's outside its string. The failure has that range, and nothing changes. No
index, range or sum can panic, apart from the run-time checks below.

**Gathering leaves the same bytes in at most one chunk.** A string of two or more chunks gets a
buffer of just its size to itself, and the call needs and returns that size. For any other, nothing
changes and it returns zero.

**No call alters another handle or a loan.** Compacting and making room change no handle's bytes. A
loan reads the bytes that its handle had, and until it's given back, no call frees, compacts or
overwrites a buffer that it reads.

**The pool's counts are right.** `bytes_held` is the total size of the buffers, and `usage` and
`bytes_visible` count each visible byte once. A buffer has one reference for each piece in it, and
one that nothing sees has been freed. `handle_count` is the number of handles and loans that are
out, and no call leaves a hidden one behind.

**Only four calls can raise the memory held.** `adopt`, `copy_in` and `write` add just their need,
less what making room freed, and `gather` adds no more than that. A write adds at most its own size
plus 8,190, and an empty one makes no buffer. Cutting and joining make or change no buffer.

**Compaction keeps to its allowance, and takes the best buffers first.** It skips a buffer only if
that's lent, has nothing to free, or doesn't fit in what's left of the allowance after those that
are at least as good. A buffer that it moves ends up with just its visible size, and the `Savings`
count what was really moved and freed. No allowance takes it below the floor.

**The ceiling holds, and only you change it.** A call fails with `NoRoom` just when its need is more
than the room, and a ceiling is refused just when it's below the floor. Then nothing changes, and
the failure has the right numbers and the bytes that `adopt` was given. `room` is the ceiling less
the floor, and `room_without` is the same for a floor that takes those handles as released. A call
that fits leaves `room_made` as it is, and one that makes room leaves bytes to spare.

**Room is made in the order given above,** and goes no further than that says. `room_made` counts
just that work. This is proved of `set_ceiling`, and of the step that makes room for the other four
calls. It's only tested that `gather` compacts nothing outside that step.

### Only tested
The proofs are about values, so they don't see addresses, allocations or time, and what they say of
memory is only about `bytes_held`. tests/model.tests runs generated steps against plain lists, and
the tests cover these things too.

| What | Where |
|-|-|
| Adopting, cutting, joining, comparing and lending make no copy behind the scenes, so a loan reads the buffer's own memory. Limits gives the exceptions. | slices.tests, tests/tasks.tests |
| A write copies just the blocks that it touches, and none of a piece that has its buffer to itself. | tests/writes.tests |
| Gathering copies a string just once, and a join merges pieces that are adjacent. | tests/gather.tests |
| A refusal copies nothing, and a refused `adopt` hands back your list itself. A pool with plenty of room seldom has to make it. | tests/ceiling.tests |
| The read loop keeps the latest headers, loses none to a read that can never fit, and makes only a few passes for any read. `room_without` is the room that's left after a real release. | tests/read_loop.tests |
| Splitting, appending and compacting allocate little, and a string that gets shorter gives back the memory for its pieces. | tests/costs.tests |
| Many small writes, gathering many pieces and reading under a ceiling are quick, whatever the pool once held. | bench/stalls.stet, which test/no_stalls.sh runs |
| Freed memory is really reused, over 2 GiB of reads. | test/hoard.stet |
| A pool never refuses a handle of its own, and messages have the right wording. | tests/model.tests, slices.tests, tests/ceiling.tests |
| The two programs above print what's shown. | test/readme.sh |
| A new project with an empty cache can add the package with every claim proved, and release a program that relies on it. | test/added.sh, test/released.sh, slow/ |

### Checked at run time, or by the compiler
A call panics if:
- It's given a handle or a loan of another pool (tests/other_pool.tests tries every call).
- An allowance or a ceiling isn't a `Size`, from 0 to 2^56. Use `Size.of` on one from outside.
- A string or a pool would have more than 2^56 bytes or pieces, or a counter would overflow.

The compiler refuses a program that copies a handle, uses one after its release, drops a loan
without giving it back, or reads a loan's chunks after that (test/misuse.sh). The proofs rely on it.

## Working on the package
| Files | What they have |
|-|-|
| slices.stet, with its parts loans.stet, compaction.stet, ceiling.stet and terms.stet | The public calls, and their claims |
| rope.stet, with its parts chain.stet and writing.stet | One string, as a sequence of pieces |
| buffers.stet, slots.stet, roster.stet | The tables of buffers and strings, and which entries are in use |
| survey.stet, sightings.stet, plan.stet | Finding what's visible, packing it, and choosing the buffers to compact |
| proofs/ | The lemmas for the file of the same name |

NOTES.md has the rules that must always hold. After a change, run `stet prove --thorough` and
`stet test --thorough --scripts`. After changing a proof, run the scripts in slow/ by hand too.
`stet add` leaves out saved proofs, so none may take a long search.
