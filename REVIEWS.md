# Reviews

## 2027-01-07, of commit 4266053
I found two bugs. In each, a pool under a ceiling takes minutes over work that needs less than a
second. I found no wrong byte, wrong count or panic.

### What I tried
I added the package to a separate project, and ran programs made by `stet build`.
- Both of README.md's examples.
- 8 million random calls against plain lists, with positions at the edges of blocks and strings,
  wild positions, strings joined to themselves, loans, and ceilings at the floor and a byte to
  either side. About 120,000 of them were refused for lack of room.
- A string of a million pieces, built from the front, overwritten, lent and cut from both ends. A
  million buffers that tie in compaction, and a million handles to the same bytes.
- A million reads gathered into frames of 16 KiB under a ceiling, and loans from a shared pool to
  isolated tasks.
- Read loops under a ceiling, changing one number at a time and comparing the times.

### Bug 1: reads that are more than half full take minutes under a ceiling, with plenty of room
**Input.** Packets of 1,460 bytes arrive in buffers of 2,048. Each is adopted whole and trimmed, as
README.md advises.

```stet
var pool = Pool.new(), kept = List<Handle>()
pool.set_ceiling(256 << 20)
for _ in 0..160_000 {
  var packet = pool.adopt(List.filled(2048, u8(1)))
  pool.trim(edit packet, 0, 1460)
  kept.push(packet)
}
```

**Right answer.** It should take seconds at most. Only 147 MB has to be copied, and the room never
falls below 34 MB, which is 17,000 reads. README.md's advice for avoiding a pass on every read is to
"leave plenty of room above the floor", and this does. The same reads take 0.12 s with no ceiling,
and 0.17 s if I call `compact` myself whenever the next one wouldn't fit.

**What it did.** It took **318 s**. Each of the last 28,928 reads made room, at about 11 ms a read.
The buffers that it compacted agree with NOTES.md, so only the time is wrong.

It doesn't wear off, and one byte decides it. Take a ceiling of 16 MiB and 100,000 such reads, and
keep only the latest 10,000:

| Trimmed to | Room at the end | Reads that made room | Time |
|-|-|-|-|
| 1,024 | 6.5 MB | 15 | 0.1 s |
| 1,025 | 6.5 MB | 34,397 | 15 s |
| 1,460 | 2.2 MB | 58,499 | 21 s |

### Bug 2: after one burst of small strings, a nearly empty pool stays 400 times slower
**Input.**
1. Set a ceiling of 1 MiB.
2. Call `copy_in("x")` a million times, and then release them all. The pool is now empty.
3. 100,000 times, adopt 65,536 bytes and trim them to 20. Keep the latest 100, and release the rest.

**Right answer.** Step 3 should take about 0.3 s, as it does without step 2. README.md says that
making room, being refused and `room()` go through "every piece in the pool", and there are never
more than 100. It says that the tables stay at their largest size, but gives only a cost in memory
for that. A sender of tiny messages can cause the burst, and the ceiling doesn't stop it.

**What it did.** Step 3 took **135 s**, with the same totals from `room_made`. Afterward, with no
handle out and no byte held, each `room()` took 20 ms, against 1 µs without step 2.

### Gaps for the owner to decide
I tried each of these, and they could hurt a user. README.md or NOTES.md names all of them, except
the cost of a piece.
- **The process can take hundreds of times the ceiling.** Under one of 1 MiB:
  - 10,000 reads of 64 KiB, each truncated to 20 bytes before `adopt`, took 628 MiB. The pool said
    that it held 200,000 bytes, and `compact` freed nothing.
  - One string made of a million reads of one byte took 121 MiB.
  - One byte, joined to itself 23 times, peaked at 754 MiB with `bytes_held` at 1. README.md gives
    the cost of a handle and of a buffer, but not of a piece.
- **A record of more than half the ceiling can never be gathered,** if it came in several reads.
  Under 1 MiB, 400 reads of 1,460 bytes are refused with a need of 584,000 and room of 464,576,
  though the pool has nothing else to release. This is the open question in NOTES.md.
- **With no ceiling, gathering has no limit.** 1 MiB, joined to itself ten times, gathers to 1 GiB.
- **A loan whose task panics keeps its buffer for good.** A loan of 20 bytes left 65,536 held after
  `compact`. Under a ceiling, each such loan takes that room away.
- **Pools that draw the same id read each other's handles without warning.** With a fixed `Random`,
  one pool's handle to "heron" read as "egret" in the other.
- **Lending copies in a pool that an isolated task makes.** 100 turns of lending 64 MiB and writing
  one byte took 4 s there, and 15 ms outside.

## 2027-01-07, second review, of commit 4dba56b
I looked where the review above didn't, and found two more bugs. Each takes about a minute and a
half over work that needs less than a second. I found no wrong byte, wrong count or panic. The code
hasn't changed since that review, so its bugs and gaps are still open.

### What I tried
I added the package to a separate project. Times are from `stet build`.
- README.md's read loop once the pool is full, and with reads of mixed sizes.
- The same 100,000 random steps against plain lists in five builds: development, plain, release,
  JavaScript and Wasm. All five agreed.
- One locked pool under a tight ceiling, with four cores running 200,000 isolated tasks that adopt,
  lend, write and compact. Every loan read the right bytes, and the pool ended empty.
- Adopting real short reads from a socket and from standard input. They hid no spare capacity.
- Whether the process really shrinks after `compact`, for reads of 1,500 bytes to 8 MiB. It did.
- A buffer of 5 GiB, with writes and survivors across 2^31 and 2^32, and a string of 2^50 bytes.
- Ways to copy a handle, change one from a task that may be stopped, or drop a loan that's in a
  container or on a path that fails. The compiler refused each.

### Bug 3: in README.md's read loop, one large read after many small ones stalls for 98 s
**Input.** Run `keep_headers` from "A ceiling", under that section's ceiling of 16 MiB. `receive`
returns 400,000 reads of 40 bytes, and then one of 1 MiB.

**Right answer.** It should take well under a second. README.md warns that a read pays for two
passes through the pool if it's refused first, but not for thousands. Giving up the same headers all
at once leaves the same 393,217 handles, and the whole run then takes 0.06 s. Callers will copy this
loop, and whoever sends the data chooses the sizes.

**What it did.** The last read was refused 6,784 times, and took **98 s**. It needn't be that large:
after 419,430 reads of 40 bytes, which fill the pool, a single read of 64 KiB took 25 s.

### Bug 4: built for JavaScript, each turn of lending and writing copies the whole buffer
**Input.** Build this with `stet build --js`, and run it with Node.

```stet
var pool = Pool.new()
var big = pool.adopt(List.filled(64 << 20, u8(1)))
for n in 0..2000 {
  pool.give_back(pool.lend(big))
  pool.write(edit big, n, "x")
}
```

**Right answer.** It should take milliseconds. The pool is `main`'s, the loan is back, and the piece
has its buffer to itself, so README.md says that the write "just overwrites". README.md and NOTES.md
allow a copy only in a pool that a request or an isolated task makes, and neither rules out
JavaScript. The native build takes 0.2 ms, and JavaScript takes 3 ms without the loans.

**What it did.** It took **87 s**, or 44 ms for each byte written. A Wasm build isn't affected.

### More gaps for the owner to decide
I tried each of these, and they could hurt a user. README.md or NOTES.md names the rule behind each.
- **README.md's read loop is slow for good once it's full,** even if the reads are all one size. It
  never leaves the room that README.md advises. Under 16 MiB, 16,000 reads of 64 KiB took 0.2 s, and
  100,000 took 87 s.
- **That loop gives up everything for a read that can never fit.** One of 17,000,000 bytes under
  16 MiB made it release all 16,000 headers before it failed.
- **One write during a loan makes later writes copy, though nobody else has the string.** I lent
  256 MiB, wrote one byte at 5,000, and gave the loan back. A million scattered writes of a byte
  then took the pool to 512 MiB, where it otherwise stays at 256. With that first byte at
  100,000,000 and 16 MiB of room, overwriting the whole string was refused: it needed 100 MB.
- **Making room can take the process to nearly twice the ceiling.** Under 272 MiB, I split a buffer
  of 256 MiB into records of 4 KiB, and wrote a byte to each. The process peaked at 516 MiB.
- **Editing the middle of a string is quadratic.** 100,000 insertions at random places in 1 MiB, by
  `split_off` and `append`, took 106 s. A plain list, which moves the bytes, took 1.4 s.
- **A small allowance can free nothing, and doesn't say why.** With 5,000 bytes kept from each of
  4,000 reads of 64 KiB, `compact(4096)` reports no savings, just as for a pool with no waste. It
  leaves 262 MB held for 20 MB visible.
- **An allowance doesn't limit the time.** With 20 bytes kept from each of 400,000 reads, calling
  `compact(4096)` until it freed nothing took 36 s. With a large allowance, it took under 0.4 s.
