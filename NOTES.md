# Notes

## Open questions
- **Should a pool be able to take back what a stopped request held?** If a panic or a limit stops a
  task that owns a handle or a loan of a shared pool, it stays out until the pool goes, and a loan
  keeps its whole buffers. Stet's cleanups run after a stop, but can't be given a handle or a loan.
  The alternative is to release by a plain id too, which a cleanup could do, but then the compiler
  couldn't rule out a use after release.
- **Should a list's spare capacity count as memory held?** Stet doesn't reveal a list's capacity,
  and trimming it always copies. So `adopt` doesn't copy, and counts a buffer as its size. To keep a
  short read honest, adopt the whole buffer and `trim` the handle, or use `copy_in`. Otherwise the
  loss is silent: 4,000 lists of 64 KiB, truncated to 20 bytes, took 268 MiB and counted as 80,000
  bytes. The alternative is for `adopt` always to copy.
- **Does "memory held" include bookkeeping?** Here it means the bytes of the backing buffers. The
  tables of handles and buffers aren't counted. They're reused, and compaction doesn't grow them.
  But they never shrink: a pool that once had a million buffers still took 136 MiB when empty, and
  25 ms to compact. The alternative is for `compact` to drop their vacant ends.
- **May lending copy inside a request?** A loan holds a `Frozen`, so that it can be read while the
  pool changes. In a request, a pool task or an isolated task, Stet copies a value into and out of a
  `Frozen`, unless `main` holds the pool. So each turn from writing to lending, or back, copies the
  buffer: 8 ms for a round on 16 MiB. It still stays put while it's lent. The alternative is to
  read a loan through its pool, which then can't change during the read.
- **Should pools be told apart even if their `Random`s have the same seed?** A package has no other
  source of identity, so such pools share an id (see below). The alternative is for `Pool.new` to
  take an id from its caller.

## Rules that must always hold
1. Compaction never changes the bytes that I see through any handle.
2. Compaction never increases the memory held, never copies more than I allowed, and reports what
   it really saved.
3. A write changes just the bytes that I asked for, and never what another handle or a loan sees.
4. A buffer that's lent to me stays put, and unchanged, until I return it.
5. Cutting, joining and comparing give the answers that plain byte strings would, without copying
   any bytes.
6. A byte that several handles see is counted once, and a buffer that nobody sees is freed.
7. No position that I pass, however wild, makes a call panic.
8. One write raises the memory held by no more than the bytes written plus 8,190, however large the
   string is and however it was cut and joined.

## Other rules
- A call that fails with `OutOfRange` changes nothing. If a write's end is beyond the largest Int,
  it's reported as that Int.
- A handle or a loan of another pool panics before anything changes, unless its range is refused
  first. Two pools draw the same id from `Random`s with the same seed. Then a stray handle is still
  refused, unless one of the pool's own has the same slot and size, and it's taken for that one.
- Joining panics, before any string changes, if the result would have more than 2^56 bytes.
- Joining makes the two pieces at the seam into one if they're next to each other in one buffer.
- A write overwrites, and never grows a string. It goes through the pieces from front to back, and
  copies from one if its buffer has any other reference at that moment. That includes one that sees
  none of the written bytes, and another piece of the same string, such as an earlier write leaves.
- What it copies from a piece is the blocks that it writes to, together, into one new buffer of just
  their size. Blocks have 4,096 bytes, counted from the piece's own start, and the last may be
  shorter. What lies before and after them stays where it was. An empty write copies nothing.
- Compaction moves all of a buffer's survivors or none, into one buffer of just their size. It ranks
  buffers by bytes freed per byte copied, and a tie goes to the one that frees more. One that
  doesn't fit in what's left of the allowance is passed over. Any saving counts, however small. Of
  two buffers with the same size and visible size, either may go first.
- While one buffer is being compacted, its old and new memory both exist. Rule 2 is about what's
  held once the call returns.
- Lending any part of a buffer keeps all of that buffer in place.
