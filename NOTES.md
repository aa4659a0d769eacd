# Notes

## Open questions
None.

## Rules that must always hold
1. Compaction never changes the bytes that I see through any handle.
2. Compaction never increases the memory held, never copies more than I allowed, and reports what
   it really saved.
3. A write changes just the bytes that I asked for, and never what another handle or a loan sees.
4. A buffer that's lent to me stays put, and unchanged, until I return it.
5. Cutting, joining and comparing give the answers that plain byte strings would, without copying
   any bytes.
6. A byte that several handles see is counted once, and a buffer that nobody sees is freed.
7. No position that I pass, however wild, makes a call panic.
8. One write raises the memory held by no more than the bytes written plus 8,190, however large the
   string is and however it was cut and joined.
9. Whenever a call returns or fails, the memory held is no more than the ceiling.
10. A call is refused for lack of room only if no compaction could have made it fit, and then
    nothing changes: no byte is written, and no buffer is moved.
11. Making room never changes the bytes that a handle sees, and never moves a lent buffer.
12. A string that has been gathered has the same bytes as before, in at most one chunk.
13. Gathering never changes the bytes that another handle sees.
14. Once room has been made, the call fits with bytes to spare: at least half of the room less the
    need, rounded down.
15. Making room compacts a buffer that's more than half visible only if the better ones didn't free
    enough for that.
16. What a pool once held doesn't slow it now. Making room, being refused, asking for the room,
    measuring and compacting take time only for what's in it.
17. I can add the package to a new project with no claim left unproved. Whatever README.md calls
    proved is proved there, from just what adding the package gives me.

## Other rules
- README.md's read loop gives up headers only once a read is refused, however slow it gets before.
- A call that fails with `OutOfRange` changes nothing. If a write's end is beyond the largest Int,
  it's reported as that Int.
- A handle or a loan of another pool panics before anything changes, unless its range is refused
  first.
- `Pool.new` takes no id, so two pools draw the same one from `Random`s with the same seed. Then a
  stray handle is still refused, unless one of the pool's own has the same slot and size, and it's
  taken for that one.
- There's no release by id, so that the compiler can rule out a use after release. If a task is
  stopped while it owns a handle or a loan, that stays out until the pool goes, and a loan keeps its
  whole buffers.
- `adopt` doesn't copy. It counts a buffer as its list's size, and not its spare capacity, which
  Stet doesn't reveal.
- Memory held means the buffers' bytes. The tables of handles and buffers aren't counted. They stay
  at their largest size and are reused, and compaction doesn't grow them.
- Lending may copy in a pool that a request or an isolated task makes for itself. A loan holds a
  `Frozen`, so that it can be read while the pool changes, and there Stet copies a value into and
  out of one. So each turn from writing to lending, or back, copies the buffer. It still stays put
  while it's lent.
- Joining panics, before any string changes, if the result would have more than 2^56 bytes.
- Joining makes the two pieces at the seam into one if they're next to each other in one buffer.
- A write overwrites, and never grows a string. It goes through the pieces from front to back, and
  copies from one if its buffer has any other reference at that moment. That includes one that sees
  none of the written bytes, and another piece of the same string, such as an earlier write leaves.
- What it copies from a piece is the blocks that it writes to, together, into one new buffer of just
  their size. Blocks have 4,096 bytes, counted from the piece's own start, and the last may be
  shorter. What lies before and after them stays where it was. An empty write copies nothing.
- Compaction moves all of a buffer's survivors or none, into one buffer of just their size. It ranks
  buffers by bytes freed per byte copied, and a tie goes to the one that frees more. One that
  doesn't fit in what's left of the allowance is passed over. Any saving counts, however small. Of
  two buffers with the same size and visible size, either may go first.
- While one buffer is being compacted, its old and new memory both exist. Rule 2 is about what's
  held once the call returns.
- Lending any part of a buffer keeps all of that buffer in place.
- Gathering copies a string of two or more chunks into one new buffer of just its size, even if they
  all lay in one buffer, and lets go of the old ones. It leaves any other string as it is, however
  little of its buffer that sees and whoever shares it, and answers zero.
- A string can be gathered while it's lent. The loan keeps the old buffers, and its own chunks.
- The floor is what the pool would hold if every buffer that isn't lent were compacted, and the room
  is the ceiling less the floor. A ceiling below the floor is refused, and the old one stays.
- `adopt` and `copy_in` need their size, and a write or a gather needs just what it copies. The
  bytes that it's about to replace aren't room. A write's range is checked before its need. A
  gather's answer leaves out what making room copied.
- Room is made only when the memory held plus the need is over the ceiling, or a new ceiling is
  below the memory held. Every buffer that isn't lent and is at most half visible is compacted, and
  then others in compaction's order until rule 14 is met. There's no allowance.
- A refused `adopt` hands its list back inside the failure, so a call that isn't refused is written
  as it always was. The pool never copies it, but Stet does if that failure leaves a shared pool for
  a request or an isolated task.
- The totals of making room leave out `compact`, and outlast the ceiling. They're Ints and not
  Sizes, since a busy server could free 2^56 bytes in a year or two.
