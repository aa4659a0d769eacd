# Notes

## Open questions
None.

## Rules that must always hold
1. Compacting, making room and gathering never change the bytes that I see through any handle. A
   buffer that's lent to me stays put, and unchanged, until I return it.
2. Compaction never increases the memory held, never copies more than I allowed, and reports what
   it really saved.
3. A write changes just the bytes that I asked for, and never what another handle or a loan sees. It
   raises the memory held by no more than the bytes written plus 8,190, however large the string is
   and however it was cut and joined.
4. Cutting, joining and comparing give the answers that plain byte strings would, without copying
   any bytes.
5. A string that has been gathered is in at most one chunk.
6. A byte that several handles see is counted once, and a buffer that nobody sees is freed.
7. No position that I pass, however wild, makes a call panic.
8. Whenever a call returns or fails, the memory held is no more than the ceiling.
9. A call is refused for lack of room only if no compaction could have made it fit, and then nothing
   changes: no byte is written, and no buffer is moved.
10. Once room has been made, the call fits with bytes to spare: at least half of the room less the
    need, rounded down. A buffer that's more than half visible is compacted only if the better ones
    didn't free enough for that.
11. What a pool once held doesn't slow it now. Making room, being refused, asking for the room,
    measuring and compacting take time only for what's in it.
12. I can add the package to a new project with no claim left unproved. Whatever README.md calls
    proved is proved there, from just what adding the package gives me.

## Other rules
- If a write's end is beyond the largest Int, `OutOfRange` reports it as that Int.
- A handle or a loan of another pool panics before anything changes, unless its range is refused
  first. If the two pools drew the same id, it's still refused, unless one of the pool's own has the
  same slot and size. Then it's taken for that one.
- A join whose result would be too long panics before any string changes.
- A write goes through the pieces from front to back, and copies from one if its buffer has any
  other reference at that moment. That includes one that sees none of the written bytes. The blocks
  that it copies from one piece go together into one new buffer of just their size. A piece's last
  block may be shorter than the others.
- Compaction moves all of a buffer's survivors or none, and any saving counts, however small. If two
  buffers free as much for each byte copied, the one that frees more goes first. Of two with the
  same size and visible size, either may.
- Compaction doesn't grow the pool's tables.
- A string can be gathered while it's lent. The loan keeps the old buffers, and its own chunks.
- A gather's answer leaves out what making room copied.
- The totals of making room are Ints and not Sizes, since a busy server could free 2^56 bytes in a
  year or two.
