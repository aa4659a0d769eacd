# slices
Reference-counted byte strings that split and join without copying, and a compactor that finds small
survivors keeping large buffers alive. If you keep twenty bytes from each large read, it gets you
the rest of the memory back.

Add it to a Stet project with `stet add PATH/TO/slices local/slices`, and put `may use Random` below
its entry in package.stet. Each pool draws one number, to tell its handles from another's. Then:

```stet
import local/slices { Pool }

fn main() {
  var pool = Pool.new()
  var message = pool.adopt(List.filled(65_536, u8('x')))  // Such as a network read.
  id = pool.split_to(edit message, 20)
  pool.release(message)
  Console.print("{pool.bytes_visible()} of {pool.bytes_held()}")  // 20 of 65536

  Console.print("{pool.compact(4096)}")  // freed 65,516 bytes by copying 20 from 1 buffer
  Console.print(pool.to_list(id).utf8_lossy())  // The same twenty bytes.
  pool.release(id)
}
```

demo/main.stet does this with 4,000 reads and a loan. Build it with
`stet build demo/main.stet -o tmp/demo`, and run `tmp/demo`.

## Calls
A `Pool` owns the buffers, and a `Handle` is one string in it, made of one or more *pieces* of
buffers. `handle.size` is its length. Everything else is a method of the pool.

| Call | What it does |
|-|-|
| `adopt(list)`, `copy_in(bytes)` | Makes a string, from your list itself or from a copy. |
| `share(h)`, `slice(h, start, end)` | Returns a new handle to all or part of a string. |
| `trim(edit h, start, end)` | Narrows a string. |
| `split_to(edit h, at)`, `split_off(edit h, at)` | Cuts off the front or the back, and returns it. |
| `join(a, b)`, `append(edit a, b)` | Joins two strings, as a new handle or by using up `b`. |
| `compare(a, b)`, `equals(a, b)`, `equals_bytes(h, bytes)` | Compares byte by byte. |
| `get(h, at)`, `find(h, byte)`, `chunks(h)` | Reads in place. |
| `to_list(h)` | Copies a string out. |
| `write(edit h, at, bytes)` | Overwrites bytes, first copying any shared piece that it touches. |
| `lend(h)`, `give_back(loan)` | In between, `loan.chunks()` reads the buffers directly, while the pool is free to change. |
| `release(h)` | Gives up a handle. A buffer is freed with its last reference. |
| `bytes_held()`, `bytes_visible()`, `usage()` | Measures the pool, or each buffer. Overlaps count once. |
| `compact(allowance)` | Copies at most that many bytes out of the buffers that free the most per byte, and returns the `Savings`. |

- **Release every handle.** One that's only dropped keeps its bytes until the pool goes.
  `handle_count()` shows such a leak.
- **Don't truncate a list before you adopt it.** The pool can't see spare capacity. Adopt the whole
  buffer, and `trim` the handle.
- A range outside a string fails with `OutOfRange`.

## Speed
Cutting and joining take time for each piece that they share, move or drop, and none for each byte.
`usage`, `bytes_visible` and `compact` go through every piece in the pool, so call them now and
then, and not after each read. bench/main.stet gave these times on one core:

| Work | Time |
|-|-|
| Slice and release | 22 ns |
| Split, and join again | 40 ns |
| Read a random byte of a string of a million pieces | 1.2 µs |
| Compact 512 MiB in 8,192 buffers, with a survivor in each | 10 ms |
| Compact 512 MiB in 8 buffers, with a million survivors | 120 ms |
| Compact a million buffers of about 512 bytes | 250 ms |

In a release build, compacting those 8,192 reads took the process from 518 MiB resident to 28 MiB.

## How far you can trust it
**Proved,** for calls that return:
- Given the ranges that are seen in a buffer, its visible size counts each of their bytes once.
- Packing a buffer keeps the bytes of each of those ranges, at the place that it reports. The packed
  buffer has just the visible size, so it's never larger.
- The buffers chosen for compaction cost no more than the allowance in total, and no candidate is
  left out that the rest of the allowance would have paid for.

**Only tested,** mostly against plain lists over generated steps (tests/model.tests):
- Finding a buffer's ranges, and pointing each handle at its packed bytes. So the whole rule that
  compaction changes no handle's bytes rests on tests too, as do the bytes that it really copies and
  the savings that it reports.
- That the best buffers go first, and that lent ones are passed over.
- Cutting, joining, comparing and reference counting, and that they copy no bytes.
- That a write alters no other handle or loan.
- That freed memory is really reused, over 2 GiB of reads (test/hoard.stet).

**Checked at run time,** with a panic: a handle is used only with its own pool, and compaction only
ever replaces a buffer that isn't lent, with a smaller one.

**Refused by the compiler:** copying a handle, using one after its release, and dropping a loan
without giving it back.
