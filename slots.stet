// The table of a pool's strings. Each handle and each loan has a slot in it.
import ./rope { Rope }

internal type Holder = nobody | handle | loan
internal data Slot { holder: Holder, rope: Rope }

// The pool edits the ropes in place.
internal type Slots { pub entries: List<Slot> = [], vacant: List<Size> = [] }

internal fn Slots.new() -> Slots { Slots {} }

internal fn Slots.used_count(self) -> Size { @entries.size - @vacant.size }

// Whether a slot has this holder, and a string of this size.
internal fn Slots.has(self, slot: Size, holder: Holder, size: Size) -> Bool {
  @entries.get(slot) is some(entry) and entry.holder == holder and entry.rope.size() == size
}

internal fn Slots.add(edit self, holder: Holder, take rope: Rope) -> Size {
  if @vacant.pop() is some(slot) {
    @entries[slot] = Slot { holder, rope: take rope }
    return slot
  }

  @entries.push(Slot { holder, rope: take rope })
  @entries.size - 1
}

internal fn Slots.remove(edit self, slot: Size) -> Rope {
  @vacant.push(slot)
  edit entry = @entries[slot]
  entry.holder = :nobody
  replace(edit entry.rope, :empty)
}
