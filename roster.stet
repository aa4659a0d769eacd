// Gives out the indexes of a table, and lists those that are in use without going through the rest.

internal type Roster {
  // Every index that was ever given out, starting with the `count` that are in use.
  order: List<Size> = [],
  // Where each index is in `order`.
  places: List<Size> = [],
  pub readonly count: Size = 0,
}
  claim @count <= @order.size and @order.size == @places.size
  claim every place, index in @order { index < @places.size and @places[index] == place }
  claim every index, place in @places { place < @order.size and @order[place] == index }

internal fn Roster.new() -> Roster {
  claim result.limit() == 0 and result.count == 0

  Roster {}
}

// The indexes that are in use. Each of those below `count` is at its own place, so that going
// through them mostly goes through the table's memory in order, however they came and went.
internal fn Roster.in_use(self) -> [Size] {
  claim result == @members()

  @order[..@count]
}

// Where an index is among those that are in use. That may change when another comes or goes.
internal fn Roster.place_of(self, index: Int) -> Size {
  proved require @has(index)

  claim result == @place(index) and result < @count

  @places[index]
}

// Returns the index that was removed last, or else a new one at the end of the table.
internal fn Roster.add(edit self) -> Size {
  claim not (old self).has(result) and @count == old @count + 1
  claim result <= (old self).limit() and @limit() == max((old self).limit(), result + 1)
  claim every index: Int { @has(index) == ((old self).has(index) or index == result) }

  if @count == @order.size {
    @order.push(@count)
    @places.push(@count)
  }

  newest = @count
  index = @order[newest]
  @count += 1

  // Only these two can have come to be below `count` and away from their own places.
  if index < newest { @move(index, index) }
  if index != newest and @places[newest] < @count { @move(newest, newest) }
  index
}

internal fn Roster.remove(edit self, index: Int) {
  proved require @has(index)

  claim @count == old @count - 1 and @limit() == (old self).limit()
  claim every other: Int { @has(other) == ((old self).has(other) and other != index) }

  @count -= 1
  @move(index, @count)
}

// Puts an index at a place, and whichever was there where this one was.
inline fn Roster.move(edit self, index: Size, place: Size) {
  proved require index < @places.size and place < @order.size

  (other, other_place) = (@order[place], @places[index])
  (@order[other_place], @places[other]) = (other, other_place)
  (@order[place], @places[index]) = (index, place)
}

// The claims above are written in terms of these definitions, which are never compiled.

// The size of the table. Every index is below this.
internal spec fn Roster.limit(self) -> Int { @places.size }

internal spec fn Roster.has(self, index: Int) -> Bool {
  0 <= index < @places.size and @places[index] < @count
}

internal spec fn Roster.members(self) -> [Size] { @order[..@count] }

// An index that isn't in use has the place -1.
internal spec fn Roster.place(self, index: Int) -> Int {
  if @has(index) { @places[index] } else { -1 }
}

// A total over the table can leave out the entries that aren't in use, if they add nothing.
internal proof fn sum_over_members(roster: Roster, amount: fn(Int) -> Int) {
  require every index in 0..roster.limit() { roster.has(index) or amount(index) == 0 }

  claim roster.members().sum(index => amount(index))
    == range_list(0, roster.limit()).sum(index => amount(index))

  sum_over_first(roster, roster.count, amount)
}

proof fn sum_over_first(roster: Roster, count: Int, amount: fn(Int) -> Int) {
  require 0 <= count <= roster.count

  claim roster.order[..count].sum(index => amount(index))
    == range_list(0, roster.limit())
      .sum(index => if 0 <= roster.place(index) < count { amount(index) } else { 0 })

  if count > 0 {
    sum_over_first(roster, count - 1, amount)
    sum_differs_at(
      range_list(0, roster.limit()),
      roster.order[count - 1],
      index => if 0 <= roster.place(index) < count { amount(index) } else { 0 },
      index => if 0 <= roster.place(index) < count - 1 { amount(index) } else { 0 },
    )
  }
}
