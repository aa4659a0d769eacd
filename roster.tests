test "the index that was removed last is given out first" {
  var roster = Roster.new()
  for index in 0..4 { expect roster.add() == index }
  roster.remove(0)
  roster.remove(2)
  expect roster.in_use().sorted() == [1, 3]
  expect List.filled_by(3, _ => roster.add()) == [2, 0, 4]
}

// A step removes one of the indexes that are in use, or adds one.
test "a roster lists just what's in use, each at its place" (steps: List<u8?>) {
  var roster = Roster.new(), expected = List<Size>()
  for step in steps {
    if step is some(pick) and not expected.is_empty() {
      roster.remove(expected.remove(Int(pick) % expected.size))
    } else {
      index = roster.add()
      expect not expected.has(index)
      expected.push(index)
    }

    expect roster.in_use().sorted() == expected[..].sorted()
    for place, index in roster.in_use() {
      expect roster.place_of(index) == place and (index == place or index >= roster.count)
    }
  }
}
