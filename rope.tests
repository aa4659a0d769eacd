fn rope_of(edit buffers: Buffers, parts: [Str]) -> Rope {
  var rope = Rope.empty
  for part in parts {
    piece = buffers.add(copy part.bytes)
    rope.append(edit buffers, :single(piece))
  }

  rope
}

fn Rope.parts(self, buffers: Buffers) -> List<Text> {
  List.filled_by(@piece_count(), index => buffers.view(@piece(index)).utf8_lossy())
}

test "every range can be sliced out, or left by dropping the rest" {
  start = each(0..=6)
  end = each(start..=6)
  var buffers = Buffers.new()
  var rope = rope_of(edit buffers, ["ab", "c", "def"])
  sliced = rope.slice(edit buffers, start, end - start)
  expect sliced.parts(buffers).join("") == "abcdef"[start..end]

  rope.drop_front(edit buffers, start)
  rope.drop_back(edit buffers, 6 - end)
  expect rope.parts(buffers) == sliced.parts(buffers) and rope.size() == end - start

  rope.release(edit buffers)
  sliced.release(edit buffers)
  expect buffers.count() == 0
}

test "a rope that's cut anywhere and joined again has its old pieces" {
  at = each(0..=7)
  var buffers = Buffers.new()
  var rope = rope_of(edit buffers, ["ab", "c", "de", "fg"])
  back = rope.slice(edit buffers, at, 7 - at)
  rope.drop_back(edit buffers, 7 - at)
  rope.append(edit buffers, back)
  expect rope.parts(buffers) == ["ab", "c", "de", "fg"]
  expect rope.locate(4) == (2, 1)

  rope.release(edit buffers)
  expect buffers.count() == 0
}

// No generated test would stream this many bytes, so it starts just short of the limit.
test "bytes are still found after a chain's positions wrap around" {
  var buffers = Buffers.new()
  var rope = rope_of(edit buffers, ["ab", "cd"])
  if edit rope is :chain(Chain { links, .. }) {
    for index in 0..2 { links[index].position += Int.max_value() - 2 }
  }

  more = rope_of(edit buffers, ["ef"])
  rope.append(edit buffers, more)
  for at in 0..6 { expect rope.locate(at) == (at / 2, at % 2) }
  expect rope.size() == 6
}

test "a rope can be built from its back" {
  var buffers = Buffers.new(), rope = Rope.empty
  for part in ["def", "c", "ab"] { rope.push_front(buffers.add(copy part.bytes)) }
  expect rope.parts(buffers) == ["ab", "c", "def"] and rope.locate(4) == (2, 1)
}
