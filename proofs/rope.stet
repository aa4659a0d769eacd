// Lemmas for the claims in rope.stet.
part of rope

// Positions wrap, but no string is long enough for their differences to.
proof fn positions_count_bytes(rope: Rope, index: Int) {
  require rope.is_sound(), size_of(rope.pieces()) <= max_size, index < rope.pieces().size

  claim if rope is :chain(links) and index >= 0 {
    links.items()[index].position -% links.items()[0].position == size_of(rope.pieces()[..index])
      and links.items()[index].end() -% links.items()[0].position
        == size_of(rope.pieces()[..index + 1])
  }

  if index > 0 { positions_count_bytes(rope, index - 1) }
}
