// Lemmas for the claims in survey.stet.
part of survey

spec fn is_ascending(bounds: [Size]) -> Bool {
  every j in 0..bounds.size {
    every i in 0..j { bounds[i] <= bounds[j] }
  }
}

spec fn group_start(ends: [Size], n: Int) -> Int { ends.get(n - 1) else 0 }

spec fn is_sorted_from(group: [Sighting], unsorted: [Sighting]) -> Bool {
  is_in_order(group)
    and (every sighting in group { unsorted.has(sighting) })
    and every sighting in unsorted { group.has(sighting) }
}

// How many pieces of a buffer come before this slot and index.
spec fn pieces_before(slot: Int, index: Int, slots: Slots, id: BufferId) -> Int {
  slots.entries.first_items(max(slot, 0)).sum(entry => pieces_in(entry.rope.pieces(), id))
    + pieces_in(slots.pieces(slot).first_items(max(index, 0)), id)
}

// Whether each group has the pieces from this slot and index on, and just room for those before.
spec fn are_filled_from(
  slot: Int,
  index: Int,
  sightings: [Sighting],
  bounds: [Size],
  ends: [Size],
  slots: Slots,
) -> Bool {
  bounds.size == ends.size and every n in 0..ends.size {
    bounds[n] == group_start(ends, n) + pieces_before(slot, index, slots, BufferId(n))
      and bounds[n] <= ends[n] <= sightings.size
      and lists_pieces_from(slot, index, sightings[bounds[n]..ends[n]], slots, BufferId(n))
  }
}

proof fn piece_has_room(slots: Slots, slot: Int, index: Int) {
  require 0 <= index < slots.pieces(slot).size

  spec id = slots.pieces(slot)[index].buffer
  claim slots.references_to(id) > 0 and pieces_before(slot, index + 1, slots, id) > 0
}

proof fn one_more_is_filled(
  sighting: Sighting,
  old_sightings: [Sighting],
  old_bounds: [Size],
  sightings: [Sighting],
  bounds: [Size],
  ends: [Size],
  slots: Slots,
) {
  spec (slot, index) = (sighting.slot, sighting.index)

  require index < slots.pieces(slot).size, is_ascending(ends)
  require are_filled_from(slot, index + 1, old_sightings, old_bounds, ends, slots)

  spec id = slots.pieces(slot)[index].buffer

  require is_sighting_of(sighting, slots, id), 0 <= Int(id) < ends.size, bounds.size == ends.size
  require every n, bound in bounds { bound == old_bounds[n] - Int(n == Int(id)) }
  require sightings == old_sightings.with_item_at(bounds[Int(id)], sighting)

  claim are_filled_from(slot, index, sightings, bounds, ends, slots)

  prove every n in 0..ends.size {
    pieces_before(slot, index + 1, slots, BufferId(n))
        == pieces_before(slot, index, slots, BufferId(n)) + Int(n == Int(id))
      and pieces_before(slot, index, slots, BufferId(n)) >= 0
  }

  prove every n in 0..ends.size {
    sightings[bounds[n]..ends[n]]
      == (if n == Int(id) { [sighting] } else { [] }) + old_sightings[old_bounds[n]..ends[n]]
  }
}

proof fn sorting_loses_nothing(
  group: [Sighting],
  unsorted: [Sighting],
  slots: Slots,
  id: BufferId,
) {
  claim if is_sorted_from(group, unsorted) and lists_pieces_from(0, 0, unsorted, slots, id) {
    is_survey_of(group, slots, id)
  }
}
