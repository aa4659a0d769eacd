// Lemmas for the claims in survey.stet.
part of survey

spec fn is_ascending(bounds: [Size]) -> Bool {
  every j in 0..bounds.size {
    every i in 0..j { bounds[i] <= bounds[j] }
  }
}

spec fn group_start(ends: [Size], n: Int) -> Int { ends.get(n - 1) else 0 }

spec fn is_sorted_from(group: [Sighting], unsorted: [Sighting]) -> Bool {
  is_in_order(group)
    and (every sighting in group { unsorted.has(sighting) })
    and every sighting in unsorted { group.has(sighting) }
}

// The survey takes the slots in the roster's order, so a slot's turn is its place there.
spec fn slot_at(slots: Slots, turn: Int) -> Int {
  if 0 <= turn < slots.roster.count { slots.roster.members()[turn] } else { -1 }
}

// Whether a group is all of pieces in a buffer, and has each one from this turn and index on.
spec fn lists_pieces_from(
  first_turn: Int,
  first_index: Int,
  group: [Sighting],
  slots: Slots,
  id: BufferId,
) -> Bool {
  (every sighting in group { is_sighting_of(sighting, slots, id) })
    and every slot in 0..slots.entries.size {
      turn = slots.roster.place(slot)
      every index, piece in slots.pieces(slot) {
        if piece.buffer == id
            and (turn > first_turn or (turn == first_turn and index >= first_index)) {
          lists(group, slot, index)
        }
      }
    }
}

// How many pieces of a buffer come before this turn and index.
spec fn pieces_before(turn: Int, index: Int, slots: Slots, id: BufferId) -> Int {
  slots.roster.members().first_items(max(turn, 0)).sum(slot => pieces_in(slots.pieces(slot), id))
    + pieces_in(slots.pieces(slot_at(slots, turn)).first_items(max(index, 0)), id)
}

// Whether each group has the pieces from this turn and index on, and a gap for just those before.
spec fn are_filled_from(
  turn: Int,
  index: Int,
  sightings: [Sighting],
  bounds: [Size],
  ends: [Size],
  buffers: Buffers,
  slots: Slots,
) -> Bool {
  bounds.size == ends.size and every n in 0..ends.size {
    bounds[n] == group_start(ends, n) + pieces_before(turn, index, slots, buffers.occupant(n))
      and bounds[n] <= ends[n] <= sightings.size
      and lists_pieces_from(turn, index, sightings[bounds[n]..ends[n]], slots, buffers.occupant(n))
  }
}

proof fn nothing_is_filled(sightings: [Sighting], ends: [Size], buffers: Buffers, slots: Slots) {
  require slots.is_sound(), every end in ends { end <= sightings.size }
  require every n, end in ends {
    end == group_start(ends, n) + slots.references_to(buffers.occupant(n))
  }

  claim are_filled_from(slots.roster.count, 0, sightings, ends, ends, buffers, slots)

  prove every id: BufferId {
    pieces_before(slots.roster.count, 0, slots, id) == slots.references_to(id)
  } by {
    sum_over_members(slots.roster, slot => pieces_in(slots.pieces(slot), id))
  }
}

proof fn next_turn(
  turn: Int,
  sightings: [Sighting],
  bounds: [Size],
  ends: [Size],
  buffers: Buffers,
  slots: Slots,
) {
  spec end = slots.pieces(slot_at(slots, turn)).size

  require 0 <= turn < slots.roster.count
  require are_filled_from(turn + 1, 0, sightings, bounds, ends, buffers, slots)

  claim are_filled_from(turn, end, sightings, bounds, ends, buffers, slots)
}

proof fn piece_is_counted(slots: Slots, turn: Int, index: Int) {
  spec pieces = slots.pieces(slot_at(slots, turn))

  require 0 <= index < pieces.size

  spec id = pieces[index].buffer
  claim slots.references_to(id) > 0 and pieces_before(turn, index + 1, slots, id) > 0
}

proof fn one_more_is_filled(
  turn: Int,
  sighting: Sighting,
  old_sightings: [Sighting],
  old_bounds: [Size],
  sightings: [Sighting],
  bounds: [Size],
  ends: [Size],
  buffers: Buffers,
  slots: Slots,
) {
  spec (slot, index) = (sighting.slot, sighting.index)

  require slot == slot_at(slots, turn), index < slots.pieces(slot).size, is_ascending(ends)
  require are_filled_from(turn, index + 1, old_sightings, old_bounds, ends, buffers, slots)

  spec id = slots.pieces(slot)[index].buffer
  spec place = buffers.place(id)

  require is_sighting_of(sighting, slots, id), 0 <= place < ends.size, bounds.size == ends.size
  require every n, bound in bounds { bound == old_bounds[n] - Int(n == place) }
  require sightings == old_sightings.with_item_at(bounds[place], sighting)

  claim are_filled_from(turn, index, sightings, bounds, ends, buffers, slots)

  prove every n in 0..ends.size { (buffers.occupant(n) == id) == (n == place) }
  prove every n in 0..ends.size {
    pieces_before(turn, index + 1, slots, buffers.occupant(n))
        == pieces_before(turn, index, slots, buffers.occupant(n)) + Int(n == place)
      and pieces_before(turn, index, slots, buffers.occupant(n)) >= 0
  }

  prove every n in 0..ends.size {
    sightings[bounds[n]..ends[n]]
      == (if n == place { [sighting] } else { [] }) + old_sightings[old_bounds[n]..ends[n]]
  }
}

proof fn sorting_loses_nothing(
  group: [Sighting],
  unsorted: [Sighting],
  slots: Slots,
  id: BufferId,
) {
  require slots.is_sound()

  claim if is_sorted_from(group, unsorted) and lists_pieces_from(0, 0, unsorted, slots, id) {
    is_survey_of(group, slots, id)
  }
}
