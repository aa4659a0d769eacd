// Finding the pieces that lie in each buffer.
import ./buffers { BufferId, Buffers, pieces_in }
import ./sightings { Sighting }
import ./slots { Slots }

part proofs/survey

// Every piece in a pool, grouped by buffer, and in order of their starts within each group. It's
// made afresh each time, so that cutting and joining have no index to keep up.
internal type Survey {
  sightings: List<Sighting>,
  // The group of buffer n is from bounds[n] up to bounds[n + 1].
  bounds: List<Size>,
}

// This is a counting sort, whose counts are the buffers' reference counts. Each bound starts at the
// end of its group, and moves down as the group is filled.
internal fn Survey.new(buffers: Buffers, slots: Slots) -> Survey {
  proved require every id: BufferId { buffers.reference_count(id) == slots.references_to(id) }
  proved require slots.lie_within(buffers)

  claim result.covers(buffers, slots)

  var bounds = group_ends(buffers)
  spec ends = bounds
  var sightings =
    List.filled(bounds[buffers.id_limit()], Sighting { start: 0, end: 0, slot: 0, index: 0 })
  for slot, entry in reverse slots.entries {
    invariant are_filled_from(slot, 0, sightings, bounds, ends, slots)

    for index in reverse 0..entry.rope.piece_count() {
      invariant are_filled_from(slot, index, sightings, bounds, ends, slots)

      spec (old_sightings, old_bounds) = (sightings, bounds)
      piece = entry.rope.piece(index)
      proof piece_has_room(slots, slot, index)
      edit bound = bounds[Int(piece.buffer)]
      bound -= 1
      sighting = Sighting { start: piece.start, end: piece.end(), slot, index }
      sightings[bound] = sighting
      proof one_more_is_filled(sighting, old_sightings, old_bounds, sightings, bounds, ends, slots)
    }
  }

  prove every n in 0..buffers.id_limit() { bounds[n + 1] == ends[n] }
  var survey = Survey { sightings, bounds }
  spec unsorted = survey
  survey.sort_groups()
  prove every id: BufferId {
    if buffers.has_entry(id) { is_survey_of(survey.group(id), slots, id) }
  } by {
    sorting_loses_nothing(survey.group(id), unsorted.group(id), slots, id)
  }

  survey
}

internal fn Survey.of(self, id: BufferId) -> [Sighting] {
  proved require @has_group(id)

  claim result == @group(id)

  @sightings[@bounds[Int(id)]..@bounds[Int(id) + 1]]
}

// Returns where each buffer's group ends, and then the total once more.
fn group_ends(buffers: Buffers) -> List<Size> {
  claim result.size == buffers.id_limit() + 1 and is_ascending(result)
  claim every n, end in result {
    end == group_start(result, n) + buffers.reference_count(BufferId(n))
  }

  var ends = List<Size>(), total: Size = 0
  for id in 0..buffers.id_limit() {
    invariant ends.size == id and total == group_start(ends, id) and is_ascending(ends)

    total = Size.of(total + buffers.references(BufferId(id))) else panic("the pieces fit in memory")
    ends.push(total)
  }

  ends.push(total)
  ends
}

fn Survey.sort_groups(edit self) {
  proved require is_ascending(@bounds) and every bound in @bounds { bound <= @sightings.size }

  claim @bounds == old @bounds and @sightings.size == old @sightings.size
  claim every n in 0..@bounds.size - 1 {
    is_sorted_from(@group(BufferId(n)), (old self).group(BufferId(n)))
  }

  for id in 0..@bounds.size - 1 {
    invariant @sightings.size == old @sightings.size
      and (@bounds.size == 0 or @sightings[@bounds[id]..] == (old @sightings)[@bounds[id]..])
    invariant every n in 0..id {
      is_sorted_from(@group(BufferId(n)), (old self).group(BufferId(n)))
    }

    @sightings[@bounds[id]..@bounds[id + 1]].sort_by_int(sighting => sighting.start)
  }
}

// The claims above are written in terms of these definitions, which are never compiled.

internal spec fn Survey.has_group(self, id: BufferId) -> Bool {
  0 <= Int(id) < @bounds.size - 1 and @bounds[Int(id)] <= @bounds[Int(id) + 1] <= @sightings.size
}

internal spec fn Survey.group(self, id: BufferId) -> [Sighting] {
  if @has_group(id) { @sightings[@bounds[Int(id)]..@bounds[Int(id) + 1]] } else { [] }
}

internal spec fn Survey.covers(self, buffers: Buffers, slots: Slots) -> Bool {
  every id: BufferId {
    if buffers.has_entry(id) { @has_group(id) and is_survey_of(@group(id), slots, id) }
  }
}

// Whether a group has every piece that lies in a buffer and no other, in order of their starts.
internal spec fn is_survey_of(group: [Sighting], slots: Slots, id: BufferId) -> Bool {
  is_in_order(group) and lists_pieces_from(0, 0, group, slots, id)
}

spec fn is_in_order(group: [Sighting]) -> Bool {
  every i in 1..group.size { group[i - 1].start <= group[i].start }
}

// Whether a group is all of pieces in a buffer, and has each one from this slot and index on.
spec fn lists_pieces_from(
  first_slot: Int,
  first_index: Int,
  group: [Sighting],
  slots: Slots,
  id: BufferId,
) -> Bool {
  (every sighting in group { is_sighting_of(sighting, slots, id) })
    and every slot in first_slot..slots.entries.size {
      every index, piece in slots.pieces(slot) {
        if piece.buffer == id and (slot > first_slot or index >= first_index) {
          lists(group, slot, index)
        }
      }
    }
}

internal spec fn is_sighting_of(sighting: Sighting, slots: Slots, id: BufferId) -> Bool {
  slots.pieces(sighting.slot).get(sighting.index) is some(piece)
    and piece.buffer == id
    and piece.start == sighting.start
    and piece.start + piece.size == sighting.end
}

internal spec fn lists(group: [Sighting], slot: Int, index: Int) -> Bool {
  any sighting in group { sighting.slot == slot and sighting.index == index }
}
