// Finding the pieces that lie in each buffer.
import ./buffers { BufferId, Buffers, pieces_in }
import ./roster { sum_over_members }
import ./sightings { Sighting }
import ./slots { Slots }

part proofs/survey

// Every piece in a pool, grouped by buffer, and in order of their starts within each group. It's
// made afresh each time, so that cutting and joining have no index to keep up.
internal type Survey {
  sightings: List<Sighting>,
  // The group of the buffer at place n is from bounds[n] up to bounds[n + 1].
  bounds: List<Size>,
}

// This is a counting sort, whose counts are the buffers' reference counts. Each bound starts at the
// end of its group, and moves down as the group is filled.
internal fn Survey.new(buffers: Buffers, slots: Slots) -> Survey {
  proved require every id: BufferId { buffers.reference_count(id) == slots.references_to(id) }
  proved require slots.is_sound() and slots.lie_within(buffers)

  claim result.covers(buffers, slots)

  var bounds = group_ends(buffers)
  spec ends = bounds
  var sightings =
    List.filled(bounds[buffers.count()], Sighting { start: 0, end: 0, slot: 0, index: 0 })
  proof nothing_is_filled(sightings, ends, buffers, slots)
  for turn, slot in reverse slots.roster.in_use() {
    invariant are_filled_from(turn, 0, sightings, bounds, ends, buffers, slots)

    rope = slots.entries[slot].rope
    proof next_turn(turn, sightings, bounds, ends, buffers, slots)
    for index in reverse 0..rope.piece_count() {
      invariant are_filled_from(turn, index, sightings, bounds, ends, buffers, slots)

      spec (old_sightings, old_bounds) = (sightings, bounds)
      piece = rope.piece(index)
      proof piece_is_counted(slots, turn, index)
      edit bound = bounds[buffers.place_of(piece.buffer)]
      bound -= 1
      sighting = Sighting { start: piece.start, end: piece.end(), slot, index }
      sightings[bound] = sighting
      proof one_more_is_filled(
        turn, sighting, old_sightings, old_bounds, sightings, bounds, ends, buffers, slots,
      )
    }
  }

  prove every n in 0..buffers.count() { bounds[n + 1] == ends[n] }
  var survey = Survey { sightings, bounds }
  spec unsorted = survey
  survey.sort_groups()
  prove every id: BufferId {
    if buffers.reference_count(id) > 0 { is_survey_of(survey.group(buffers.place(id)), slots, id) }
  } by {
    sorting_loses_nothing(
      survey.group(buffers.place(id)),
      unsorted.group(buffers.place(id)),
      slots,
      id,
    )
  }

  survey
}

// The sightings of the buffer at a place.
internal fn Survey.at(self, place: Size) -> [Sighting] {
  proved require @has_group(place)

  claim result == @group(place)

  @sightings[@bounds[place]..@bounds[place + 1]]
}

// Returns where each buffer's group ends, and then the total once more.
fn group_ends(buffers: Buffers) -> List<Size> {
  claim result.size == buffers.count() + 1 and is_ascending(result)
  claim every n, end in result {
    end == group_start(result, n) + buffers.reference_count(buffers.occupant(n))
  }

  var ends = List<Size>(), total: Size = 0
  ends.reserve_exact(buffers.count() + 1)
  for place in 0..buffers.count() {
    invariant ends.size == place and total == group_start(ends, place) and is_ascending(ends)

    references = buffers.references(buffers.id_at(place))
    total = Size.of(total + references) else panic("the pieces fit in memory")
    ends.push(total)
  }

  ends.push(total)
  ends
}

fn Survey.sort_groups(edit self) {
  proved require is_ascending(@bounds) and every bound in @bounds { bound <= @sightings.size }

  claim @bounds == old @bounds and @sightings.size == old @sightings.size
  claim every n in 0..@bounds.size - 1 { is_sorted_from(@group(n), (old self).group(n)) }

  for place in 0..@bounds.size - 1 {
    invariant @sightings.size == old @sightings.size
      and (@bounds.size == 0 or @sightings[@bounds[place]..] == (old @sightings)[@bounds[place]..])
    invariant every n in 0..place { is_sorted_from(@group(n), (old self).group(n)) }

    // Most buffers have one piece, and even a sort of one isn't free.
    edit group = @sightings[@bounds[place]..@bounds[place + 1]]
    if group.size > 1 { group.sort_by_int(sighting => sighting.start) }
  }
}

// The claims above are written in terms of these definitions, which are never compiled.

internal spec fn Survey.has_group(self, place: Int) -> Bool {
  0 <= place < @bounds.size - 1 and @bounds[place] <= @bounds[place + 1] <= @sightings.size
}

internal spec fn Survey.group(self, place: Int) -> [Sighting] {
  if @has_group(place) { @sightings[@bounds[place]..@bounds[place + 1]] } else { [] }
}

internal spec fn Survey.covers(self, buffers: Buffers, slots: Slots) -> Bool {
  every id: BufferId {
    if buffers.reference_count(id) > 0 {
      @has_group(buffers.place(id)) and is_survey_of(@group(buffers.place(id)), slots, id)
    }
  }
}

// Whether a group has every piece that lies in a buffer and no other, in order of their starts.
internal spec fn is_survey_of(group: [Sighting], slots: Slots, id: BufferId) -> Bool {
  is_in_order(group)
    and (every sighting in group { is_sighting_of(sighting, slots, id) })
    and every slot in 0..slots.entries.size {
      every index, piece in slots.pieces(slot) {
        if piece.buffer == id { lists(group, slot, index) }
      }
    }
}

spec fn is_in_order(group: [Sighting]) -> Bool {
  every i in 1..group.size { group[i - 1].start <= group[i].start }
}

internal spec fn is_sighting_of(sighting: Sighting, slots: Slots, id: BufferId) -> Bool {
  slots.pieces(sighting.slot).get(sighting.index) is some(piece)
    and piece.buffer == id
    and piece.start == sighting.start
    and piece.start + piece.size == sighting.end
}

internal spec fn lists(group: [Sighting], slot: Int, index: Int) -> Bool {
  any sighting in group { sighting.slot == slot and sighting.index == index }
}
