// Lemmas for the claims in compaction.stet.
part of slices

proof fn survey_measures(pool: Pool, sightings: [Sighting], id: BufferId) {
  spec size = pool.buffers.content(id).size

  require is_survey_of(sightings, pool.slots, id)

  claim every sighting in sightings { sighting.start < sighting.end <= size }
  claim seen_below(sightings, size) == pool.visible_in(id)

  prove every at in 0..size { is_seen(sightings, at) == pool.sees(id, at) } by {
    survey_sees_the_same(pool, sightings, id, at)
  }

  prove every end in 0..=size {
    seen_below(sightings, end) == range_list(0, end).count(at => pool.sees(id, at))
  }
}

proof fn survey_sees_the_same(pool: Pool, sightings: [Sighting], id: BufferId, at: Int) {
  require is_survey_of(sightings, pool.slots, id)

  claim if is_seen(sightings, at) { pool.sees(id, at) }
  claim if pool.sees(id, at) { is_seen(sightings, at) }
}

// Whether a buffer can be compacted as planned, with these sightings.
spec fn Pool.is_ready(self, candidate: Candidate, sightings: [Sighting]) -> Bool {
  size = @buffers.content(candidate.id).size
  @buffers.loan_count(candidate.id) == 0
    and is_survey_of(sightings, @slots, candidate.id)
    and candidate.cost == seen_below(sightings, size)
    and candidate.cost + candidate.gain == size
}

// Whether all that has changed is where the pieces of one buffer start.
spec fn moves_only(id: BufferId, before: Slots, after: Slots) -> Bool {
  after.entries.size == before.entries.size and every slot in 0..before.entries.size {
    after.holder(slot) == before.holder(slot)
      and after.pieces(slot).size == before.pieces(slot).size
      and size_of(after.pieces(slot)) == size_of(before.pieces(slot))
      and every index, was in before.pieces(slot) {
        now = after.pieces(slot)[index]
        now.buffer == was.buffer
          and now.size == was.size
          and (was.buffer == id or now.start == was.start)
      }
  }
}

spec fn has_the_same_counts(before: Slots, after: Slots) -> Bool {
  every id: BufferId {
    after.references_to(id) == before.references_to(id)
      and after.loans_of(id) == before.loans_of(id)
  }
}

// Whether a piece starts where a sighting of it was packed.
spec fn is_repointed(
  slots: Slots,
  slot: Int,
  index: Int,
  sightings: [Sighting],
  starts: [Size],
) -> Bool {
  slots.pieces(slot).get(index) is some(piece) and any i, sighting in sightings {
    sighting.slot == slot and sighting.index == index and starts.get(i) == piece.start
  }
}

proof fn live_buffers_are_seen(pool: Pool, id: BufferId) {
  require pool.buffers.reference_count(id) > 0

  claim pool.visible_in(id) > 0

  prove any slot in 0..pool.slots.entries.size { pieces_in(pool.slots.pieces(slot), id) > 0 }
  prove every slot in 0..pool.slots.entries.size {
    every piece in pool.slots.pieces(slot) {
      if piece.buffer == id { pool.visible_in(id) > 0 }
    }
  } by {
    if piece.buffer == id { a_seen_byte_counts(pool, id, piece.start) }
  }
}

proof fn a_seen_byte_counts(pool: Pool, id: BufferId, at: Int) {
  spec positions = range_list(0, pool.buffers.content(id).size)

  require 0 <= at < positions.size, pool.sees(id, at)

  claim pool.visible_in(id) > 0

  prove positions[at] == at
  count_range(positions, each => pool.sees(id, each))
}

proof fn survey_stays_true(
  before: Slots,
  after: Slots,
  moved: BufferId,
  sightings: [Sighting],
  id: BufferId,
) {
  require moves_only(moved, before, after), id != moved, is_survey_of(sightings, before, id)

  claim is_survey_of(sightings, after, id)
}

proof fn pieces_see_the_same(
  pool: Pool,
  buffers: Buffers,
  slots: Slots,
  id: BufferId,
  sightings: [Sighting],
  starts: [Size],
) {
  require is_survey_of(sightings, pool.slots, id), starts.size == sightings.size
  require buffers.differs_only_in(id, pool.buffers), moves_only(id, pool.slots, slots)
  require every i, sighting in sightings {
    sees_the_same(sighting, pool.buffers.content(id), buffers.content(id), starts[i])
  }

  require every sighting in sightings {
    is_repointed(slots, sighting.slot, sighting.index, sightings, starts)
  }

  claim every slot in 0..slots.entries.size {
    (every piece in slots.pieces(slot) { buffers.holds(piece) })
      and buffers.string(slots.pieces(slot)) == pool.buffers.string(pool.slots.pieces(slot))
  } by {
    (had, has) = (pool.slots.pieces(slot), slots.pieces(slot))
    prove every index in 0..had.size {
      buffers.holds(has[index]) and buffers.seen_by(has[index]) == pool.buffers.seen_by(had[index])
    } by {
      if had[index].buffer == id {
        prove lists(sightings, slot, index)
        prove is_repointed(slots, slot, index, sightings, starts)
      }
    }

    flat_map_same(has, piece => buffers.seen_by(piece), had, piece => pool.buffers.seen_by(piece))
  }
}

proof fn loans_are_counted(slots: Slots, id: BufferId) {
  require slots.loans_of(id) == 0

  claim every slot in 0..slots.entries.size {
    if slots.holder(slot) == :loan {
      every piece in slots.pieces(slot) { piece.buffer != id }
    }
  }
}
