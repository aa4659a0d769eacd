// Lemmas for the claims in compaction.stet.
part of slices

// `kept` is what's left of a buffer's group of sightings without those of the released handles.
proof fn survey_measures(
  pool: Pool,
  id: BufferId,
  group: [Sighting],
  kept: [Sighting],
  released: [Handle],
) {
  spec size = pool.buffers.content(id).size

  require is_survey_of(group, pool.slots, id)
  require every sighting in kept {
    group.has(sighting) and not has_slot(released, sighting.slot)
  }

  require every sighting in group { kept.has(sighting) or has_slot(released, sighting.slot) }

  claim every sighting in kept { sighting.start < sighting.end <= size }
  claim seen_below(kept, size) == pool.visible_without(id, released)

  prove every at in 0..size { is_seen(kept, at) == pool.sees(id, at, released) }
}

// Whether a buffer can be compacted as planned, with these sightings.
spec fn Pool.is_ready(self, candidate: Candidate, sightings: [Sighting]) -> Bool {
  size = @buffers.content(candidate.id).size
  @buffers.loan_count(candidate.id) == 0
    and is_survey_of(sightings, @slots, candidate.id)
    and candidate.cost == seen_below(sightings, size)
    and candidate.cost + candidate.gain == size
}

spec fn Pool.is_ready_in(self, survey: Survey, candidate: Candidate) -> Bool {
  place = @buffers.place(candidate.id)
  survey.has_group(place) and @is_ready(candidate, survey.group(place))
}

// Whether all that has changed is where the pieces of one buffer start.
spec fn moves_only(id: BufferId, before: Slots, after: Slots) -> Bool {
  after.entries.size == before.entries.size and every slot in 0..before.entries.size {
    after.holder(slot) == before.holder(slot)
      and after.pieces(slot).size == before.pieces(slot).size
      and size_of(after.pieces(slot)) == size_of(before.pieces(slot))
      and every index, was in before.pieces(slot) {
        now = after.pieces(slot)[index]
        now.buffer == was.buffer
          and now.size == was.size
          and (was.buffer == id or now.start == was.start)
      }
  }
}

spec fn has_the_same_counts(before: Slots, after: Slots) -> Bool {
  every id: BufferId {
    after.references_to(id) == before.references_to(id)
      and after.loans_of(id) == before.loans_of(id)
  }
}

// Whether a piece starts where a sighting of it was packed.
spec fn is_repointed(
  slots: Slots,
  slot: Int,
  index: Int,
  sightings: [Sighting],
  starts: [Size],
) -> Bool {
  slots.pieces(slot).get(index) is some(piece) and any i, sighting in sightings {
    sighting.slot == slot and sighting.index == index and starts.get(i) == piece.start
  }
}

proof fn live_buffers_are_seen(pool: Pool, id: BufferId) {
  require pool.buffers.reference_count(id) > 0

  claim pool.visible_in(id) > 0

  prove any slot in 0..pool.slots.entries.size { pieces_in(pool.slots.pieces(slot), id) > 0 }
  prove every slot in 0..pool.slots.entries.size {
    every piece in pool.slots.pieces(slot) {
      if piece.buffer == id { pool.visible_in(id) > 0 }
    }
  } by {
    if piece.buffer == id { a_seen_byte_counts(pool, id, piece.start) }
  }
}

proof fn a_seen_byte_counts(pool: Pool, id: BufferId, at: Int) {
  spec positions = range_list(0, pool.buffers.content(id).size)

  require 0 <= at < positions.size, pool.sees(id, at, [])

  claim pool.visible_in(id) > 0

  prove positions[at] == at
}

proof fn no_more_than_is_held(pool: Pool, places: Int, amount: fn(BufferId) -> Int) {
  require 0 <= places <= pool.buffers.count()
  require every id: BufferId { 0 <= amount(id) <= pool.buffers.content(id).size }

  claim 0
    <= range_list(0, places).sum(n => amount(pool.buffers.occupant(n)))
    <= pool.buffers.bytes_held

  bytes_held_adds_up(pool.buffers)
  sum_over_places(pool.buffers, id => pool.buffers.content(id).size)
  sum_le(
    range_list(0, places),
    n => amount(pool.buffers.occupant(n)),
    n => pool.buffers.content(pool.buffers.occupant(n)).size,
  )
}

proof fn pieces_see_the_same(
  pool: Pool,
  buffers: Buffers,
  slots: Slots,
  id: BufferId,
  sightings: [Sighting],
  starts: [Size],
) {
  require is_survey_of(sightings, pool.slots, id), starts.size == sightings.size
  require buffers.differs_only_in(id, pool.buffers), moves_only(id, pool.slots, slots)
  require every i, sighting in sightings {
    sees_the_same(sighting, pool.buffers.content(id), buffers.content(id), starts[i])
  }

  require every sighting in sightings {
    is_repointed(slots, sighting.slot, sighting.index, sightings, starts)
  }

  claim every slot in 0..slots.entries.size {
    (every piece in slots.pieces(slot) { buffers.holds(piece) })
      and buffers.string(slots.pieces(slot)) == pool.buffers.string(pool.slots.pieces(slot))
  } by {
    (had, has) = (pool.slots.pieces(slot), slots.pieces(slot))
    prove every index in 0..had.size {
      buffers.holds(has[index]) and buffers.seen_by(has[index]) == pool.buffers.seen_by(had[index])
    } by {
      if had[index].buffer == id {
        prove lists(sightings, slot, index)
        prove is_repointed(slots, slot, index, sightings, starts)
      }
    }

    flat_map_same(has, piece => buffers.seen_by(piece), had, piece => pool.buffers.seen_by(piece))
  }
}

proof fn loans_are_counted(slots: Slots, id: BufferId) {
  require slots.loans_of(id) == 0

  claim every slot in 0..slots.entries.size {
    if slots.holder(slot) == :loan {
      every piece in slots.pieces(slot) { piece.buffer != id }
    }
  }
}

spec fn names(candidates: [Candidate], id: BufferId) -> Bool {
  any candidate in candidates { candidate.id == id }
}

spec fn Pool.describes(self, candidate: Candidate) -> Bool {
  @is_worth_moving(candidate.id)
    and candidate.cost == @visible_in(candidate.id)
    and candidate.gain == @waste_in(candidate.id)
}

spec fn Pool.has_candidates(self, candidates: [Candidate]) -> Bool {
  (every candidate in candidates { @describes(candidate) }) and every id: BufferId {
    if @is_worth_moving(id) { names(candidates, id) }
  }
}

spec fn Pool.has_carried_out(self, before: Pool, plan: [Candidate]) -> Bool {
  (every chosen in plan { @buffers.content(chosen.id).size == chosen.cost })
    and every id: BufferId { names(plan, id) or not @moved(before, id) }
}

spec fn Pool.follows(self, before: Pool, plan: [Candidate]) -> Bool {
  are_distinct(plan)
    and @has_carried_out(before, plan)
    and every chosen in plan { before.describes(chosen) }
}

proof fn sum_by_ids(plan: [Candidate], limit: Size, amount: fn(BufferId) -> Int) {
  require are_distinct(plan), every chosen in plan { 0 <= Int(chosen.id) < limit }

  claim plan.sum(chosen => amount(chosen.id))
    == range_list(0, limit).sum(n => if names(plan, BufferId(n)) { amount(BufferId(n)) } else { 0 })

  if plan.last() is some(last) {
    rest = plan[..plan.size - 1]
    sum_by_ids(rest, limit, amount)

    sum_differs_at(
      range_list(0, limit),
      Int(last.id),
      n => if names(plan, BufferId(n)) { amount(BufferId(n)) } else { 0 },
      n => if names(rest, BufferId(n)) { amount(BufferId(n)) } else { 0 },
    )
  }
}

proof fn total_is_the_plans(
  before: Pool,
  after: Pool,
  plan: [Candidate],
  amount: fn(BufferId) -> Int,
) {
  require after.follows(before, plan)

  claim after.total_for_moved(before, amount) == plan.sum(chosen => amount(chosen.id))

  prove every id: BufferId { after.moved(before, id) == names(plan, id) }

  sum_by_ids(plan, before.buffers.id_limit(), amount)
}

proof fn totals_follow_the_plan(before: Pool, after: Pool, plan: [Candidate]) {
  require after.follows(before, plan)

  claim after.total_for_moved(before, id => before.visible_in(id))
    == plan.sum(chosen => chosen.cost)
  claim after.total_for_moved(before, _ => 1) == plan.size

  total_is_the_plans(before, after, plan, id => before.visible_in(id))
  total_is_the_plans(before, after, plan, _ => 1)
}

proof fn ranks_follow_the_plan(
  before: Pool,
  after: Pool,
  candidates: [Candidate],
  plan: [Candidate],
  allowance: Int,
) {
  require after.follows(before, plan), before.has_candidates(candidates)
  require every candidate in candidates {
    plan.has(candidate) or spent_ahead_of(candidate, plan) + candidate.cost > allowance
  }

  claim every id: BufferId {
    if before.is_worth_moving(id) and not after.moved(before, id) {
      after.copied_ahead_of(before, id) + before.visible_in(id) > allowance
    }
  } by {
    if candidates.first_where(candidate => candidate.id == id) is some(candidate) {
      total_is_the_plans(before, after, plan, other => if before.outranks(id, other) {
        0
      } else {
        before.visible_in(other)
      })

      prove after.copied_ahead_of(before, id) == spent_ahead_of(candidate, plan)
    }
  }
}
