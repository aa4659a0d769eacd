// Lemmas for the claims in ceiling.stet.
part of slices

proof fn floor_leaves_out_the_waste(pool: Pool, candidates: [Candidate]) {
  require are_distinct(candidates), pool.has_candidates(candidates)

  claim pool.floor() == pool.buffers.bytes_held - gain_of(candidates) and pool.floor() >= 0

  bytes_held_adds_up(pool.buffers)
  sum_by_ids(candidates, pool.buffers.id_limit(), id => pool.waste_in(id))
  prove every n in 0..=pool.buffers.id_limit() {
    range_list(0, n).sum(i => pool.floor_in(BufferId(i), []))
        + range_list(0, n)
          .sum(i => if names(candidates, BufferId(i)) { pool.waste_in(BufferId(i)) } else { 0 })
      == range_list(0, n).sum(i => pool.buffers.content(BufferId(i)).size)
  }
}

// No plan frees more than there is above the floor, or copies more than the pool holds.
proof fn plan_is_within_held(pool: Pool, plan: [Candidate]) {
  require are_distinct(plan), every chosen in plan { pool.describes(chosen) }

  claim gain_of(plan) <= pool.buffers.bytes_held - pool.floor()
  claim plan.sum(chosen => chosen.cost) <= pool.buffers.bytes_held

  bytes_held_adds_up(pool.buffers)
  sum_by_ids(plan, pool.buffers.id_limit(), id => pool.waste_in(id))
  sum_by_ids(plan, pool.buffers.id_limit(), id => pool.visible_in(id))
  prove gain_of(plan) == plan.sum(chosen => pool.waste_in(chosen.id))
  prove plan.sum(chosen => chosen.cost) == plan.sum(chosen => pool.visible_in(chosen.id))
  prove every id: BufferId {
    if names(plan, id) { pool.is_worth_moving(id) }
  }

  prove every n in 0..=pool.buffers.id_limit() {
    range_list(0, n).sum(i => pool.floor_in(BufferId(i), []))
        + range_list(0, n)
          .sum(i => if names(plan, BufferId(i)) { pool.waste_in(BufferId(i)) } else { 0 })
      <= range_list(0, n).sum(i => pool.buffers.content(BufferId(i)).size)
  }

  sum_le(
    range_list(0, pool.buffers.id_limit()),
    n => if names(plan, BufferId(n)) { pool.visible_in(BufferId(n)) } else { 0 },
    n => pool.buffers.content(BufferId(n)).size,
  )
}

proof fn room_follows_the_plan(
  before: Pool,
  after: Pool,
  candidates: [Candidate],
  plan: [Candidate],
  excess: Int,
) {
  require after.follows(before, plan), before.has_candidates(candidates)
  require every candidate in candidates {
    plan.has(candidate)
      or (candidate.cost > candidate.gain and every chosen in plan {
        not frees_more(candidate.gain, candidate.cost, chosen.gain, chosen.cost)
      })
  }

  require every chosen in plan {
    chosen.cost <= chosen.gain or gain_ahead_of(chosen, plan) < excess
  }

  claim every id: BufferId {
    if after.moved(before, id) {
      before.is_at_most_half_visible(id) or after.freed_ahead_of(before, id) < excess
    }
  } by {
    if plan.first_where(chosen => chosen.id == id) is some(chosen) {
      total_is_the_plans(before, after, plan, other => if before.outranks(other, id) {
        before.waste_in(other)
      } else {
        0
      })

      prove after.freed_ahead_of(before, id) == gain_ahead_of(chosen, plan)
    }
  }

  claim every id: BufferId {
    if before.is_worth_moving(id) and not after.moved(before, id) {
      not before.is_at_most_half_visible(id) and every other: BufferId {
        if after.moved(before, other) { not before.outranks(id, other) }
      }
    }
  } by {
    if candidates.first_where(candidate => candidate.id == id) is some(candidate) {
      prove not plan.has(candidate)
    }
  }
}

proof fn need_outlasts_making_room(before: Pool, after: Pool, slot: Int, at: Int, size: Int) {
  spec (had, has) = (before.slots.pieces(slot), after.slots.pieces(slot))

  require after.keeps_its_shape(before)

  claim copied_by_write(before.buffers, had, at, size, [])
    == copied_by_write(after.buffers, has, at, size, [])

  same_shape_copies_the_same(before.buffers, had, [], after.buffers, has, [], at, size)
}

proof fn filter_keeps_the_order(sightings: [Sighting], is_kept: fn(Sighting) -> Bool) {
  require sightings.is_sorted_by(sighting => sighting.start)

  claim sightings.filter(is_kept).is_sorted_by(sighting => sighting.start)
}
