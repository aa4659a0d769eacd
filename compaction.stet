// Measuring how much of each buffer is still visible, and freeing the rest.
part of slices

// `visible` counts the bytes that some handle or loan sees, each of them once.
pub data BufferUsage { size: Size, visible: Size, is_lent: Bool }

// Measures each backing buffer, in no particular order. This goes through every piece in the pool.
pub fn Pool.usage(self) -> List<BufferUsage> {
  spec ids = @buffers.ids()

  claim result.size == ids.size and every i, id in ids { @has_usage(id, result[i]) }

  survey = Survey.new(@buffers, @slots)
  List.filled_by(@buffers.count(), place => @measure(survey, place))
}

// How many of the bytes held can be seen. Compaction could free the rest, except in lent buffers.
pub fn Pool.bytes_visible(self) -> Size {
  claim result == @total(id => @visible_in(id))

  survey = Survey.new(@buffers, @slots)
  var visible = 0
  for place in 0..@buffers.count() {
    invariant visible == range_list(0, place).sum(n => @visible_in(@buffers.occupant(n)))

    proof no_more_than_is_held(self, place + 1, id => @visible_in(id))
    visible += @measure(survey, place).visible
  }

  proof no_more_than_is_held(self, @buffers.count(), id => @visible_in(id))
  proof sum_over_places(@buffers, id => @visible_in(id))
  visible
}

// In every pool, a buffer that nobody sees has been freed.
pub proof fn unseen_buffers_are_freed(pool: Pool) {
  claim every id: BufferId {
    pool.visible_in(id) > 0 or pool.buffers.content(id).is_empty()
  } by {
    if pool.buffers.reference_count(id) > 0 { live_buffers_are_seen(pool, id) }
  }
}

// What one call of `compact` did. `bytes_freed` is how far `bytes_held` fell.
pub data Savings { buffers_compacted: Size = 0, bytes_copied: Size = 0, bytes_freed: Size = 0 }

Savings is Shown {
  fn text(self) -> Text {
    buffers = @buffers_compacted.with_noun("buffer", "buffers")
    (freed, copied) = (@bytes_freed.with_commas(), @bytes_copied.with_commas())
    "freed {freed} bytes by copying {copied} from {buffers}"
  }
}

// Copies at most `allowance` bytes, to move survivors out of the buffers that free the most memory
// for each byte moved. Every handle sees the same bytes afterward, and lent buffers are left alone.
// However small the allowance, this goes through every piece in the pool, so call it in batches.
pub fn Pool.compact(edit self, allowance: Size) -> Savings {
  claim @keeps_all(old self)
  claim @handles_gained(old self) == 0
  claim @bytes_held() == (old self).bytes_held() - result.bytes_freed
  claim result.bytes_copied <= allowance

  // No allowance gets below the floor, so a call that needs more than the room could never fit.
  claim @bytes_held() >= (old self).floor()

  // A buffer that's moved ends up with just its visible bytes, and the report counts those.
  claim every id: BufferId {
    if @moved(old self, id) {
      (old self).is_worth_moving(id) and @buffers.content(id).size == (old self).visible_in(id)
    }
  }

  claim result.bytes_copied == @total_for_moved(old self, id => (old self).visible_in(id))
  claim result.buffers_compacted == @total_for_moved(old self, _ => 1)

  // A buffer is only passed over if those that are at least as good left too little allowance.
  claim every id: BufferId {
    if (old self).is_worth_moving(id) and not @moved(old self, id) {
      @copied_ahead_of(old self, id) + (old self).visible_in(id) > allowance
    }
  }

  survey = Survey.new(@buffers, @slots)
  candidates = @candidates(survey)
  plan = choose(candidates, allowance)
  savings = @carry_out(plan, survey)
  proof totals_follow_the_plan(old self, self, plan)
  proof ranks_follow_the_plan(old self, self, candidates, plan, allowance)
  savings
}

// Compacts each buffer in a plan.
fn Pool.carry_out(edit self, plan: [Candidate], survey: Survey) -> Savings {
  proved require are_distinct(plan) and every candidate in plan { @describes(candidate) }
  proved require every candidate in plan { @is_ready_in(survey, candidate) }

  claim @keeps_all(old self) and every loan: Loan { @keeps_loan(old self, loan) }
  claim @handles_gained(old self) == 0 and @has_carried_out(old self, plan)
  claim @bytes_gained(old self) == -result.bytes_freed and result.bytes_freed == gain_of(plan)
  claim result.buffers_compacted == plan.size and @keeps_its_shape(old self)
  claim result.bytes_copied == plan.sum(chosen => chosen.cost)

  proof plan_is_within_held(self, plan)
  held_before = @bytes_held()
  var savings = Savings {}, starts = List<Size>()
  for done, candidate in plan {
    invariant savings.bytes_copied == plan[..done].sum(chosen => chosen.cost)
    invariant @keeps_its_shape(old self)

    // Each move keeps the promises by itself.
    invariant @keeps_all(old self) and every loan: Loan { @keeps_loan(old self, loan) }

    // One survey serves for the whole plan, since a move leaves the other buffers' pieces alone.
    invariant every i in done..plan.size { @is_ready_in(survey, plan[i]) }

    id = candidate.id
    @move_survivors(candidate, survey.at(@buffers.place_of(id)), edit starts)
    savings.buffers_compacted += 1
    savings.bytes_copied += @buffers.bytes(id).size
  }

  savings.bytes_freed = held_before - @bytes_held()
  savings
}

// The buffers that aren't lent, and have bytes that nothing sees.
fn Pool.candidates(self, survey: Survey) -> List<Candidate> {
  proved require survey.covers(@buffers, @slots)

  claim are_distinct(result) and @has_candidates(result)
  claim every candidate in result { @is_ready_in(survey, candidate) }

  var candidates = List<Candidate>()
  for place in 0..@buffers.count() {
    invariant are_distinct(candidates) and every candidate in candidates { @describes(candidate) }
    invariant every id: BufferId {
      if @is_worth_moving(id) and @buffers.place(id) < place { names(candidates, id) }
    }

    invariant every candidate in candidates {
      @buffers.place(candidate.id) < place and @is_ready_in(survey, candidate)
    }

    usage = @measure(survey, place)
    if usage.is_lent or usage.visible == usage.size { continue }
    id = @buffers.id_at(place)
    proof survey_measures(self, id, survey.group(place), survey.group(place), [])
    proof live_buffers_are_seen(self, id)
    candidates.push(Candidate { id, cost: usage.visible, gain: usage.size - usage.visible })
  }

  candidates
}

// Packs what's visible in one buffer, and points each of its pieces there. `starts` is only
// scratch space, which saves an allocation for each buffer.
fn Pool.move_survivors(
  edit self,
  candidate: Candidate,
  sightings: [Sighting],
  edit starts: List<Size>,
) {
  spec moved = candidate.id

  proved require @is_ready(candidate, sightings)

  claim @keeps_all(old self) and every loan: Loan { @keeps_loan(old self, loan) }
  claim @handles_gained(old self) == 0
  claim @buffers.content(moved).size == candidate.cost
  claim @bytes_held() == (old self).bytes_held() - candidate.gain
  claim @buffers.differs_only_in(moved, (old self).buffers)
    and @buffers.has_the_loans_of((old self).buffers)
    and @buffers.has_the_places_of((old self).buffers)
  claim moves_only(moved, (old self).slots, @slots)

  id = candidate.id
  proof loans_are_counted(@slots, id)
  packed = pack(@buffers.bytes(id), sightings, edit starts)
  @buffers.shrink(id, take packed)
  repoint_all(edit @slots, id, sightings, starts)
  proof pieces_see_the_same(old self, @buffers, @slots, id, sightings, starts)
}

fn repoint_all(edit slots: Slots, id: BufferId, sightings: [Sighting], starts: [Size]) {
  proved require slots.is_sound() and starts.size == sightings.size
  proved require every sighting in sightings { is_sighting_of(sighting, slots, id) }

  claim slots.is_sound()
    and moves_only(id, old slots, slots)
    and has_the_same_counts(old slots, slots)
  claim every sighting in sightings {
    is_repointed(slots, sighting.slot, sighting.index, sightings, starts)
  }

  for done, sighting in sightings {
    invariant slots.is_sound()
      and moves_only(id, old slots, slots)
      and has_the_same_counts(old slots, slots)
    invariant every i in 0..done {
      is_repointed(slots, sightings[i].slot, sightings[i].index, sightings, starts)
    }

    piece = Piece { buffer: id, start: starts[done], size: sighting.end - sighting.start }
    slots.entries[sighting.slot].rope.repoint(sighting.index, piece)
  }
}

// Measures the buffer at a place.
fn Pool.measure(self, survey: Survey, place: Size) -> BufferUsage {
  proved require survey.covers(@buffers, @slots) and place < @buffers.count()

  claim @has_usage(@buffers.occupant(place), result)

  id = @buffers.id_at(place)
  proof survey_measures(self, id, survey.group(place), survey.group(place), [])
  size = @buffers.bytes(id).size
  BufferUsage { size, visible: visible_size(size, survey.at(place)), is_lent: @buffers.is_lent(id) }
}
