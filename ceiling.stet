// Limiting the memory that a pool holds, and compacting as needed to stay within that.
part of slices

// A call needed more bytes than the ceiling leaves room for. If it was `adopt`, `buffer` is the
// list that it was given, which can be offered again. For any other call it's empty.
pub data NoRoom { need: Size, room: Size, buffer: List<u8> = [] }

NoRoom is Shown {
  fn text(self) -> Text {
    need = @need.with_noun("byte", "bytes")
    "the pool has no room for {need}, only for {@room.with_commas()}"
  }
}

// A ceiling was refused, since even compacting all that isn't lent would leave `floor` bytes.
pub data BelowFloor { floor: Size }

BelowFloor is Shown {
  fn text(self) -> Text {
    "the pool can't hold less than {@floor.with_noun("byte", "bytes")}"
  }
}

// What a pool has done to make room, over its whole life. That can be more than a Size holds.
pub data RoomMade { buffers_compacted: Int = 0, bytes_copied: Int = 0, bytes_freed: Int = 0 }

// The most that the pool may hold, or none if there's no limit.
pub fn Pool.ceiling(self) -> Size? {
  claim result == @ceiling

  @ceiling
}

// Limits `bytes_held` from now on. If the pool holds more than that already, it makes room.
pub fn Pool.set_ceiling(edit self, ceiling: Size) fails BelowFloor {
  claim fails == (ceiling < (old self).floor())
  claim if fails BelowFloor(refusal) {
    refusal.floor == (old self).floor() and identical(self, old self)
  }

  claim if succeeds { @ceiling == ceiling }
  claim if ceiling >= (old self).bytes_held() { @room_made == old @room_made }
  claim if succeeds and ceiling < (old self).bytes_held() {
    @made_room_in_order(old self, ceiling, 0)
  }

  claim @totals_count_the_moves(old self)
  claim @keeps_all(old self)
  claim @handles_gained(old self) == 0 and @bytes_gained(old self) == -@freed_for_room(old self)

  @make_room_under(ceiling, 0)
  @ceiling = ceiling
}

pub fn Pool.remove_ceiling(edit self) {
  claim @ceiling is none and @keeps_all(old self) and @copied_nothing(old self)
  claim @handles_gained(old self) == 0

  @ceiling = none
}

// The most bytes that could be added now, after making room, or none if there's no ceiling. Under a
// ceiling, this goes through every piece in the pool.
pub fn Pool.room(self) -> Size? {
  claim if @ceiling is some(limit) { result == limit - @floor() } else { result is none }

  ceiling = try @ceiling
  ceiling - @floor_from(@candidates(Survey.new(@buffers, @slots)))
}

// What `room` would return once these handles were released. That can be less than the room plus
// their sizes, since another handle or a loan may keep their bytes.
pub fn Pool.room_without(self, handles: Deque<Handle>) -> Size? {
  spec released = handles.items()
  claim if @ceiling is some(limit) {
    result == limit - @floor_without(released)
  } else {
    result is none
  }

  released_slots = @slots_of(handles)
  var room = try @ceiling
  survey = Survey.new(@buffers, @slots)
  for place in 0..@buffers.count() {
    invariant @ceiling is some(limit)
      and room == limit - range_list(0, place).sum(n => @floor_in(@buffers.occupant(n), released))

    id = @buffers.id_at(place)
    size = @buffers.bytes(id).size
    kept = survey.at(place).filter(sighting => not released_slots.has(sighting.slot))
    proof filter_keeps_the_order(
      survey.group(place),
      sighting => not released_slots.has(sighting.slot),
    )
    proof survey_measures(self, id, survey.group(place), kept, released)
    proof no_more_than_is_held(self, place + 1, other => @floor_in(other, released))
    room -= if @buffers.is_lent(id) { size } else { visible_size(size, kept) }
  }

  proof sum_over_places(@buffers, id => @floor_in(id, released))
  room
}

// The running totals of making room. They leave out calls of `compact`.
pub fn Pool.room_made(self) -> RoomMade {
  claim result == @room_made

  @room_made
}

// Sees to it that `need` more bytes fit under the pool's own ceiling, if it has one.
inline fn Pool.make_room(edit self, need: Size) fails NoRoom {
  claim fails == not (old self).has_room_for(need)
  claim if fails NoRoom(refusal) { refusal.reports(old self, need, []) }
  claim if succeeds and old @ceiling is some(limit) {
    @made_room(old self, limit, need)
  } else {
    identical(self, old self)
  }

  ceiling = @ceiling else return
  @make_room_under(ceiling, need) catch e { fail NoRoom { need, room: ceiling - e.floor } }
}

// If `need` more bytes wouldn't fit under a ceiling, compacts until they do with bytes to spare.
fn Pool.make_room_under(edit self, ceiling: Size, need: Size) fails BelowFloor {
  claim fails == (ceiling - need < (old self).floor())
  claim if fails BelowFloor(refusal) { refusal.floor == (old self).floor() }
  claim if succeeds { @made_room(old self, ceiling, need) } else { identical(self, old self) }

  if @bytes_held() + need <= ceiling { return }
  survey = Survey.new(@buffers, @slots)
  candidates = @candidates(survey)
  floor = @floor_from(candidates)
  if floor + need > ceiling { fail BelowFloor { floor } }

  // Freeing only what's needed would leave the next call to pay for another pass through the pool.
  spare = (ceiling - floor - need) / 2
  excess = @bytes_held() + need + spare - ceiling
  plan = choose_to_free(candidates, excess)
  savings = @carry_out(plan, survey)
  @room_made.add(savings)
  proof totals_follow_the_plan(old self, self, plan)
  proof room_follows_the_plan(old self, self, candidates, plan, excess)
}

fn Pool.floor_from(self, candidates: [Candidate]) -> Size {
  proved require are_distinct(candidates) and @has_candidates(candidates)

  claim result == @floor()
    and result <= @bytes_held()
    and result == @bytes_held() - gain_of(candidates)

  proof floor_leaves_out_the_waste(self, candidates)
  @bytes_held() - candidates.sum(candidate => candidate.gain)
}

fn Pool.slots_of(self, handles: Deque<Handle>) -> Set<Size> {
  claim every slot: Size { result.has(slot) == has_slot(handles.items(), slot) }

  var slots = Set<Size>()
  for done, handle in handles {
    invariant every slot: Size {
      slots.has(slot) == any i in 0..done { handles.items()[i].slot == slot }
    }

    slots.add(@slot_of(handle))
  }

  slots
}

fn RoomMade.add(edit self, savings: Savings) {
  @buffers_compacted = add_to_total(@buffers_compacted, savings.buffers_compacted)
  @bytes_copied = add_to_total(@bytes_copied, savings.bytes_copied)
  @bytes_freed = add_to_total(@bytes_freed, savings.bytes_freed)
}

fn add_to_total(total: Int, amount: Size) -> Int {
  total.checked_add(amount) else panic("a running total is less than 2^63")
}
