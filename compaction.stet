// Measuring how much of each buffer is still visible, and freeing the rest.
part of slices

// `visible` counts the bytes that some handle or loan sees, each of them once.
pub data BufferUsage { size: Size, visible: Size, is_lent: Bool }

// Measures each backing buffer, in no particular order. This goes through every piece in the pool.
pub fn Pool.usage(self) -> List<BufferUsage> {
  spec ids = @buffers.ids()

  claim result.size == ids.size and every i, id in ids { @has_usage(id, result[i]) }

  survey = Survey.new(@buffers, @slots)
  @buffers.ids().map(id => @measure(survey, id))
}

// How many of the bytes held can be seen. The rest is what compaction could free.
pub fn Pool.bytes_visible(self) -> Size { @usage().sum(buffer => buffer.visible) }

// What one call of `compact` did. `bytes_freed` is how far `bytes_held` fell.
pub data Savings { buffers_compacted: Size = 0, bytes_copied: Size = 0, bytes_freed: Size = 0 }

Savings is Shown {
  fn text(self) -> Text {
    buffers = @buffers_compacted.with_noun("buffer", "buffers")
    (freed, copied) = (@bytes_freed.with_commas(), @bytes_copied.with_commas())
    "freed {freed} bytes by copying {copied} from {buffers}"
  }
}

// Copies at most `allowance` bytes, to move survivors out of the buffers that free the most memory
// for each byte moved. Every handle sees the same bytes afterward, and lent buffers are left alone.
// However small the allowance, this goes through every piece in the pool, so call it in batches.
pub fn Pool.compact(edit self, allowance: Size) -> Savings {
  survey = Survey.new(@buffers, @slots)
  candidates = @buffers.ids().filter_map(id => as_candidate(id, @measure(survey, id)))
  held_before = @bytes_held()
  var savings = Savings {}, starts = List<Size>()
  for candidate in choose(candidates, allowance) {
    id = candidate.id
    sightings = survey.of(id)
    packed = pack(@buffers.bytes(id), sightings, edit starts)
    savings.buffers_compacted += 1
    savings.bytes_copied += packed.size
    @buffers.shrink(id, take packed)
    for at, sighting in sightings {
      piece = Piece { buffer: id, start: starts[at], size: sighting.end - sighting.start }
      @slots.entries[sighting.slot].rope.repoint(sighting.index, piece)
    }
  }

  savings.bytes_freed = held_before - @bytes_held()
  savings
}

fn as_candidate(id: BufferId, usage: BufferUsage) -> Candidate? {
  if usage.is_lent or usage.visible == usage.size { return none }
  Candidate { id, cost: usage.visible, gain: usage.size - usage.visible }
}

fn Pool.measure(self, survey: Survey, id: BufferId) -> BufferUsage {
  proved require survey.covers(@buffers, @slots) and @buffers.has_entry(id)

  claim @has_usage(id, result)

  proof survey_measures(self, survey.group(id), id)
  size = @buffers.bytes(id).size
  BufferUsage { size, visible: visible_size(size, survey.of(id)), is_lent: @buffers.is_lent(id) }
}
