// Measuring how much of each buffer is still visible.
part of slices

// `visible` counts the bytes that some handle or loan sees, each of them once.
pub data BufferUsage { size: Size, visible: Size, is_lent: Bool }

// Measures each backing buffer, in no particular order. This goes through every piece in the pool.
pub fn Pool.usage(self) -> List<BufferUsage> {
  survey = @survey()
  @buffers.ids().map(id => @measure(survey, id))
}

// How many of the bytes held can be seen. The rest is what compaction could free.
pub fn Pool.bytes_visible(self) -> Size { @usage().sum(buffer => buffer.visible) }

fn Pool.measure(self, survey: Survey, id: BufferId) -> BufferUsage {
  size = @buffers.bytes(id).size
  BufferUsage { size, visible: visible_size(size, survey.of(id)), is_lent: @buffers.is_lent(id) }
}

// Every piece in a pool, grouped by buffer, and in order of their starts within each group. It's
// made afresh each time, so that cutting and joining have no index to keep up.
type Survey {
  sightings: List<Sighting>,
  // The group of buffer n is from bounds[n] up to bounds[n + 1].
  bounds: List<Size>,
}

fn Survey.of(self, id: BufferId) -> [Sighting] {
  @sightings[@bounds[Int(id)]..@bounds[Int(id) + 1]]
}

// This is a counting sort, whose counts are the buffers' reference counts. Each bound starts at the
// end of its group, and moves down as the group is filled.
fn Pool.survey(self) -> Survey {
  var bounds = List<Size>(), total = 0
  for id in 0..@buffers.id_limit() {
    total += @buffers.references(BufferId(id))
    bounds.push(total)
  }

  bounds.push(total)
  var sightings = List.filled(total, Sighting { start: 0, end: 0, slot: 0, index: 0 })
  for slot, rope in reverse @ropes {
    for index in reverse 0..rope.piece_count() {
      piece = rope.piece(index)
      edit bound = bounds[Int(piece.buffer)]
      bound -= 1
      sightings[bound] = Sighting { start: piece.start, end: piece.end(), slot, index }
    }
  }

  for id in 0..@buffers.id_limit() {
    sightings[bounds[id]..bounds[id + 1]].sort_by_int(sighting => sighting.start)
  }

  Survey { sightings, bounds }
}
