// The arithmetic of what's visible in one buffer.

// A piece sees the bytes from `start` up to `end`. It's piece number `index` of the rope in `slot`.
internal data Sighting { start: Size, end: Size, slot: Size, index: Size } where start <= end

// Counts the bytes of a buffer that at least one sighting covers.
internal fn visible_size(buffer_size: Size, sightings: [Sighting]) -> Size {
  require sightings.is_sorted_by(sighting => sighting.start)
  require sightings.all(sighting => sighting.end <= buffer_size)

  claim result == seen_below(sightings, buffer_size)

  var size = 0, reached = 0
  for done, sighting in sightings {
    invariant 0 <= size <= reached <= buffer_size
    invariant size == seen_below(sightings, reached)
    invariant every i in 0..done { sightings[i].end <= reached }

    if sighting.end > reached {
      start = max(sighting.start, reached)
      proof gap_adds_nothing(sightings, reached, start)
      proof seen_run_adds_its_size(sightings, start, sighting.end)
      size += sighting.end - start
      reached = sighting.end
    }
  }

  proof gap_adds_nothing(sightings, reached, buffer_size)
  size
}

// The claims above are written in terms of these definitions, which are never compiled.

spec fn is_seen(sightings: [Sighting], at: Int) -> Bool {
  any sighting in sightings { sighting.start <= at < sighting.end }
}

// How many of the positions below `end` are seen, counted one at a time.
spec fn seen_below(sightings: [Sighting], end: Int) -> Int {
  if end <= 0 {
    0
  } else {
    seen_below(sightings, end - 1) + Int(is_seen(sightings, end - 1))
  }
}

proof fn gap_adds_nothing(sightings: [Sighting], start: Int, end: Int) {
  require 0 <= start <= end
  require start == end or every seen in sightings { seen.end <= start or end <= seen.start }

  claim seen_below(sightings, end) == seen_below(sightings, start)

  if start < end { gap_adds_nothing(sightings, start, end - 1) }
}

proof fn seen_run_adds_its_size(sightings: [Sighting], start: Int, end: Int) {
  require 0 <= start <= end
  require any seen in sightings { seen.start <= start and end <= seen.end }

  claim seen_below(sightings, end) == seen_below(sightings, start) + end - start

  if start < end { seen_run_adds_its_size(sightings, start, end - 1) }
}
