// The arithmetic of what's visible in one buffer, and of packing just that into a smaller one.

// A piece sees the bytes from `start` up to `end`. It's piece number `index` of the rope in `slot`.
internal data Sighting { start: Size, end: Size, slot: Size, index: Size } where start <= end

// Counts the bytes of a buffer that at least one sighting covers.
internal fn visible_size(buffer_size: Size, sightings: [Sighting]) -> Size {
  proved require sightings.is_sorted_by(sighting => sighting.start)
  proved require sightings.all(sighting => sighting.end <= buffer_size)

  claim result == seen_below(sightings, buffer_size)

  var size = 0, reached = 0
  for done, sighting in sightings {
    invariant size == seen_below(sightings, reached)
    invariant every i in 0..done { sightings[i].end <= reached }

    if sighting.end > reached {
      start = max(sighting.start, reached)
      proof gap_adds_nothing(sightings, reached, start)
      size += sighting.end - start
      reached = sighting.end
    }
  }

  size
}

// Copies the visible bytes into a list of just their size, and sets `starts` to where each sighting
// begins in it. Sightings that overlapped still do, so no byte is copied twice.
internal fn pack(bytes: [u8], sightings: [Sighting], edit starts: List<Size>) -> List<u8> {
  proved require sightings.is_sorted_by(sighting => sighting.start)
  proved require sightings.all(sighting => sighting.end <= bytes.size)

  claim result.size == seen_below(sightings, bytes.size) and result.size <= bytes.size
  claim starts.size == sightings.size
  claim every i, sighting in sightings { sees_the_same(sighting, bytes, result, starts[i]) }

  var packed = List<u8>(), reached = 0
  packed.reserve_exact(visible_size(bytes.size, sightings))
  starts.clear()
  for done, sighting in sightings {
    invariant packed.size <= reached <= bytes.size and starts.size == done
    invariant packed.size == seen_below(sightings, reached)
    invariant every i in 0..done { sightings[i].end <= reached }

    // The list only grows, so the sightings that are done stay right.
    invariant every i in 0..done { sees_the_same(sightings[i], bytes, packed, starts[i]) }

    // Whatever this sighting shares with earlier ones is at the end of what has been packed.
    invariant if done < sightings.size {
      every at in sightings[done].start..reached {
        packed[packed.size - (reached - at)] == bytes[at]
      }
    }

    if sighting.end > reached {
      start = max(sighting.start, reached)
      proof gap_adds_nothing(sightings, reached, start)
      packed.extend(bytes[start..sighting.end])
      reached = sighting.end
    }

    starts.push(packed.size - (reached - sighting.start))
  }

  packed
}

// The claims above are written in terms of these definitions, which are never compiled.

internal spec fn is_seen(sightings: [Sighting], at: Int) -> Bool {
  any sighting in sightings { sighting.start <= at < sighting.end }
}

// How many of the positions below `end` are seen, counted one at a time.
internal spec fn seen_below(sightings: [Sighting], end: Int) -> Int {
  if end <= 0 {
    0
  } else {
    seen_below(sightings, end - 1) + Int(is_seen(sightings, end - 1))
  }
}

// Whether the bytes that a sighting saw in `before` are in `after`, from `start` on.
internal spec fn sees_the_same(sighting: Sighting, before: [u8], after: [u8], start: Int) -> Bool {
  size = sighting.end - sighting.start
  0 <= start
    and start + size <= after.size
    and sighting.end <= before.size
    and every k in 0..size { after[start + k] == before[sighting.start + k] }
}

proof fn gap_adds_nothing(sightings: [Sighting], start: Int, end: Int) {
  require 0 <= start <= end
  require start == end or every seen in sightings { seen.end <= start or end <= seen.start }

  claim seen_below(sightings, end) == seen_below(sightings, start)

  if start < end { gap_adds_nothing(sightings, start, end - 1) }
}
