// Lemmas for the claims in compaction.stet.
part of slices

proof fn survey_measures(pool: Pool, sightings: [Sighting], id: BufferId) {
  spec size = pool.buffers.content(id).size

  require is_survey_of(sightings, pool.slots, id)

  claim every sighting in sightings { sighting.start < sighting.end <= size }
  claim seen_below(sightings, size) == pool.visible_in(id)

  prove every at in 0..size { is_seen(sightings, at) == pool.sees(id, at) } by {
    survey_sees_the_same(pool, sightings, id, at)
  }

  prove every end in 0..=size {
    seen_below(sightings, end) == range_list(0, end).count(at => pool.sees(id, at))
  }
}

proof fn survey_sees_the_same(pool: Pool, sightings: [Sighting], id: BufferId, at: Int) {
  require is_survey_of(sightings, pool.slots, id)

  claim if is_seen(sightings, at) { pool.sees(id, at) }
  claim if pool.sees(id, at) { is_seen(sightings, at) }
}
