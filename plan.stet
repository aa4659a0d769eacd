// Deciding which buffers are worth compacting.
import ./buffers { BufferId }

// Copying `cost` bytes out of this buffer would lower the memory held by `gain`.
internal data Candidate { id: BufferId, cost: Size, gain: Size } where cost > 0, gain > 0

// Goes from the best candidate to the worst, and takes each one that still fits in the allowance.
internal fn choose(candidates: [Candidate], allowance: Size) -> List<Candidate> {
  claim result.sum(chosen => chosen.cost) <= allowance
  claim every chosen in result { candidates.has(chosen) }

  // Nothing is left out that the rest of the allowance would have paid for.
  claim every candidate in candidates {
    result.has(candidate) or result.sum(chosen => chosen.cost) + candidate.cost > allowance
  }

  var affordable = candidates.filter(candidate => candidate.cost <= allowance)

  // If they all fit, leaving them unsorted lets the caller go through memory in order.
  if affordable.sum(candidate => candidate.cost) <= allowance { return affordable }
  affordable.sort_with(is_better)
  var plan = List<Candidate>(), left = allowance
  for candidate in affordable {
    if candidate.cost <= left {
      plan.push(candidate)
      left -= candidate.cost
    }
  }

  plan
}

// Compares gain per byte copied exactly, by cross-multiplying. A tie goes to the larger gain.
fn is_better(a: Candidate, b: Candidate) -> Bool {
  (ours, theirs) = (i128(a.gain) * i128(b.cost), i128(b.gain) * i128(a.cost))
  ours > theirs or (ours == theirs and a.gain > b.gain)
}
