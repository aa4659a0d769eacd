// Deciding which buffers are worth compacting.
import ./buffers { BufferId }

// Copying `cost` bytes out of this buffer would lower the memory held by `gain`.
internal data Candidate { id: BufferId, cost: Size, gain: Size } where cost > 0, gain > 0

// Goes from the best candidate to the worst, and takes each one that still fits in the allowance.
internal fn choose(candidates: [Candidate], allowance: Size) -> List<Candidate> {
  claim result.sum(chosen => chosen.cost) <= allowance
  claim every chosen in result { candidates.has(chosen) }

  // No buffer is taken twice.
  claim if are_distinct(candidates) { are_distinct(result) }

  // A buffer never loses out to a worse one. It's only left out if the chosen buffers that are at
  // least as good leave too little of the allowance for it.
  claim every candidate in candidates {
    result.has(candidate) or spent_ahead_of(candidate, result) + candidate.cost > allowance
  }

  // Nothing is left out that the rest of the allowance would have paid for.
  claim every candidate in candidates {
    result.has(candidate) or result.sum(chosen => chosen.cost) + candidate.cost > allowance
  }

  var affordable = candidates.filter(candidate => candidate.cost <= allowance)

  // If they all fit, leaving them unsorted lets the caller go through memory in order.
  if affordable.sum(candidate => i128(candidate.cost)) <= allowance { return affordable }
  affordable.sort_with(is_better)
  var plan = List<Candidate>(), left = allowance
  for done, candidate in affordable {
    invariant left == allowance - plan.sum(chosen => chosen.cost) and left >= 0
    invariant every chosen in plan {
      any i in 0..done { affordable[i] == chosen }
    }

    invariant if are_distinct(affordable) { are_distinct(plan) }

    // Each candidate so far was either taken, or crowded out by ones that are as good.
    invariant every seen in affordable[..done] {
      plan.has(seen) or spent_ahead_of(seen, plan) + seen.cost > allowance
    }

    invariant every seen in affordable[..done] { plan.has(seen) or seen.cost > left }

    // This is why a candidate that doesn't fit can only have lost to ones that are as good.
    prove every chosen in plan { not outranks(candidate, chosen) }
    if candidate.cost <= left {
      plan.push(candidate)
      left -= candidate.cost
    }
  }

  plan
}

// Takes every candidate that's at most half visible, and then the best of the rest until `excess`
// bytes are freed.
internal fn choose_to_free(candidates: [Candidate], excess: Size) -> List<Candidate> {
  claim every chosen in result { candidates.has(chosen) }
  claim if are_distinct(candidates) { are_distinct(result) }
  claim gain_of(result) >= min(excess, gain_of(candidates))

  // A buffer is only left out if it's more than half visible, and no better than any that's taken.
  claim every candidate in candidates {
    result.has(candidate)
      or (candidate.cost > candidate.gain
        and every chosen in result { not outranks(candidate, chosen) })
  }

  // One that's more than half visible is only taken if the better ones don't free enough.
  claim every chosen in result {
    chosen.cost <= chosen.gain or gain_ahead_of(chosen, result) < excess
  }

  var ranked = copy candidates
  ranked.sort_with(is_better)
  var plan = List<Candidate>(), left = excess
  for done, candidate in ranked {
    invariant plan == ranked[..done] and left == max(excess - gain_of(plan), 0)
    invariant every chosen in plan {
      chosen.cost <= chosen.gain or gain_ahead_of(chosen, plan) < excess
    }

    if left == 0 and candidate.cost > candidate.gain {
      prove every later in ranked[done..] { later.cost > later.gain } by {
        worse_is_fuller(candidate, later)
      }

      break
    }

    prove every chosen in plan { not outranks(candidate, chosen) }
    plan.push(candidate)
    left = max(left - candidate.gain, 0)
  }

  plan
}

// Compares gain per byte copied exactly, by cross-multiplying. A tie goes to the larger gain.
fn is_better(a: Candidate, b: Candidate) -> Bool {
  claim result == outranks(a, b)

  (ours, theirs) = (i128(a.gain) * i128(b.cost), i128(b.gain) * i128(a.cost))
  ours > theirs or (ours == theirs and a.gain > b.gain)
}

// The claims above are written in terms of these definitions, which are never compiled.

// Whether one buffer frees more for each byte copied, or as much for each byte and more in all.
internal spec fn frees_more(gain: Int, cost: Int, other_gain: Int, other_cost: Int) -> Bool {
  (ours, theirs) = (gain * other_cost, other_gain * cost)
  if ours == theirs { gain > other_gain } else { ours > theirs }
}

spec fn outranks(a: Candidate, b: Candidate) -> Bool { frees_more(a.gain, a.cost, b.gain, b.cost) }

// What a plan spends on the buffers that are at least as good as this one.
internal spec fn spent_ahead_of(candidate: Candidate, plan: [Candidate]) -> Int {
  plan.sum(chosen => if outranks(candidate, chosen) { 0 } else { chosen.cost })
}

internal spec fn gain_of(plan: [Candidate]) -> Int { plan.sum(chosen => chosen.gain) }

// What a plan frees from the buffers that are better than this one.
internal spec fn gain_ahead_of(candidate: Candidate, plan: [Candidate]) -> Int {
  plan.sum(chosen => if outranks(chosen, candidate) { chosen.gain } else { 0 })
}

internal spec fn are_distinct(candidates: [Candidate]) -> Bool {
  every j in 0..candidates.size {
    every i in 0..j { candidates[i].id != candidates[j].id }
  }
}

proof fn worse_is_fuller(a: Candidate, b: Candidate) {
  claim if a.cost > a.gain and not outranks(b, a) { b.cost > b.gain }
}
