// Searches for the few gaps that something depends on.

// `found` is what the attempt on just these gaps returned, or none if they're all that were given.
pub data Shrunk<T> { gaps: List<Size>, found: T? }

// Leaves out gaps for as long as `attempt` still finds something with the rest.
pub fn shrink<T: Owned>(gaps: [Size], attempt: fn([Size]) -> T?) -> Shrunk<T> {
  claim if result.found is none {
    result.gaps == gaps
  } else {
    result.gaps.size < gaps.size and identical(attempt(result.gaps), result.found)
  }

  claim are_needed(result.gaps, result.gaps.size, attempt)

  var kept = copy gaps, found: T? = none
  loop {
    known = kept.size

    // Most gaps don't matter, so the batch doubles after each success.
    var at = 0, batch = 1
    while at < kept.size {
      invariant at >= 0 and batch >= 1 and kept.size <= known
      invariant if kept.size == known { are_needed(kept, at, attempt) }

      count = min(batch, kept.size - at)
      fewer = kept[..at] + kept[at + count..]
      if attempt(fewer) is some(latest) {
        kept = fewer
        found = latest
        batch = 2 * count
      } else if count > 1 {
        batch = count / 2
      } else {
        at += 1
      }
    }

    // A gap may only have been needed because of a later one that has now gone.
    if kept.size == known { return Shrunk { gaps: kept, found } }
  }
}

// The attempt finds nothing without any one of the first `count` gaps.
spec fn are_needed<T: Owned>(gaps: [Size], count: Int, attempt: fn([Size]) -> T?) -> Bool {
  every at in 0..min(count, gaps.size) { attempt(gaps[..at] + gaps[at + 1..]) is none }
}
