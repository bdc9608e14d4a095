// Searches for the few gaps that something depends on.

// `found` is what the attempt on just these gaps returned, or none if they're all that were given.
pub data Shrunk<T> { gaps: List<Size>, found: T? }

// Leaves out gaps for as long as `attempt` still finds something with the rest.
pub fn shrink<T: Owned>(gaps: [Size], attempt: fn([Size]) -> T?) -> Shrunk<T> {
  claim if result.found is none {
    result.gaps == gaps
  } else {
    result.gaps.size < gaps.size and identical(attempt(result.gaps), result.found)
  }

  claim are_needed(result.gaps, 0, result.gaps.size, attempt)

  var kept = copy gaps, found: T? = none
  loop {
    known = kept.size

    // Most gaps don't matter, so the batch doubles after each success. `start..end` are untried.
    var start = 0, end = kept.size, batch = 1, is_from_end = false
    while start < end {
      invariant 0 <= start <= end <= kept.size <= known and batch >= 1
      invariant if kept.size == known {
        are_needed(kept, 0, start, attempt) and are_needed(kept, end, known, attempt)
      }

      count = min(batch, end - start)
      at = if is_from_end { end - count } else { start }
      fewer = kept[..at] + kept[at + count..]
      if attempt(fewer) is some(latest) {
        kept = fewer
        found = latest
        end -= count
        batch = 2 * count
      } else if count > 1 {
        batch = count / 2
      } else {
        // If each gap holds its neighbor in place, they can only go from one of the ends.
        if is_from_end { end -= 1 } else { start += 1 }
        is_from_end = not is_from_end
      }
    }

    // A gap may only have been needed because of another that has now gone.
    if kept.size == known { return Shrunk { gaps: kept, found } }
  }
}

// The attempt finds nothing without any one of the gaps `start..end`.
spec fn are_needed<T: Owned>(
  gaps: [Size],
  start: Int,
  end: Int,
  attempt: fn([Size]) -> T?,
) -> Bool {
  every at in 0..gaps.size {
    if start <= at < end { attempt(gaps[..at] + gaps[at + 1..]) is none }
  }
}
