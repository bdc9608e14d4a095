// Searches for the few gaps that something depends on.

// `found` is what the attempt on just these gaps returned, or none if they're all that were given.
pub data Shrunk<T> { gaps: List<Size>, found: T? }

// Leaves out gaps for as long as `attempt` still finds something with the rest.
pub fn shrink<T: Owned>(gaps: [Size], attempt: fn([Size]) -> T?) -> Shrunk<T> {
  var kept = copy gaps, found: T? = none
  loop {
    known = kept.size

    // Most gaps don't matter, so the batch doubles after each success.
    var at = 0, batch = 1
    while at < kept.size {
      count = min(batch, kept.size - at)
      fewer = kept[..at] + kept[at + count..]
      if attempt(fewer) is some(latest) {
        kept = fewer
        found = latest
        batch = 2 * count
      } else if count > 1 {
        batch = count / 2
      } else {
        at += 1
      }
    }

    // A gap may only have been needed because of a later one that has now gone.
    if kept.size == known { return Shrunk { gaps: kept, found } }
  }
}
