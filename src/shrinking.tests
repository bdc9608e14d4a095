fn up_to(count: Size) -> List<Size> { List.filled_by(count, gap => gap) }

fn as_bits(gaps: [Size]) -> Int { gaps.sum(gap => 1 << gap) }

// Each bit of `works` says whether one subset of the gaps is enough.
test "whichever subsets are enough, no gap of the result can be spared" (works: u64) {
  all = up_to(each(0..=6))
  Shrunk { gaps, found } = shrink(all, tried => {
    if ((works >> as_bits(tried)) & 1) == 1 { as_bits(tried) } else { none }
  })

  expect gaps == all.filter(gap => gaps.has(gap))
  expect found == if gaps == all { none } else { as_bits(gaps) }
  expect gaps == all or ((works >> as_bits(gaps)) & 1) == 1
  for gap in gaps { expect ((works >> (as_bits(gaps) - (1 << gap))) & 1) == 0 }
}

test "a gap that was only needed because of a later one goes too" {
  shrunk = shrink(up_to(3), tried => {
    if tried.has(1) and (tried.has(0) or not tried.has(2)) { true } else { none }
  })

  expect shrunk.gaps == [1]
}

test "gaps that can only go from one end take few attempts, whichever end that is" {
  is_from_end = each(false, true)
  var attempts = 0
  shrunk = shrink(up_to(4000), tried => {
    attempts += 1

    // The even gaps that remain have to be all of the first, or all of the last.
    chain = tried.filter(gap => gap % 2 == 0)
    is_legal = chain.is_empty()
      or if is_from_end {
        chain.last() == 2 * (chain.size - 1)
      } else {
        chain.first() == 4000 - 2 * chain.size
      }

    if is_legal and tried.has(2501) { true } else { none }
  })

  expect shrunk.gaps == [2501] and attempts < 100
}

test "a few gaps among thousands are found in a few attempts" {
  needed: List<Size> = [7, 2000, 3999]
  var attempts = 0
  shrunk = shrink(up_to(4000), tried => {
    attempts += 1
    if needed.all(gap => tried.has(gap)) { true } else { none }
  })

  expect shrunk.gaps == needed and attempts < 100
}
