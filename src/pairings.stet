// Ways to give the input's items partners in the output, when they may have changed places.

import diff
import ./alignments { Pair }

// Each item is known by its index, and has one partner at most.
pub type Partners { pub readonly of_input: List<Size?>, pub readonly of_output: List<Size?> }

pub fn Partners.new(input_size: Size, output_size: Size) -> Partners {
  Partners { of_input: List.filled(input_size, none), of_output: List.filled(output_size, none) }
}

// Returns the pairs in the output's order.
pub fn Partners.pairs(self) -> List<Pair> {
  var found = List<Pair>()
  for output, partner in @of_output {
    if partner is some(input) { found.push(Pair { input, output }) }
  }

  found
}

// Gives each free item of `before`, in turn, the first free one of `after` that has its key and
// fits it.
pub fn Partners.pair_in_order<K: Key + Copy + Owned>(
  edit self,
  before: [(Size, K)],
  after: [(Size, K)],
  fits: fn(Pair) -> Bool,
) {
  var free = after.filter(item => @of_output[item.0] is none).group_by(item => item.1)
  for (input, key) in before {
    if @of_input[input] is not none { continue }
    edit candidates = free.get(key) else continue
    at = candidates.find_where(item => fits(Pair { input, output: item.0 })) else continue
    @join(input, candidates.remove(at).0)
  }
}

// Does the same, and then makes as many more pairs as it can by changing partners. That helps if
// an item took the only one that a later item fits.
pub fn Partners.pair_most<K: Key + Copy + Owned>(
  edit self,
  before: [(Size, K)],
  after: [(Size, K)],
  fits: fn(Pair) -> Bool,
) {
  @pair_in_order(before, after, fits)
  wanted = Set.of(after.filter(item => @of_output[item.0] is none).map(item => item.1))
  groups = after.filter(item => wanted.has(item.1)).group_by(item => item.1)
  for (input, key) in before {
    if @of_input[input] is none and groups.get(key) is some(group) {
      @make_room(input, group.map(item => item.0), fits)
    }
  }
}

// Looks for a chain in which each item takes the next one's partner, and the last takes a free one.
fn Partners.make_room(edit self, first: Size, candidates: [Size], fits: fn(Pair) -> Bool) {
  var pending: List<Size> = [first], takers = Map<Size, Size>()
  while pending.pop() is some(input) {
    for output in candidates {
      if takers.has(output) or not fits(Pair { input, output }) { continue }
      takers[output] = input
      holder = @of_output[output] else return @pass_along(output, takers)
      pending.push(holder)
    }
  }
}

fn Partners.pass_along(edit self, last: Size, takers: Map<Size, Size>) {
  var free: Size? = last
  while free is some(output) {
    input = takers.get(output) else panic("each link of the chain has a taker")
    given_up = copy @of_input[input]
    @join(input, output)
    free = given_up
  }
}

fn Partners.join(edit self, input: Size, output: Size) {
  @of_input[input] = output
  @of_output[output] = input
}

// Returns the index and the key of each item that has a key.
pub fn keyed<T, K: Owned>(items: [T], key_of: fn(T) -> K?) -> List<(Size, K)> {
  var found = List<(Size, K)>()
  for at, item in items {
    if take key_of(item) is some(key) { found.push((at, key)) }
  }

  found
}

// Something to recognize an item by. One with no item only shows what the others stand among.
pub data Clue { label: Int, item: Size? }

// Pairs items that keep their order, but may have changed. Where a diff of the clues spreads an
// item over several, it goes with the one that it shares the most with.
pub fn pair_by_clues(before: [Clue], after: [Clue]) -> List<Pair> {
  var votes = Map<Pair, Int>()
  for change in diff.items(before.map(clue => clue.label), after.map(clue => clue.label)) {
    if change is :same(was, now)
        and before[was].item is some(input)
        and after[now].item is some(output) {
      votes.increment(Pair { input, output })
    }
  }

  var found = List<Pair>(), last_count = 0
  for pair, count in votes {
    if found.last() is some(last) and (last.input == pair.input or last.output == pair.output) {
      if count <= last_count { continue }
      _ = found.pop()
    }

    found.push(pair)
    last_count = count
  }

  found
}
