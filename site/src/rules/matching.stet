// Decides which portion goes in which cup. Both are given in drops, and the lists are equally long.

// Returns the portions in the order of the cups that they go in.
pub fn match_to_cups(portions: [Size], cups: [Size]) -> List<Size> {
  require portions.size == cups.size
  claim is_permutation(result, portions)
  claim is_best_match(result, cups)

  // Nobody has to watch someone with a smaller cup get a bigger drink.
  claim is_in_order(result, cups)
  claim terminates

  var poured: List<Size> = portions
  while find_trade(poured, cups) is some((smaller, bigger)) {
    decreases squared_error(poured, cups)

    proof trade_helps(poured, cups, smaller, bigger)
    poured.swap(smaller, bigger)
  }

  prove is_best_match(poured, cups) by { in_order_is_best(poured, cups) }
  poured
}

// Finds a cup that holds more juice than a bigger cup does, and that bigger cup.
fn find_trade(poured: [Size], cups: [Size]) -> (Int, Int)? {
  require poured.size == cups.size
  claim (result is none) == is_in_order(poured, cups)
  claim if result is some((a, b)) { 0 <= a < cups.size and 0 <= b < cups.size }

  for smaller in 0..cups.size {
    for bigger in 0..cups.size {
      if cups[smaller] < cups[bigger] and poured[smaller] > poured[bigger] {
        return (smaller, bigger)
      }
    }
  }

  none
}

// What matches are compared by: the total error, and then how short the worst off is.
pub fn cost(poured: [Size], cups: [Size]) -> (Int, Int) {
  require poured.size == cups.size
  claim result.0 == total_error(poured, cups) and result.1 == most_short(poured, cups)

  var error = 0, worst = 0
  for i in reverse 0..cups.size {
    short = Int(cups[i]) - poured[i]
    error += short.abs()
    worst = max(worst, short)
  }

  (error, worst)
}

pub spec fn most_short(poured: [Size], cups: [Size]) -> Int {
  spec count = min(poured.size, cups.size)
  claim result >= 0 and every i in 0..count { cups[i] - poured[i] <= result }
  claim result == 0 or any i in 0..count { cups[i] - poured[i] == result }

  if poured.is_empty() or cups.is_empty() { return 0 }
  max(cups[0] - poured[0], most_short(poured[1..], cups[1..]))
}

// How many drops too many or too few there are, over all the cups.
pub spec fn total_error(poured: [Size], cups: [Size]) -> Int {
  if poured.is_empty() or cups.is_empty() { return 0 }
  (poured[0] - cups[0]).abs() + total_error(poured[1..], cups[1..])
}

// No other way to hand out the same portions has a smaller total error, or leaves the worst off
// less short.
pub spec fn is_best_match(poured: [Size], cups: [Size]) -> Bool {
  every other: List<Size> {
    if is_permutation(other, poured) { is_no_worse_on_both_counts(poured, other, cups) }
  }
}

// This goes by `cost`, so a smaller error wins even if it leaves the worst off shorter.
pub spec fn costs_no_more(drinks: [Size], rival: [Size], cups: [Size]) -> Bool {
  (error, other) = (total_error(drinks, cups), total_error(rival, cups))
  error < other or (error == other and most_short(drinks, cups) <= most_short(rival, cups))
}

// This says more than `costs_no_more`, since neither figure may be worse.
pub spec fn is_no_worse_on_both_counts(poured: [Size], rival: [Size], cups: [Size]) -> Bool {
  total_error(poured, cups) <= total_error(rival, cups)
    and most_short(poured, cups) <= most_short(rival, cups)
}

pub spec fn is_in_order(poured: [Size], cups: [Size]) -> Bool {
  poured.size == cups.size and every a in 0..cups.size {
    every b in 0..cups.size {
      if cups[a] < cups[b] { poured[a] <= poured[b] }
    }
  }
}

// The rest of this file is proof, and is never run.

pub proof fn in_order_is_best(poured: [Size], cups: [Size]) {
  require is_in_order(poured, cups)
  claim is_best_match(poured, cups)

  prove every other: List<Size> {
    if is_permutation(other, poured) { is_no_worse_on_both_counts(poured, other, cups) }
  } by {
    if is_permutation(other, poured) { beats(poured, other, cups) }
  }
}

// The rival can trade so that the biggest cup gets the biggest portion, at no cost. The two then
// agree on that cup, and the same goes for the cups that are left.
proof fn beats(poured: [Size], rival: [Size], cups: [Size]) {
  require is_in_order(poured, cups), is_permutation(rival, poured)
  claim is_no_worse_on_both_counts(poured, rival, cups)
  decreases cups.size

  if cups.is_empty() { return }
  top = biggest(poured, cups, cups.size)
  holder = rival.find(poured[top]) else return
  traded = rival.swapped(top, holder)

  // The trade changes two cups, one after the other.
  error_with(rival, cups, top, rival[holder])
  error_with(rival.with_item_at(top, rival[holder]), cups, holder, rival[top])

  // The trade did the rival no harm, so it's enough to beat the traded version.
  prove total_error(traded, cups) <= total_error(rival, cups)
  prove most_short(traded, cups) <= most_short(rival, cups)
  error_without(poured, cups, top)
  error_without(traded, cups, top)
  beats(poured.without(top), traded.without(top), cups.without(top))
}

// Among the first `count` cups, one that's the biggest and holds the most.
spec fn biggest(poured: [Size], cups: [Size], count: Int) -> Int {
  require is_in_order(poured, cups), 1 <= count <= cups.size
  claim 0 <= result < count
  claim every i in 0..count { cups[i] <= cups[result] and poured[i] <= poured[result] }

  last = count - 1
  if last == 0 { return 0 }
  best = biggest(poured, cups, last)
  if cups[last] > cups[best] or poured[last] > poured[best] { last } else { best }
}

proof fn error_with(poured: [Size], cups: [Size], at: Int, portion: Size) {
  require poured.size == cups.size, 0 <= at < cups.size
  claim total_error(poured.with_item_at(at, portion), cups)
    == total_error(poured, cups) - (poured[at] - cups[at]).abs() + (portion - cups[at]).abs()

  if at > 0 { error_with(poured[1..], cups[1..], at - 1, portion) }
}

proof fn error_without(poured: [Size], cups: [Size], at: Int) {
  require poured.size == cups.size, 0 <= at < cups.size
  claim total_error(poured.without(at), cups.without(at))
    == total_error(poured, cups) - (poured[at] - cups[at]).abs()
  claim most_short(poured, cups)
    == max(cups[at] - poured[at], most_short(poured.without(at), cups.without(at)))

  if at > 0 { error_without(poured[1..], cups[1..], at - 1) }
}

// A trade may leave the total error as it was, but it always lowers this, so the trading ends.
spec fn squared_error(poured: [Size], cups: [Size]) -> Int {
  claim result >= 0

  if poured.is_empty() or cups.is_empty() { return 0 }
  square(poured[0] - cups[0]) + squared_error(poured[1..], cups[1..])
}

spec fn square(n: Int) -> Int { n * n }

proof fn trade_helps(poured: [Size], cups: [Size], smaller: Int, bigger: Int) {
  require poured.size == cups.size, 0 <= smaller < cups.size, 0 <= bigger < cups.size
  require cups[smaller] < cups[bigger], poured[smaller] > poured[bigger]
  claim squared_error(poured.swapped(smaller, bigger), cups) < squared_error(poured, cups)

  squared_error_with(poured, cups, smaller, poured[bigger])
  squared_error_with(poured.with_item_at(smaller, poured[bigger]), cups, bigger, poured[smaller])
}

proof fn squared_error_with(poured: [Size], cups: [Size], at: Int, portion: Size) {
  require poured.size == cups.size, 0 <= at < cups.size
  claim squared_error(poured.with_item_at(at, portion), cups)
    == squared_error(poured, cups) - square(poured[at] - cups[at]) + square(portion - cups[at])

  if at > 0 { squared_error_with(poured[1..], cups[1..], at - 1, portion) }
}
