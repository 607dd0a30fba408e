// Decides which two portions share a cup, when there's one more portion than there are cups.
import ./matching { cost, costs_no_more, is_best_match, match_to_cups, most_short, total_error }

// The drinks are in the order of the cups, and one that has `shared` drops is made of two portions.
pub data Pairing { drinks: List<Size>, shared: Size, seconds: Size } where seconds <= shared

// The two portions make one drink, and each of the others makes one by itself.
pub spec fn is_made_of(pairing: Pairing, portions: [Size]) -> Bool {
  pairing.drinks.has(pairing.shared)
    and is_permutation(
      pairing.drinks + [Size(pairing.shared - pairing.seconds), pairing.seconds],
      portions + [pairing.shared],
    )
}

pub spec fn is_best_pairing(drinks: [Size], portions: [Size], cups: [Size]) -> Bool {
  every rival: Pairing {
    if is_made_of(rival, portions) { costs_no_more(drinks, rival.drinks, cups) }
  }
}

// `line` has the cups' places, beginning with the one that a tie favours most.
pub fn best_pairing(portions: [Size], cups: [Size], line: [Int]) -> Pairing {
  require portions.size == cups.size + 1, not cups.is_empty()
  require line.all(cup => 0 <= cup < cups.size)
  claim is_made_of(result, portions) and 2 * result.seconds <= result.shared
  claim is_best_pairing(result.drinks, portions, cups)

  pairings = every_pairing(portions, cups)
  least = pairings.map(pairing => cost(pairing.drinks, cups)).min() else panic("there's a pair")
  best = pairings
      .filter(pairing => cost(pairing.drinks, cups) == least)
      .map(pairing => Pairing { ..pairing, drinks: favour(pairing.drinks, cups, line) })
      .max_by(pairing => line.map(cup => pairing.drinks[cup]))
    else panic("one of them has the least cost")
  prove every rival: Pairing {
    if is_made_of(rival, portions) { costs_no_more(best.drinks, rival.drinks, cups) }
  } by {
    was_tried(rival, pairings, portions, cups)
  }

  best
}

// Each two portions are tried together, with the drinks matched to the cups by size.
fn every_pairing(portions: [Size], cups: [Size]) -> List<Pairing> {
  require portions.size == cups.size + 1
  claim every pairing in result {
    is_made_of(pairing, portions)
      and 2 * pairing.seconds <= pairing.shared
      and is_best_match(pairing.drinks, cups)
  }

  claim has_every_pair(result, portions, portions.size)

  var pairings = List<Pairing>()
  for later in 0..portions.size {
    invariant has_every_pair(pairings, portions, later)

    for earlier in 0..later { pairings.push(paired(portions, cups, earlier, later)) }
  }

  pairings
}

fn paired(portions: [Size], cups: [Size], earlier: Int, later: Int) -> Pairing {
  require portions.size == cups.size + 1, 0 <= earlier < later < portions.size
  claim is_made_of(result, portions) and 2 * result.seconds <= result.shared
  claim is_best_match(result.drinks, cups)
  claim result.shared == portions[earlier] + portions[later]
  claim result.seconds == min(portions[earlier], portions[later])

  var drinks: List<Size> = portions
  drinks[earlier] += portions[later]
  _ = drinks.remove(later)
  Pairing {
    drinks: match_to_cups(drinks, cups),
    shared: drinks[earlier],
    seconds: min(portions[earlier], portions[later]),
  }
}

// Each cup in the line trades up with those behind it, as far as it can at no cost. It begins with
// the smallest of their drinks, which leaves those matched by size.
fn favour(matched: [Size], cups: [Size], line: [Int]) -> List<Size> {
  require matched.size == cups.size, line.all(cup => 0 <= cup < cups.size)
  claim is_permutation(result, matched) and costs_no_more(result, matched, cups)

  var drinks: List<Size> = matched
  for turn, cup in line {
    for other in line[turn + 1..].sorted_by(i => (drinks[i], cups[i])) {
      if drinks[other] <= drinks[cup] { continue }
      var traded = copy drinks
      traded.swap(cup, other)
      if cost(traded, cups) <= cost(drinks, cups) { drinks = traded }
    }
  }

  drinks
}

// The rest of this file is proof, and is never run.

spec fn has_pair(pairings: [Pairing], a: Size, b: Size) -> Bool {
  any pairing in pairings { pairing.shared == a + b and pairing.seconds == min(a, b) }
}

spec fn has_every_pair(pairings: [Pairing], portions: [Size], count: Int) -> Bool {
  every later in 0..min(count, portions.size) {
    every earlier in 0..later { has_pair(pairings, portions[earlier], portions[later]) }
  }
}

// The rival's two portions were tried together, and the same drinks were then matched by size.
proof fn was_tried(rival: Pairing, pairings: [Pairing], portions: [Size], cups: [Size]) {
  require is_made_of(rival, portions), has_every_pair(pairings, portions, portions.size)
  require every pairing in pairings {
    is_made_of(pairing, portions) and is_best_match(pairing.drinks, cups)
  }

  claim any pairing in pairings { costs_no_more(pairing.drinks, rival.drinks, cups) }

  (a, b) = (Size(rival.shared - rival.seconds), rival.seconds)
  prove has_pair(pairings, a, b)
  tried = pairings.first_where(it => it.shared == a + b and it.seconds == min(a, b)) else return
  prove is_permutation(rival.drinks, tried.drinks)
}
