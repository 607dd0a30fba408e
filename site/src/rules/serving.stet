// The end of a breakfast: who got what, and how fair that was.
import ./matching {
  cost, in_order_is_best, is_best_match, is_in_order, is_no_worse, match_to_cups, most_short,
  total_error,
}
import ./pairing { Pairing, best_pairing, costs_no_more, is_best_pairing, is_made_of }

part least_error

// The most that anyone may be short by, in drops, for each number of stars.
pub const three_star_shortfall = 2
pub const two_star_shortfall = 5
pub const one_star_shortfall = 9

pub type Stars = Int where 0 <= it <= 3

pub data Drink { wanted: Size, got: Size }

pub data Helping { cup: Int, drops: Size }

// A cup gets one portion, or nothing, and one cup may get a second, which its drink includes. A
// portion that gets no cup is left over.
pub data Serving {
  drinks: List<Drink>,
  second_helping: Helping? = none,
  leftovers: List<Size>,
  error: Int,
}

// `owed` has what each cup's astronaut is owed, or is empty if nobody keeps count.
pub fn serve(portions: [Size], cups: [Size], owed: [Int] = []) -> Serving {
  require owed.size <= cups.size, are_portions(portions)
  spec has_spare = portions.size > cups.size > 0
  spec as_usual = serve_spare_as_seconds(portions, cups, owed)
  claim is_way_to_pour(result, portions, cups) and result.error == error_in(result)
  claim (result.second_helping is not none) == has_spare
  claim if not has_spare { result == serve_firsts(portions, cups, owed) }

  // No other way to pour has a smaller error, or the same error with a better lot for whoever comes
  // off worst.
  claim every rival: Serving {
    if is_way_to_pour(rival, portions, cups) { is_as_good(result, rival) }
  }

  // The usual serving stands if it does as well.
  claim if is_as_good(as_usual, result) { result == as_usual }
  claim if cups.all(cup => cup > 0) { leaves_the_smallest(result) }

  if portions.size <= cups.size or cups.is_empty() {
    firsts = serve_firsts(portions, cups, owed)
    prove every rival: Serving {
      if is_way_to_pour(rival, portions, cups) { is_as_good(firsts, rival) }
    } by {
      if not cups.is_empty() { best_match_is_best(firsts, rival, portions, cups) }
    }

    return firsts
  }

  usual = serve_spare_as_seconds(portions, cups, owed)
  best = serve_best_pair(portions, cups, owed_to_each(cups, owed))
  if (best.error, best.worst_shortfall()) < (usual.error, usual.worst_shortfall()) {
    best
  } else {
    usual
  }
}

// Each has some juice, and they could all have come from one blob.
fn are_portions(portions: [Size]) -> Bool {
  portions.all(drops => drops > 0) and portions.sum() <= Size.largest()
}

// Each portion goes, whole, into one cup or is left over. One cup may have two, if none is empty.
spec fn is_way_to_pour(serving: Serving, portions: [Size], cups: [Size]) -> Bool {
  serving.drinks.map(drink => drink.wanted) == cups
    and drops_in(serving) == portions.sum()
    and (if serving.second_helping is some(helping) {
      0 <= helping.cup < cups.size
        and 0 < helping.drops < serving.drinks[helping.cup].got
        and every drink in serving.drinks { drink.got > 0 }
    })
    and every drops: Size {
      as_seconds = if serving.second_helping?.drops == drops { 1 } else { 0 }
      if drops > 0 {
        serving.first_portions().count_of(drops) + as_seconds + serving.leftovers.count_of(drops)
          == portions.count_of(drops)
      }
    }
}

spec fn is_as_good(serving: Serving, rival: Serving) -> Bool {
  error_in(serving) < error_in(rival)
    or (error_in(serving) == error_in(rival)
      and serving.worst_shortfall() <= rival.worst_shortfall())
}

// The seconds are the smaller of the two that share a cup, and nothing bigger is left over.
spec fn leaves_the_smallest(serving: Serving) -> Bool {
  if serving.second_helping is some(helping) {
    2 * helping.drops <= serving.drinks[helping.cup].got and every spare in serving.leftovers {
      spare <= helping.drops and every first in serving.first_portions() { spare <= first }
    }
  }
}

// Leaves the smallest portions over, and lets any two of the rest share any cup.
fn serve_best_pair(portions: [Size], cups: [Size], owed: [Int]) -> Serving {
  require portions.size > cups.size > 0, owed.size == cups.size, are_portions(portions)
  claim is_way_to_pour(result, portions, cups) and result.error == error_in(result)
  claim result.second_helping is not none and leaves_the_smallest(result)
  claim every rival: Serving {
    if is_way_to_pour(rival, portions, cups) { is_as_good(result, rival) }
  }

  rising = portions.sorted()
  left_over = portions.size - cups.size - 1
  line = List.filled_by(cups.size, i => i).sorted_by(i => (-owed[i], -Int(cups[i])))
  best = best_pairing(rising[left_over..], cups, line)
  cup = line.first_where(i => best.drinks[i] == best.shared) else panic("a cup has the pair")
  serving = Serving {
    drinks: List.filled_by(cups.size, i => Drink { wanted: cups[i], got: best.drinks[i] }),
    second_helping: Helping { cup, drops: best.seconds },
    leftovers: rising[..left_over],
    error: cost(best.drinks, cups).0 + rising[..left_over].sum(),
  }

  prove drunk(serving) == best.drinks
  proof in_figures(serving, cups)
  spec poured = serving.first_portions() + [best.seconds]
  prove serving.first_portions() == best.drinks.with_item_at(cup, Size(best.shared - best.seconds))
  prove is_permutation(poured, rising[left_over..])
  prove poured.sum() == rising[left_over..].sum()
  prove every drops in poured {
    drops > 0 and every spare in serving.leftovers { spare <= drops }
  }

  prove every rival: Serving {
    if is_way_to_pour(rival, portions, cups) { is_as_good(serving, rival) }
  } by {
    best_pair_is_best(serving, rival, rising, cups)
  }

  serving
}

// The usual serving, which matches the first portions as if there were no seconds, and then gives
// the biggest spare one to whoever is most drops short. Saved tours are replayed by this, so it
// mustn't change.
pub fn serve_spare_as_seconds(portions: [Size], cups: [Size], owed: [Int] = []) -> Serving {
  require owed.size <= cups.size, are_portions(portions)
  spec has_spare = portions.size > cups.size > 0
  spec firsts = if has_spare {
    serve_firsts(portions, cups, owed_to_each(cups, owed))
  } else {
    serve_firsts(portions, cups, owed)
  }

  claim is_way_to_pour(result, portions, cups) and result.error == error_in(result)
  claim (result.second_helping is not none) == has_spare
  claim if result.second_helping is some(helping) {
    is_due(helping, firsts, owed_to_each(cups, owed)) and differs_only_by(helping, firsts, result)
  } else {
    result == firsts
  }

  claim result.first_portions() == firsts.drinks.map(drink => drink.got)
  claim if cups.all(cup => cup > 0) { leaves_the_smallest(result) }

  // These seconds never leave anyone worse off.
  claim result.error <= firsts.error and result.stars() >= firsts.stars()

  if portions.size <= cups.size or cups.is_empty() { return serve_firsts(portions, cups, owed) }

  // With a balance for every cup, the order in which the portions float can't decide who has
  // seconds.
  balances = owed_to_each(cups, owed)
  matched = serve_firsts(portions, cups, balances)
  prove is_permutation(handed_out(matched), portions)
  prove every drops in handed_out(matched) { drops > 0 }
  prove every i, drink in matched.drinks { handed_out(matched)[i] == drink.got and drink.got > 0 }
  prove every i, spare in matched.leftovers {
    handed_out(matched)[cups.size + i] == spare and spare > 0
  }

  prove every i, drink in matched.drinks {
    every spare in matched.leftovers { cups[i] == 0 or spare <= drink.got }
  }

  serving = with_seconds(matched, balances)
  prove if serving.second_helping is some(helping) { matched.leftovers.has(helping.drops) }
  serving
}

fn owed_to_each(cups: [Size], owed: [Int]) -> List<Int> {
  claim result.size == cups.size
  claim every i, balance in result {
    balance == (if i < owed.size { owed[i] } else { 0 })
  }

  List.filled_by(cups.size, i => owed.get(i) else 0)
}

fn with_seconds(firsts: Serving, owed: [Int]) -> Serving {
  require owed.size == firsts.drinks.size, firsts.second_helping is none
  claim if result.second_helping is some(helping) {
    is_due(helping, firsts, owed) and differs_only_by(helping, firsts, result)
  } else {
    result == firsts
  }

  claim if result.second_helping is not none { result.error == error_in(result) }
  claim drops_in(result) == drops_in(firsts) and error_in(result) <= error_in(firsts)
  claim result.stars() >= firsts.stars()
  claim every drops: Size {
    as_seconds = if result.second_helping?.drops == drops { 1 } else { 0 }
    as_seconds + result.leftovers.count_of(drops) == firsts.leftovers.count_of(drops)
  }

  if firsts.drinks.any(drink => drink.got == 0) { return firsts }
  drops = firsts.leftovers.max() else return firsts
  cup = List.filled_by(owed.size, i => i).max_by(i => (firsts.drinks[i].shortfall(), owed[i], -i))
    else return firsts
  var drinks = copy firsts.drinks, leftovers = copy firsts.leftovers
  drinks[cup].got += drops
  _ = leftovers.remove(leftovers.find(drops) else panic("the biggest leftover is one of them"))
  error = drinks.sum(drink => (Int(drink.got) - drink.wanted).abs()) + leftovers.sum()
  Serving { drinks, second_helping: Helping { cup, drops }, leftovers, error }
}

// It's the biggest spare portion, and goes to whoever is most drops short, then to whoever is owed
// more, and then to whoever comes first.
spec fn is_due(helping: Helping, firsts: Serving, owed: [Int]) -> Bool {
  cup = helping.cup
  0 <= cup < firsts.drinks.size
    and (every spare in firsts.leftovers { spare <= helping.drops })
    and every i, other in firsts.drinks {
      (most, short) = (firsts.drinks[cup].shortfall(), other.shortfall())
      most > short
        or (most == short and (owed[cup] > owed[i] or (owed[cup] == owed[i] and cup <= i)))
    }
}

// One leftover has gone, whole, into one cup.
spec fn differs_only_by(helping: Helping, before: Serving, after: Serving) -> Bool {
  is_permutation(after.leftovers + [helping.drops], before.leftovers)
    and after.drinks.size == before.drinks.size
    and every i, drink in before.drinks {
      after.drinks[i].wanted == drink.wanted
        and after.drinks[i].got == drink.got + (if i == helping.cup { helping.drops } else { 0 })
    }
}

spec fn drops_in(serving: Serving) -> Int {
  serving.drinks.sum(drink => drink.got) + serving.leftovers.sum()
}

// Every drop that's short, over or left over.
spec fn error_in(serving: Serving) -> Int {
  serving.drinks.sum(drink => (drink.got - drink.wanted).abs()) + serving.leftovers.sum()
}

// What each cup was given before any seconds.
pub fn Serving.first_portions(self) -> List<Size> {
  var portions = @drinks.map(drink => drink.got)
  if @second_helping is some(helping) { portions[helping.cup] -= helping.drops }
  portions
}

// Serves without seconds. To make the lists equally long, an empty cup counts as getting a portion
// of no drops, and a leftover as going in a cup that holds none. So every drop that's left over
// adds to the error.
pub fn serve_firsts(portions: [Size], cups: [Size], owed: [Int] = []) -> Serving {
  require owed.size <= cups.size
  spec places = max(portions.size, cups.size)
  claim result.drinks.map(drink => drink.wanted) == cups and result.second_helping is none
  claim is_permutation(handed_out(result), with_zeros(portions, places))
  claim is_best_match(handed_out(result), with_zeros(cups, places))
  claim is_in_order(handed_out(result), with_zeros(cups, places))
  claim result.error == total_error(handed_out(result), with_zeros(cups, places))
  claim result.error == error_in(result)

  // Between equal cups, more goes to whoever is owed more, and then to whoever comes first.
  claim every a in 0..owed.size {
    every b in 0..owed.size {
      if cups[a] == cups[b] and (owed[a] > owed[b] or (owed[a] == owed[b] and a < b)) {
        result.drinks[a].got >= result.drinks[b].got
      }
    }
  }

  // No juice goes missing on the way to the cups.
  claim handed_out(result).sum() == portions.sum()

  // No portion is poured twice, or lost.
  claim every drops: Size {
    if drops > 0 {
      result.drinks.map(drink => drink.got).count_of(drops) + result.leftovers.count_of(drops)
        == portions.count_of(drops)
    }
  }

  count = max(portions.size, cups.size)
  sizes = padded(cups, count)
  poured = match_to_cups(padded(portions, count), ranks(sizes, owed))
  proof in_order_is_best(poured, sizes)
  drinks = List.filled_by(cups.size, i => Drink { wanted: cups[i], got: poured[i] })
  serving = Serving { drinks, leftovers: poured[cups.size..], error: cost(poured, sizes).0 }
  prove handed_out(serving) == poured
  proof error_by_cups(serving.drinks, serving.leftovers, poured, sizes)
  serving
}

// Stands in for the cups' sizes. It keeps their order, and sets equal cups apart by what's owed.
fn ranks(cups: [Size], owed: [Int]) -> List<Size> {
  claim result.size == cups.size
  claim every a in 0..cups.size {
    every b in 0..cups.size {
      if need(cups, owed, a) < need(cups, owed, b) { result[a] < result[b] }
    }
  }

  needs = List.filled_by(cups.size, i => need(cups, owed, i))
  needs.map(mine => needs.count(other => other < mine))
}

fn need(cups: [Size], owed: [Int], at: Int) -> (Int, Int, Int) {
  if at < owed.size { (cups[at], owed[at], -at) } else { (cups[at], 0, 0) }
}

spec fn handed_out(serving: Serving) -> [Size] {
  serving.drinks.map(drink => drink.got) + serving.leftovers
}

spec fn with_zeros(amounts: [Size], count: Int) -> [Size] {
  amounts + range_list(amounts.size, count).map(_ => Size(0))
}

fn padded(amounts: [Size], count: Size) -> List<Size> {
  require amounts.size <= count
  claim result == with_zeros(amounts, count)
  claim result.sum() == amounts.sum()

  amounts + List.filled(count - amounts.size, Size(0))
}

// Counting a leftover as a drink in a cup that holds none is the same as counting all its drops.
proof fn error_by_cups(drinks: [Drink], leftovers: [Size], poured: [Size], cups: [Size]) {
  require poured == drinks.map(drink => drink.got) + leftovers, cups.size == poured.size
  require every i, cup in cups {
    cup == (if i < drinks.size { drinks[i].wanted } else { 0 })
  }

  claim total_error(poured, cups)
    == drinks.sum(drink => (drink.got - drink.wanted).abs()) + leftovers.sum()
  decreases poured.size

  if not drinks.is_empty() {
    error_by_cups(drinks[1..], leftovers, poured[1..], cups[1..])
  } else if not leftovers.is_empty() {
    error_by_cups(drinks, leftovers[1..], poured[1..], cups[1..])
  }
}

pub fn Drink.shortfall(self) -> Int {
  claim if @got >= @wanted { result == 0 } else { @got + result == @wanted }

  max(Int(@wanted) - @got, 0)
}

pub type Verdict = content | swamped | a_little_short | short | empty

pub fn Drink.verdict(self) -> Verdict {
  if @got == 0 { return :empty }
  if @shortfall() > two_star_shortfall { return :short }
  if @shortfall() > three_star_shortfall { return :a_little_short }
  if @got > @wanted + two_star_shortfall { :swamped } else { :content }
}

fn Serving.worst_shortfall(self) -> Int {
  claim every drink in @drinks { drink.shortfall() <= result }
  claim result == 0 or any drink in @drinks { drink.shortfall() == result }

  @drinks.map(drink => drink.shortfall()).max() else 0
}

// A breakfast is as fair as it is to whoever came off worst.
pub fn Serving.stars(self) -> Stars {
  claim (result >= 1) == everyone_is_within(self, 9)
  claim (result >= 2) == everyone_is_within(self, 5)
  claim (result == 3) == everyone_is_within(self, 2)

  if @drinks.any(drink => drink.got == 0) { return 0 }
  worst = @worst_shortfall()
  if worst <= three_star_shortfall { return 3 }
  if worst <= two_star_shortfall { return 2 }
  if worst <= one_star_shortfall { 1 } else { 0 }
}

spec fn everyone_is_within(serving: Serving, drops: Int) -> Bool {
  every drink in serving.drinks { drink.got > 0 and drink.got + drops >= drink.wanted }
}
