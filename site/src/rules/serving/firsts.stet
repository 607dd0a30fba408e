// The first portions: at most one for each cup, matched by size. Saved tours are replayed by this,
// so its answers mustn't change.
part of serving

// Serves without seconds. To make the lists equally long, an empty cup counts as getting a portion
// of no drops, and a leftover as going in a cup that holds none. So every drop that's left over
// adds to the error.
pub fn serve_firsts(portions: [Size], cups: [Size], owed: [Int]? = none) -> Serving {
  require fits_cups(owed, cups.size)
  spec places = max(portions.size, cups.size)
  claim result.drinks.map(drink => drink.wanted) == cups and result.second_helping is none
  claim is_permutation(handed_out(result), with_zeros(portions, places))
  claim is_best_match(handed_out(result), with_zeros(cups, places))
  claim is_in_order(handed_out(result), with_zeros(cups, places))
  claim result.error == total_error(handed_out(result), with_zeros(cups, places))
  claim result.error == error_in(result)

  // Between equal cups, more goes to whoever is owed more, and then to whoever comes first.
  claim if owed is some(balances) {
    every a in 0..cups.size {
      every b in 0..cups.size {
        is_first = balances[a] > balances[b] or (balances[a] == balances[b] and a < b)
        if cups[a] == cups[b] and is_first { result.drinks[a].got >= result.drinks[b].got }
      }
    }
  }

  // No juice goes missing on the way to the cups.
  claim handed_out(result).sum() == portions.sum()

  // No portion is poured twice, or lost.
  claim every drops: Size {
    if drops > 0 {
      result.drinks.map(drink => drink.got).count_of(drops) + result.leftovers.count_of(drops)
        == portions.count_of(drops)
    }
  }

  count = max(portions.size, cups.size)
  sizes = padded(cups, count)
  poured = match owed {
    none => match_to_cups(padded(portions, count), sizes)
    some(balances) => match_to_cups(padded(portions, count), padded(ranks(cups, balances), count))
  }

  proof in_order_is_best(poured, sizes)
  drinks = List.filled_by(cups.size, i => Drink { wanted: cups[i], got: poured[i] })
  serving = Serving { drinks, leftovers: poured[cups.size..], error: cost(poured, sizes).0 }
  prove handed_out(serving) == poured
  proof error_by_cups(serving.drinks, serving.leftovers, poured, sizes)
  serving
}

// Stands in for the cups' sizes. It keeps their order, and sets equal cups apart by what's owed and
// then by place. The ranks begin at 1, above the cups of none that take the leftovers.
fn ranks(cups: [Size], owed: [Int]) -> List<Size> {
  require owed.size == cups.size
  claim result.size == cups.size and result.all(rank => rank > 0)
  claim every a in 0..cups.size {
    every b in 0..cups.size {
      if (cups[a], owed[a], -a) < (cups[b], owed[b], -b) { result[a] < result[b] }
    }
  }

  needs = List.filled_by(cups.size, i => (cups[i], owed[i], -i))
  needs.map(mine => Size(1 + needs.count(other => other < mine)))
}

spec fn handed_out(serving: Serving) -> [Size] {
  serving.drinks.map(drink => drink.got) + serving.leftovers
}

spec fn with_zeros(amounts: [Size], count: Int) -> [Size] {
  amounts + range_list(amounts.size, count).map(_ => Size(0))
}

fn padded(amounts: [Size], count: Size) -> List<Size> {
  require amounts.size <= count
  claim result == with_zeros(amounts, count)
  claim result.sum() == amounts.sum()

  amounts + List.filled(count - amounts.size, Size(0))
}

// Counting a leftover as a drink in a cup that holds none is the same as counting all its drops.
proof fn error_by_cups(drinks: [Drink], leftovers: [Size], poured: [Size], cups: [Size]) {
  require poured == drinks.map(drink => drink.got) + leftovers, cups.size == poured.size
  require every i, cup in cups {
    cup == (if i < drinks.size { drinks[i].wanted } else { 0 })
  }

  claim total_error(poured, cups)
    == drinks.sum(drink => (drink.got - drink.wanted).abs()) + leftovers.sum()
  decreases poured.size

  if not drinks.is_empty() {
    error_by_cups(drinks[1..], leftovers, poured[1..], cups[1..])
  } else if not leftovers.is_empty() {
    error_by_cups(drinks, leftovers[1..], poured[1..], cups[1..])
  }
}
