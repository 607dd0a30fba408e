// The usual serving, in which only a spare portion can be seconds. Saved tours are replayed by
// this, so its answers mustn't change.
part of serving

// Matches the first portions as if there were no seconds, and then gives the biggest spare one to
// whoever is most drops short.
pub fn serve_as_usual(portions: [Size], cups: [Size], owed: [Int]) -> Serving {
  require owed.size == cups.size, are_portions(portions)
  spec has_spare = portions.size > cups.size > 0
  spec firsts = serve_firsts(portions, cups, owed)
  claim is_way_to_pour(result, portions, cups) and result.error == error_in(result)
  claim (result.second_helping is not none) == has_spare
  claim if result.second_helping is some(helping) {
    is_due(helping, firsts, owed) and differs_only_by(helping, firsts, result)
  } else {
    result == firsts
  }

  claim result.first_portions() == firsts.drinks.map(drink => drink.got)
  claim if cups.all(cup => cup > 0) { leaves_the_smallest(result) }

  // These seconds never leave anyone worse off.
  claim result.error <= firsts.error and result.stars() >= firsts.stars()

  matched = serve_firsts(portions, cups, owed)
  if portions.size <= cups.size or cups.is_empty() { return matched }
  prove is_permutation(handed_out(matched), portions)
  prove every drops in handed_out(matched) { drops > 0 }
  prove every i, drink in matched.drinks { handed_out(matched)[i] == drink.got and drink.got > 0 }
  prove every i, spare in matched.leftovers {
    handed_out(matched)[cups.size + i] == spare and spare > 0
  }

  prove every i, drink in matched.drinks {
    every spare in matched.leftovers { cups[i] == 0 or spare <= drink.got }
  }

  serving = with_seconds(matched, owed)
  prove if serving.second_helping is some(helping) { matched.leftovers.has(helping.drops) }
  serving
}

fn with_seconds(firsts: Serving, owed: [Int]) -> Serving {
  require owed.size == firsts.drinks.size, firsts.second_helping is none
  claim if result.second_helping is some(helping) {
    is_due(helping, firsts, owed) and differs_only_by(helping, firsts, result)
  } else {
    result == firsts
  }

  claim if result.second_helping is not none { result.error == error_in(result) }
  claim drops_in(result) == drops_in(firsts) and error_in(result) <= error_in(firsts)
  claim result.stars() >= firsts.stars()
  claim every drops: Size {
    as_seconds = if result.second_helping?.drops == drops { 1 } else { 0 }
    as_seconds + result.leftovers.count_of(drops) == firsts.leftovers.count_of(drops)
  }

  if firsts.drinks.any(drink => drink.got == 0) { return firsts }
  drops = firsts.leftovers.max() else return firsts
  cup = List.filled_by(owed.size, i => i).max_by(i => (firsts.drinks[i].shortfall(), owed[i], -i))
    else return firsts
  var drinks = copy firsts.drinks, leftovers = copy firsts.leftovers
  drinks[cup].got += drops
  _ = leftovers.remove(leftovers.find(drops) else panic("the biggest leftover is one of them"))
  error = drinks.sum(drink => (Int(drink.got) - drink.wanted).abs()) + leftovers.sum()
  Serving { drinks, second_helping: Helping { cup, drops }, leftovers, error }
}

// It's the biggest spare portion, and goes to whoever is most drops short, then to whoever is owed
// more, and then to whoever comes first.
spec fn is_due(helping: Helping, firsts: Serving, owed: [Int]) -> Bool {
  cup = helping.cup
  0 <= cup < firsts.drinks.size
    and (every spare in firsts.leftovers { spare <= helping.drops })
    and every i, other in firsts.drinks {
      (most, short) = (firsts.drinks[cup].shortfall(), other.shortfall())
      most > short
        or (most == short and (owed[cup] > owed[i] or (owed[cup] == owed[i] and cup <= i)))
    }
}

// One leftover has gone, whole, into one cup.
spec fn differs_only_by(helping: Helping, before: Serving, after: Serving) -> Bool {
  is_permutation(after.leftovers + [helping.drops], before.leftovers)
    and after.drinks.size == before.drinks.size
    and every i, drink in before.drinks {
      after.drinks[i].wanted == drink.wanted
        and after.drinks[i].got == drink.got + (if i == helping.cup { helping.drops } else { 0 })
    }
}
