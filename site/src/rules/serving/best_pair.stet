// The serving with the least error, when there's a portion to spare.
part of serving

// Leaves the smallest portions over, and lets any two of the rest share any cup.
fn serve_best_pair(portions: [Size], cups: [Size], owed: [Int]) -> Serving {
  require portions.size > cups.size > 0, owed.size == cups.size, are_portions(portions)
  claim is_way_to_pour(result, portions, cups) and result.error == error_in(result)
  claim result.second_helping is not none and leaves_the_smallest(result)
  claim every rival: Serving {
    if is_way_to_pour(rival, portions, cups) { result.costs_no_more_than(rival) }
  }

  rising = portions.sorted()
  left_over = portions.size - cups.size - 1
  line = List.filled_by(cups.size, i => i).sorted_by(i => (-owed[i], -Int(cups[i])))
  best = best_pairing(rising[left_over..], cups, line)
  cup = line.first_where(i => best.drinks[i] == best.shared) else panic("a cup has the pair")
  serving = Serving {
    drinks: List.filled_by(cups.size, i => Drink { wanted: cups[i], got: best.drinks[i] }),
    second_helping: Helping { cup, drops: best.seconds },
    leftovers: rising[..left_over],
    error: cost(best.drinks, cups).0 + rising[..left_over].sum(),
  }

  prove drunk(serving) == best.drinks
  proof in_figures(serving, cups)
  spec poured = serving.first_portions() + [best.seconds]
  prove serving.first_portions() == best.drinks.with_item_at(cup, Size(best.shared - best.seconds))
  prove is_permutation(poured, rising[left_over..])
  prove poured.sum() == rising[left_over..].sum()
  prove every drops in poured {
    drops > 0 and every spare in serving.leftovers { spare <= drops }
  }

  prove every rival: Serving {
    if is_way_to_pour(rival, portions, cups) { serving.costs_no_more_than(rival) }
  } by {
    best_pair_is_best(serving, rival, rising, cups)
  }

  serving
}
