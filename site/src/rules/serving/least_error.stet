// The proof that no way to pour beats the one that's served. None of this is ever run.
//
// A rival can swap the portions that it uses for the biggest ones, and nobody is then any shorter.
// That's one of the ways that were compared.
part of serving

spec fn drunk(serving: Serving) -> [Size] { serving.drinks.map(drink => drink.got) }

// No portion is given more often than the pool has it. One of no drops stands for nothing.
spec fn is_drawn_from(given: [Size], pool: [Size]) -> Bool {
  every drops: Size {
    if drops > 0 { given.count_of(drops) <= pool.count_of(drops) }
  }
}

spec fn is_rising(pool: [Size]) -> Bool {
  every later in 0..pool.size {
    every earlier in 0..later { pool[earlier] <= pool[later] }
  }
}

// The pool's biggest portions, in an order that gives each place at least what it was given.
spec fn raised(given: [Size], pool: [Size]) -> [Size] {
  require given.size <= pool.size, is_rising(pool), is_drawn_from(given, pool)
  claim result.size == given.size and is_permutation(result, pool[pool.size - given.size..])
  claim every i, drops in given { drops <= result[i] }
  decreases given.size

  most = given.max() else return []
  at = given.find(most) else return []
  last = pool.size - 1
  prove most == 0 or pool.count_of(most) > 0
  prove most <= pool[last]
  prove is_drawn_from(given.without(at), pool[..last])
  rest = raised(given.without(at), pool[..last])
  rest[..at] + [pool[last]] + rest[at..]
}

// Each drop that's poured is one fewer left over, so a bigger drink never adds to the error.
proof fn more_never_hurts(more: [Size], less: [Size], cups: [Size]) {
  require more.size == cups.size, less.size == cups.size
  require every i, drops in less { drops <= more[i] }
  claim total_error(more, cups) - more.sum() <= total_error(less, cups) - less.sum()
  claim most_short(more, cups) <= most_short(less, cups)
  decreases cups.size

  if not cups.is_empty() { more_never_hurts(more[1..], less[1..], cups[1..]) }
}

proof fn in_figures(serving: Serving, cups: [Size]) {
  require serving.drinks.map(drink => drink.wanted) == cups
  claim error_in(serving) == total_error(drunk(serving), cups) + serving.leftovers.sum()
  claim drops_in(serving) == drunk(serving).sum() + serving.leftovers.sum()
  claim serving.worst_shortfall() == most_short(drunk(serving), cups)
}

proof fn fits_in(given: [Size], pool: [Size]) {
  require is_drawn_from(given, pool), every drops in given { drops > 0 }
  claim given.size <= pool.size
  decreases given.size

  if given.is_empty() { return }
  at = pool.find(given[0]) else return
  fits_in(given[1..], pool.without(at))
}

// With no spare portion, the rival can't give seconds, since that would leave a cup empty.
proof fn best_match_is_best(serving: Serving, rival: Serving, portions: [Size], cups: [Size]) {
  require portions.size <= cups.size, is_way_to_pour(rival, portions, cups)
  require serving.drinks.map(drink => drink.wanted) == cups, serving.leftovers.is_empty()
  require is_permutation(drunk(serving), with_zeros(portions, cups.size))
  require is_best_match(drunk(serving), cups), drops_in(serving) == portions.sum()
  claim serving.costs_no_more_than(rival)

  if rival.second_helping is some(helping) {
    fits_in(rival.first_portions() + [helping.drops], portions)
    return
  }

  pool = drunk(serving).sorted()
  prove is_drawn_from(drunk(rival), pool)
  better = raised(drunk(rival), pool)
  prove is_permutation(better, drunk(serving))
  prove is_no_worse_on_both_counts(drunk(serving), better, cups)
  more_never_hurts(better, drunk(rival), cups)
  in_figures(serving, cups)
  in_figures(rival, cups)
}

proof fn best_pair_is_best(serving: Serving, rival: Serving, pool: [Size], cups: [Size]) {
  require pool.size > cups.size > 0, is_rising(pool), pool.sum() <= Size.largest()
  require is_way_to_pour(rival, pool, cups), serving.drinks.map(drink => drink.wanted) == cups
  require serving.leftovers == pool[..pool.size - cups.size - 1]
  require is_best_pairing(drunk(serving), pool[pool.size - cups.size - 1..], cups)
  claim serving.costs_no_more_than(rival)

  top = pool[pool.size - cups.size - 1..]
  (cup, drops) = (rival.second_helping?.cup else 0, rival.second_helping?.drops else 0)
  given = rival.first_portions() + [drops]
  prove is_drawn_from(given, pool)
  better = raised(given, pool)
  (first, seconds) = (better[cup], better[cups.size])
  prove better.sum() == top.sum()
  prove first + seconds <= better.sum()
  drinks = better[..cups.size].with_item_at(cup, Size(first + seconds))
  prove drinks.sum() == top.sum()
  prove is_made_of(Pairing { drinks, shared: Size(first + seconds), seconds }, top)
  prove costs_no_more(drunk(serving), drinks, cups)
  more_never_hurts(drinks, drunk(rival), cups)
  in_figures(serving, cups)
  in_figures(rival, cups)
}
