// The end of a breakfast: who gets what. This file has today's rule, `serve`, and what it promises.
//
// A saved tour is replayed by `serve`, `serve_as_usual` or `serve_firsts`, whichever held on each
// of its mornings. So none of the three may change its answers, and a new rule needs a new
// function and a new case of `Rules` in logbook.stet.
import ./matching {
  cost, costs_no_more, in_order_is_best, is_best_match, is_in_order, is_no_worse_on_both_counts,
  match_to_cups, most_short, total_error,
}
import ./pairing { Pairing, best_pairing, is_best_pairing, is_made_of }

part serving/firsts, serving/usual, serving/best_pair, serving/least_error, serving/judging

pub data Drink { wanted: Size, got: Size }

pub fn Drink.shortfall(self) -> Int {
  claim if @got >= @wanted { result == 0 } else { @got + result == @wanted }

  max(Int(@wanted) - @got, 0)
}

pub data Helping { cup: Int, drops: Size }

// A cup gets one portion, or nothing, and one cup may get a second, which its drink includes. A
// portion that gets no cup is left over.
pub data Serving {
  drinks: List<Drink>,
  second_helping: Helping? = none,
  leftovers: List<Size>,
  error: Int,
}

// What each cup was given before any seconds.
pub fn Serving.first_portions(self) -> List<Size> {
  var portions = @drinks.map(drink => drink.got)
  if @second_helping is some(helping) { portions[helping.cup] -= helping.drops }
  portions
}

fn Serving.worst_shortfall(self) -> Int {
  claim every drink in @drinks { drink.shortfall() <= result }
  claim result == 0 or any drink in @drinks { drink.shortfall() == result }

  @drinks.map(drink => drink.shortfall()).max() else 0
}

// `owed` has what each cup's astronaut is owed, or is none off a tour, where nobody keeps count.
// With no spare portion, that isn't the same as everyone being owed nothing. The order afloat then
// decides between equal cups, where balances that are level would favour the left.
pub fn serve(portions: [Size], cups: [Size], owed: [Int]? = none) -> Serving {
  require fits_cups(owed, cups.size), are_portions(portions)
  spec has_spare = portions.size > cups.size > 0
  spec as_usual = serve_as_usual(portions, cups, owed_or_level(owed, cups))
  claim is_way_to_pour(result, portions, cups) and result.error == error_in(result)
  claim (result.second_helping is not none) == has_spare
  claim if not has_spare { result == serve_firsts(portions, cups, owed) }

  // No other way to pour has a smaller error, or the same error with a better lot for whoever comes
  // off worst.
  claim every rival: Serving {
    if is_way_to_pour(rival, portions, cups) { result.costs_no_more_than(rival) }
  }

  // The usual serving stands if it does as well.
  claim if has_spare and as_usual.costs_no_more_than(result) { result == as_usual }
  claim if cups.all(cup => cup > 0) { leaves_the_smallest(result) }

  if portions.size <= cups.size or cups.is_empty() {
    firsts = serve_firsts(portions, cups, owed)
    prove every rival: Serving {
      if is_way_to_pour(rival, portions, cups) { firsts.costs_no_more_than(rival) }
    } by {
      if not cups.is_empty() { best_match_is_best(firsts, rival, portions, cups) }
    }

    return firsts
  }

  // With a balance for every cup, the order afloat can't decide who has seconds.
  balances = owed_or_level(owed, cups)
  usual = serve_as_usual(portions, cups, balances)
  best = serve_best_pair(portions, cups, balances)
  if (best.error, best.worst_shortfall()) < (usual.error, usual.worst_shortfall()) {
    best
  } else {
    usual
  }
}

// Either there's a balance for each cup, or nobody keeps count.
pub fn fits_cups(owed: [Int]?, cups: Int) -> Bool { owed is none or owed?.size == cups }

fn owed_or_level(owed: [Int]?, cups: [Size]) -> List<Int> {
  require fits_cups(owed, cups.size)
  claim result.size == cups.size
  claim if owed is some(balances) { result == balances } else { result.all(drops => drops == 0) }

  if owed is some(balances) { balances } else { List.filled(cups.size, 0) }
}

// Each has some juice, and they could all have come from one blob.
fn are_portions(portions: [Size]) -> Bool {
  portions.all(drops => drops > 0) and portions.sum() <= Size.largest()
}

// Each portion goes, whole, into one cup or is left over. One cup may have two, if none is empty.
spec fn is_way_to_pour(serving: Serving, portions: [Size], cups: [Size]) -> Bool {
  serving.drinks.map(drink => drink.wanted) == cups
    and drops_in(serving) == portions.sum()
    and (if serving.second_helping is some(helping) {
      0 <= helping.cup < cups.size
        and 0 < helping.drops < serving.drinks[helping.cup].got
        and every drink in serving.drinks { drink.got > 0 }
    })
    and every drops: Size {
      as_seconds = if serving.second_helping?.drops == drops { 1 } else { 0 }
      if drops > 0 {
        serving.first_portions().count_of(drops) + as_seconds + serving.leftovers.count_of(drops)
          == portions.count_of(drops)
      }
    }
}

// As in `costs_no_more`, the error comes first, and here it counts the leftovers too.
spec fn Serving.costs_no_more_than(self, rival: Serving) -> Bool {
  error_in(self) < error_in(rival)
    or (error_in(self) == error_in(rival) and @worst_shortfall() <= rival.worst_shortfall())
}

// The seconds are the smaller of the two that share a cup, and nothing bigger is left over.
spec fn leaves_the_smallest(serving: Serving) -> Bool {
  if serving.second_helping is some(helping) {
    2 * helping.drops <= serving.drinks[helping.cup].got and every spare in serving.leftovers {
      spare <= helping.drops and every first in serving.first_portions() { spare <= first }
    }
  }
}

spec fn drops_in(serving: Serving) -> Int {
  serving.drinks.sum(drink => drink.got) + serving.leftovers.sum()
}

// Every drop that's short, over or left over.
spec fn error_in(serving: Serving) -> Int {
  serving.drinks.sum(drink => (drink.got - drink.wanted).abs()) + serving.leftovers.sum()
}
