// How fair a serving was: the stars that it earns, and a verdict on each drink.
part of serving

// The most that anyone may be short by, in drops, for each number of stars.
pub const three_star_shortfall = 2
pub const two_star_shortfall = 5
pub const one_star_shortfall = 9

pub type Stars = Int where 0 <= it <= 3

pub type Verdict = content | swamped | a_little_short | short | empty

pub fn Drink.verdict(self) -> Verdict {
  if @got == 0 { return :empty }
  if @shortfall() > two_star_shortfall { return :short }
  if @shortfall() > three_star_shortfall { return :a_little_short }
  if @got > @wanted + two_star_shortfall { :swamped } else { :content }
}

// A breakfast is as fair as it is to whoever came off worst.
pub fn Serving.stars(self) -> Stars {
  claim (result >= 1) == everyone_is_within(self, 9)
  claim (result >= 2) == everyone_is_within(self, 5)
  claim (result == 3) == everyone_is_within(self, 2)

  if @drinks.any(drink => drink.got == 0) { return 0 }
  worst = @worst_shortfall()
  if worst <= three_star_shortfall { return 3 }
  if worst <= two_star_shortfall { return 2 }
  if worst <= one_star_shortfall { 1 } else { 0 }
}

spec fn everyone_is_within(serving: Serving, drops: Int) -> Bool {
  every drink in serving.drinks { drink.got > 0 and drink.got + drops >= drink.wanted }
}
