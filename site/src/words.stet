// The sentences that the page builds from the state of a game.
import ./rules/breakfast { Breakfast, Order }
import ./rules/cabin { Cabin }
import ./rules/ledger { Ledger, first_morning, rations }
import ./rules/serving {
  Drink, Helping, Serving, one_star_shortfall, three_star_shortfall, two_star_shortfall,
}
import ./rules/tour { TourScore }

// Joins items as in "a, b and c".
fn listed(items: [Text]) -> Text {
  if items.size < 2 { return items.join("") }
  "{items[..items.size - 1].join(", ")} and {items[items.size - 1]}"
}

pub fn in_drops(count: Int) -> Text { count.with_noun("drop", "drops") }

pub fn juice_afloat(portions: [Size]) -> Text {
  "Juice afloat: {listed(portions.map(drops => "{drops}"))} drops"
}

// What to do next.
pub fn hint(breakfast: Breakfast, cabin: Cabin, can_start_over: Bool) -> Text {
  if cabin.snips_left < breakfast.snips {
    return progress(cabin.blobs.size, breakfast.orders.size, cabin.snips_left, can_start_over)
  }

  if breakfast.rigging == :clipped {
    "Click, tap or press Space as the juice drifts through the loop."
  } else {
    "Point or drag to lead the loop. Click, tap or press Space to snip."
  }
}

fn progress(portions: Int, cups: Int, snips_left: Int, can_start_over: Bool) -> Text {
  advice = if portions == cups {
    "Serve them before they meet!"
  } else if portions == cups + 1 {
    "Let some merge, or the spare one will be seconds."
  } else if portions > cups {
    "Let some merge, since only one can be seconds."
  } else if snips_left > 0 {
    "Keep snipping."
  } else if can_start_over {
    "You're out of snips, so serve or start over."
  } else {
    "You're out of snips, so serve or give up."
  }

  "{portions.with_noun("portion", "portions")} for {cups} cups. {advice}"
}

pub fn difference(drink: Drink) -> Text {
  if drink.got == 0 { return "nothing!" }
  if drink.got < drink.wanted { return "{drink.shortfall()} short" }
  if drink.got > drink.wanted { "{drink.got - drink.wanted} over" } else { "spot on" }
}

pub fn headline(serving: Serving) -> Str {
  if serving.error == 0 { return "A perfect pour!" }
  ["Mutiny at breakfast", "Some grumbling", "Nearly fair", "Fair shares!"][serving.stars()]
}

// Names whoever got too little, beginning with the worst off.
pub fn shortchanged(orders: [Order], serving: Serving) -> Text {
  shortfalls = List.filled_by(orders.size, i => (orders[i].member, serving.drinks[i].shortfall()))
  losers = shortfalls.filter(((_, drops)) => drops > 0).sorted_by(((_, drops)) => -drops)
  (worst, most) = losers.first() else return "Nobody was shortchanged."
  others = losers[1..].map(((member, drops)) => "{member.label} by {drops}")
  first: List<Text> = ["{worst.label} was shortchanged by {in_drops(most)}"]
  "{listed(first + others)}."
}

pub fn seconds(orders: [Order], helping: Helping) -> Text {
  "{orders[helping.cup].member.label} had seconds: {in_drops(helping.drops)}."
}

// What it would take to do better.
pub fn next_goal(serving: Serving) -> Text {
  if serving.error == 0 { return "Every drop is where it belongs." }
  match serving.stars() {
    0 => "For a star, everyone needs a drink that's at most {one_star_shortfall} drops short."
    1 => "For two stars, nobody can be more than {two_star_shortfall} drops short."
    2 => "For three stars, nobody can be more than {three_star_shortfall} drops short."
    else => "That's all three stars. Can you get every cup spot on?"
  }
}

pub fn balance(owed: Int) -> Text? {
  if owed == 0 { return none }
  if owed > 0 { "owed {owed}" } else { "{-owed} ahead" }
}

pub fn carried_over(snips: Int) -> Text { "{snips.with_noun("snip carries", "snips carry")} over" }

pub fn tour_score(score: TourScore) -> Text {
  "{score.mornings.with_noun("morning", "mornings")}, {score.stars.with_noun("star", "stars")}"
}

pub fn standing(morning: Int?, best: TourScore) -> List<Text> {
  [
    if morning is some(number) {
      "Morning {number} is under way"
    } else {
      "Play until the crew mutiny"
    },
    if best.mornings == 0 { "No best yet" } else { "Best: {tour_score(best)}" },
  ]
}

// This leaves out a newcomer who has yet to be served.
pub fn drunk_on(ledger: Ledger) -> List<Text> {
  ledger.accounts
    .filter(account => first_morning(account.member) <= max(ledger.mornings, 1))
    .map(
      account => "{account.member.label} drank {account.drunk} of {rations(account.member, ledger.mornings)}"
    )
}
