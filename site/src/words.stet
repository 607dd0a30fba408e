// The sentences that the page builds from the state of a game.
import ./rules/serving { Drink }

// Joins items as in "a, b and c".
fn listed(items: [Text]) -> Text {
  if items.size < 2 { return items.join("") }
  "{items[..items.size - 1].join(", ")} and {items[items.size - 1]}"
}

pub fn juice_afloat(portions: [Size]) -> Text {
  "Juice afloat: {listed(portions.map(drops => "{drops}"))} drops"
}

expect juice_afloat([120]) == "Juice afloat: 120 drops"
expect juice_afloat([60, 1, 59]) == "Juice afloat: 60, 1 and 59 drops"

pub fn difference(drink: Drink) -> Text {
  if drink.got == 0 { return "nothing!" }
  if drink.got < drink.wanted { return "{drink.shortfall()} short" }
  if drink.got > drink.wanted { "{drink.got - drink.wanted} over" } else { "spot on" }
}

expect [0, 37, 40, 41].map(got => difference(Drink { wanted: 40, got }))
  == ["nothing!", "3 short", "spot on", "1 over"]
