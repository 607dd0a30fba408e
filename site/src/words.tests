import ./rules/breakfast { menu }
import ./rules/serving { serve }

expect juice_afloat([120]) == "Juice afloat: 120 drops"
expect juice_afloat([60, 1, 59]) == "Juice afloat: 60, 1 and 59 drops"

expect progress(3, 3, 0, true) == "3 portions for 3 cups. Serve them before they meet!"

expect progress(3, 2, 1, true)
  == "3 portions for 2 cups. Let some merge, or the spare one will be seconds."

expect progress(4, 2, 1, true)
  == "4 portions for 2 cups. Let some merge, since only one can be seconds."

expect progress(2, 3, 1, true) == "2 portions for 3 cups. Keep snipping."

expect progress(1, 2, 0, true)
  == "1 portion for 2 cups. You're out of snips, so serve or start over."

expect progress(1, 2, 0, false) == "1 portion for 2 cups. You're out of snips, so serve or give up."

test "a drink is compared with its cup" {
  differences = [0, 37, 40, 41].map(got => difference(Drink { wanted: 40, got }))
  expect differences == ["nothing!", "3 short", "spot on", "1 over"]
}

test "the headline follows the stars" {
  headlines = [60, 59, 56, 52, 30].map(less => "{headline(serve([less, 120 - less], [60, 60]))}")
  expect headlines
    == ["A perfect pour!", "Fair shares!", "Nearly fair", "Some grumbling", "Mutiny at breakfast"]
}

// In this breakfast Priya wants 20, Sofia 50, Imani 35 and Kenji 25.
fn after_fizzy(portions: [Size]) -> Text {
  shortchanged(menu[5].orders, serve(portions, menu[5].cups()))
}

expect after_fizzy([50, 35, 25, 20]) == "Nobody was shortchanged."
expect after_fizzy([51, 35, 24, 20]) == "Kenji was shortchanged by 1 drop."

expect after_fizzy([60, 30, 22, 18])
  == "Imani was shortchanged by 5 drops, Kenji by 3 and Priya by 2."

expect seconds(menu[3].orders, Helping { cup: 0, drops: 10 }) == "Lars had seconds: 10 drops."
expect seconds(menu[3].orders, Helping { cup: 1, drops: 1 }) == "Comet had seconds: 1 drop."

expect [3, 0, -2].map(owed => balance(owed)) == ["owed 3", none, "2 ahead"]

expect [0, 1, 3].map(snips => carried_over(snips))
  == ["0 snips carry over", "1 snip carries over", "3 snips carry over"]
