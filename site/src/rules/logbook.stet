// A tour as it's saved. This has only what the player did. The ledger, the snips and the score are
// worked out from it, so they can't disagree with it or with each other.
import json { Json }
import ./breakfast { Breakfast }
import ./cabin { Cabin, Snapshot }
import ./serving { Serving, serve, serve_firsts, serve_as_usual }
import ./tour { Tour }

// What was afloat when a morning was served.
pub data Entry {
  portions: List<Size>,
  snips_left: Size,
  // These two are how a save says which `Rules` held. An older build left out those that it lacked.
  allows_seconds: Bool = false,
  allows_any_pair: Bool = false,
}

pub Entry is Json

// A morning that's served under today's rules.
pub fn Entry.new(take portions: List<Size>, snips_left: Size) -> Entry {
  claim result == Entry { portions, snips_left, allows_seconds: true, allows_any_pair: true }

  Entry { portions, snips_left, allows_seconds: true, allows_any_pair: true }
}

// The game has served by three sets of rules, of which the last is today's.
type Rules = no_seconds | usual_serving | any_pair

table saved_rules(allows_seconds: Bool, allows_any_pair: Bool) -> Rules {
  false | false => :no_seconds
  true  | false => :usual_serving
  _     | true  => :any_pair
}

// A morning is replayed by the rules of its day, or the ledger would change under the player.
fn Entry.serving(self, cups: [Size], owed: [Int]) -> Serving {
  match saved_rules(@allows_seconds, @allows_any_pair) {
    :no_seconds => serve_firsts(@portions, cups, owed)
    :usual_serving => serve_as_usual(@portions, cups, owed)
    :any_pair => serve(@portions, cups, owed)
  }
}

pub data Logbook {
  seed: Int,
  served: List<Entry> = [],
  // The morning that's under way, as it was at its last snip or merge.
  afloat: Snapshot? = none,
  has_given_up: Bool = false,
}

pub Logbook is Json

pub fn Logbook.with_juice(self, cabin: Cabin) -> Logbook {
  claim identical(result, Logbook { ..self, afloat: cabin.snapshot() })

  Logbook { ..self, afloat: cabin.snapshot() }
}

pub fn Logbook.with_serving(self, cabin: Cabin) -> Logbook {
  claim result.served == @served + [Entry(cabin.portions(), cabin.snips_left)]
  claim result.afloat is none and result.seed == @seed and result.has_given_up == @has_given_up

  Logbook { ..self, served: @served + [Entry(cabin.portions(), cabin.snips_left)], afloat: none }
}

// The tour after the mornings that were served, or none if they couldn't have happened.
pub fn Logbook.replay(self) -> Tour? {
  // Each serving counts, and counts once.
  claim if result is some(tour) { tour.ledger.mornings == @served.size }
  claim if result is some(tour) and @has_given_up { tour.ending is not none }

  var tour = Tour(@seed)
  for entry in @served {
    if tour.ending is not none { return none }
    today = tour.breakfast()
    if entry.snips_left >= today.snips or not can_come_of(today, entry.portions, entry.snips_left) {
      return none
    }

    tour.record(entry.serving(today.cups(), tour.ledger.owed()), entry.snips_left)
  }

  if @has_given_up { tour.give_up() }
  tour
}

// The morning to carry on with, or none if the tour has ended or couldn't have happened.
pub fn Logbook.resume(self) -> (Breakfast, Cabin)? {
  claim if result is some((today, cabin)) {
    cabin.total_drops == today.cups().sum() and cabin.snips_left <= today.snips
  }

  claim if result is some((_, cabin)) and @afloat is some(saved) {
    identical(cabin.snapshot(), saved)
  }

  claim if result is some((today, _)) {
    @replay() is some(tour) and tour.ending is none and identical(today, tour.breakfast())
  }

  tour = try @replay()
  if tour.ending is not none { return none }
  today = tour.breakfast()
  saved = @afloat else return (today, today.set_out())
  if not can_come_of(today, saved.blobs.map(blob => Size(blob.drops)), saved.snips_left) {
    return none
  }

  (today, try today.set_out().restored(saved))
}

// Whether the breakfast's juice could be in these portions, with this many snips left.
fn can_come_of(today: Breakfast, portions: [Size], snips_left: Size) -> Bool {
  claim if result {
    portions.sum() == today.cups().sum() and snips_left <= today.snips
  }

  juice = today.cups().sum()
  if snips_left > today.snips or portions.any(drops => not 1 <= drops <= juice) { return false }

  // A snip at most doubles the number of portions.
  portions.size <= 2.pow(today.snips - snips_left) and portions.sum() == juice
}
