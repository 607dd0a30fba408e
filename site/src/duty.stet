// The tour that this tab is on, and what the browser keeps of it.
import storage
import ./game
import ./rules/breakfast { Breakfast }
import ./rules/cabin { Cabin }
import ./rules/logbook { Logbook }
import ./rules/tour { Tour, TourScore }

live saved_tour =
  storage.slot<Logbook?>("juice-in-orbit.tour", none, on.outside_change: stand_aside())

// This is kept apart, so that it outlasts a tour that's dropped.
live saved_best = storage.slot("juice-in-orbit.best-tour", TourScore {})
pub live best = @saved_best.value

// This is none at any other breakfast.
var logbook: Logbook? = none

// The page shows what the logbook gives, just as it would after a reload. So this moves on to the
// next morning as soon as one is served.
pub live tour: Tour? = if @logbook is some(logbook) { logbook.replay() } else { none }
pub live is_on_tour = @logbook is not none
pub live has_given_up = @logbook?.has_given_up else false

// What the menu says of tours.
pub data Standing { morning: Int? = none, best: TourScore = TourScore {} }

pub live standing = Standing { morning: morning_under_way(@saved_tour.value), best: @best }

fn morning_under_way(kept: Logbook?) -> Int? {
  found = try kept
  if found.resume() is none { none } else { found.served.size + 1 }
}

// Takes up the saved tour and returns its morning. If that can't go on, this saves a new one over
// it.
pub fn resume_or_begin() -> (Breakfast, Cabin) {
  @saved_tour.read_again()
  if morning_under_way(@saved_tour.value) is none {
    @saved_tour.set(Logbook { seed: Random.below(1_000_000_000) })
  }

  @logbook = @saved_tour.value
  @logbook?.resume() else panic("a new tour has a first morning")
}

pub fn leave() { @logbook = none }

// These three save the tour, and do nothing at any other breakfast.
pub fn save_juice(cabin: Cabin) {
  if @logbook is some(logbook) { _ = save(logbook.with_juice(cabin)) }
}

// This also saves the tour's score, if it's the best.
pub fn save_serving(cabin: Cabin) {
  next = @logbook?.with_serving(cabin) else return
  score = next.replay()?.score else panic("a morning was served against the rules")
  if save(next) { @saved_best.change(it => it.keep_better(score)) }
}

pub fn save_giving_up() {
  if @logbook is some(logbook) { _ = save(Logbook { ..logbook, has_given_up: true }) }
}

// Returns false if another tab has moved the tour on, since saving would undo that.
fn save(next: Logbook) -> Bool {
  seen = @logbook
  is_saved = @saved_tour.change(it => {
    if it != seen { return false }
    it = next
    true
  })

  if is_saved { @logbook = next } else { game.leave_tour() }
  is_saved
}

// Two tabs mustn't both play a morning, or one's merges would spoil the other's cuts.
fn stand_aside() {
  if @is_on_tour and game.is_playing and @saved_tour.value != @logbook { game.leave_tour() }
}
