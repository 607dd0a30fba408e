// The game's state, and what the player can do to it.
import storage
import ./duty { Standing }
import ./effects
import ./giving_up
import ./rules/breakfast { Breakfast, menu, mystery }
import ./rules/cabin { Cabin }
import ./rules/geometry { Point }
import ./rules/pour { Pour }
import ./rules/scores { Score, Scores }
import ./rules/serving { Serving }
import ./rules/tour { Tour }

live saved_scores = storage.slot("juice-in-orbit.scores", Scores())
pub live scores = @saved_scores.value

pub var breakfast: Breakfast = menu[0]
pub var cabin = menu[0].set_out()

// Until its first frame, a new cabin isn't on the screen, and so mustn't be cut.
var is_painted = false

// Once the juice has been served, the cabin stands still and this plays in its place.
pub var pour: Pour? = none

// How long the page has been playing, which drives the scenery.
pub var seconds = 0.0

pub live is_playing = @pour is none and not duty.has_given_up
pub live can_serve = @is_playing and @cabin.snips_left < @breakfast.snips

// Who got what is kept back until the juice has reached the cups.
pub live outcome: Serving? = if @pour is some(pour) and pour.has_landed() {
  pour.serving
} else {
  none
}

live is_pouring = @pour is not none and @outcome is none

// What the menu said of the breakfast and of tours, as the juice was served. A result is saved at
// once, so that leaving can't lose it, but the menu goes on showing this until the juice lands.
data BeforePour { stars: Int = 0, standing: Standing = Standing {} }

var before_pour = BeforePour {}

pub fn stars_shown_at(listed: Breakfast) -> Int {
  is_kept_back = @is_pouring and listed.id == @breakfast.id
  if is_kept_back { @before_pour.stars } else { @scores.stars_at(listed) }
}

pub live standing_shown = if @is_pouring { @before_pour.standing } else { duty.standing }

// The tour that has just ended, once that can be told.
pub live closed_tour: Tour? = if duty.tour?.ending is none or @is_pouring {
  none
} else {
  duty.tour
}

// The place on the menu of the breakfast that's being played, or none for a mystery order or a
// tour.
pub live position = menu.find_where(listed => listed.id == @breakfast.id)

// Someone who comes back carries on at the first breakfast that has no star.
fn opening_breakfast() -> Breakfast {
  menu.first_where(listed => @scores.stars_at(listed) == 0) else menu[0]
}

task resume {
  @breakfast = opening_breakfast()
  @cabin = @breakfast.set_out()
}

pub fn leave_tour() {
  giving_up.withdraw()
  start(opening_breakfast())
}

pub fn start(chosen: Breakfast) {
  claim not @is_painted

  duty.leave()
  bring_out(chosen, chosen.set_out())
}

pub fn start_over() {
  claim if old duty.is_on_tour { bring_out never called } else { not @is_painted }

  if not duty.is_on_tour { start(@breakfast) }
}

pub live is_in_morning = duty.is_on_tour and (@is_playing or @is_pouring)

// Carries on with the tour, or begins a new one. A morning can't be skipped, or begun again.
pub fn start_tour() {
  if @is_in_morning { return }
  (morning, juice) = duty.resume_or_begin()
  bring_out(morning, juice)
}

pub live can_give_up = duty.is_on_tour and not @is_pouring and @closed_tour is none

pub fn give_up() {
  if @can_give_up { duty.save_giving_up() }
}

fn bring_out(chosen: Breakfast, juice: Cabin) {
  claim not @is_painted

  Window.focus("cabin")
  effects.clear()
  @breakfast = chosen
  @cabin = juice
  @is_painted = false
  @pour = none
}

pub fn start_mystery() { start(mystery(Random.below(1_000_000_000))) }

// After the menu there are mystery orders without end.
pub fn start_next() {
  if duty.is_on_tour {
    start_tour()
  } else if @position is some(at) and menu.get(at + 1) is some(next) {
    start(next)
  } else {
    start_mystery()
  }
}

// The frame loop paints the game straight after this. Returns whether any juice merged.
pub fn advance(elapsed: F64) -> Bool {
  claim result == any Cabin.advance(_, _) returned merges { not merges.is_empty() }

  @is_painted = true
  @seconds += elapsed
  effects.advance(elapsed)
  if edit @pour is some(pour) {
    had_landed = pour.has_landed()
    pour.advance(elapsed)
    if pour.has_landed() and not had_landed { effects.land(@breakfast.orders, pour.serving) }
  } else if @is_playing {
    merges = @cabin.advance(elapsed)
    for merge in merges { effects.merge(merge.made) }
    return not merges.is_empty()
  }

  false
}

pub fn lead_loop_to(place: Point) { @cabin.lead_loop_to(place) }

pub fn nudge_loop(step: Point) { lead_loop_to(@cabin.thread.goal + step) }

// The juice is on the screen, and has been neither served nor given up.
spec fn is_in_play(is_on_screen: Bool, served: Pour?, has_given_up: Bool) -> Bool {
  is_on_screen and served is none and not has_given_up
}

// Every press comes here. On a tour, each snap of the loop is saved.
pub fn snip() {
  spec was_in_play = old is_in_play(@is_painted, @pour, duty.has_given_up)
  claim if was_in_play and old @cabin.can_snip() { Cabin.snip called }
  claim if not was_in_play { snap_loop returned false }

  if snap_loop() { duty.save_juice(@cabin) }
}

// Returns whether it snapped. This is apart from `snip`, since a claim that rules a call out can't
// see past a save.
fn snap_loop() -> Bool {
  spec was_in_play = old is_in_play(@is_painted, @pour, duty.has_given_up)
  claim if not was_in_play { Cabin.snip never called }
  claim if was_in_play and old @cabin.can_snip() { Cabin.snip called }

  // Nothing moves between the press and the cut.
  claim before Cabin.snip(cut) { identical(cut, old @cabin) }

  claim result == (Cabin.snip called)

  if not @is_playing or not @is_painted or not @cabin.can_snip() { return false }
  cuts = @cabin.cuts_on_offer()
  @cabin.snip()
  effects.snap(cuts, @cabin.thread.line())
  true
}

pub fn serve() {
  if not @can_serve { return }
  poured = pour_out()
  @pour = poured
  @before_pour = BeforePour { stars: @scores.stars_at(@breakfast), standing: duty.standing }
  save_result(poured.serving)
}

// A morning goes in the tour's logbook, and a breakfast from the menu gets a score. Nothing is
// saved of a mystery order.
fn save_result(serving: Serving) {
  if duty.is_on_tour {
    duty.save_serving(@cabin)
  } else if @breakfast.id is some(id) {
    score = Score { stars: serving.stars(), error: serving.error }
    @saved_scores.change(it => it.record(id, score))
  }
}

// This is apart from `serve`, since a claim on calls can't see past a live value.
fn pour_out() -> Pour {
  claim before Pour.new(served, cups, owed) {
    identical(served, old @cabin)
      and cups == (old @breakfast).cups()
      and owed == (old @breakfast).owed
  }

  Pour(@cabin, @breakfast.cups(), @breakfast.owed)
}
