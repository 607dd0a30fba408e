// The card that hangs in the emptied cabin, and says who got shortchanged.
import ./duty
import ./game
import ./rules/serving { Serving }
import ./stars { Stars }
import ./words

pub view Result(serving: Serving) {
  // The button that leads on takes the focus as this appears, and a short phone scrolls down to it.
  task keep_in_sight {
    await next_draw()
    Window.scroll_into_view("stage")
  }

  <section class="result" class.has-seconds={serving.second_helping is not none}>
    <Stars count={serving.stars()}/>
    <h2>{words.headline(serving)}</h2>
    <p>{words.shortchanged(game.breakfast.orders, serving)}</p>
    if serving.second_helping is some(helping) {
      <p>{words.seconds(game.breakfast.orders, helping)}</p>
    }
    <p class="figures">
      <span>"Total error: " <b>{words.in_drops(serving.error)}</b></span>
      if not serving.leftovers.is_empty() {
        <span>"Left over: " <b>{words.in_drops(serving.leftovers.sum())}</b></span>
      }
    </p>
    if duty.tour is some(tour) and tour.ending is none {
      <p class="carried">{words.carried_over(tour.carried_snips)}</p>
    }
  </section>
}
