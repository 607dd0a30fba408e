// The card that hangs in the emptied cabin, and says who got shortchanged.
import ./game
import ./rules/serving { Serving }
import ./stars { Stars }
import ./words

pub view Result(serving: Serving) {
  <section class="result">
    <Stars count={serving.stars()}/>
    <h2>{words.headline(serving)}</h2>
    <p>{words.shortchanged(game.breakfast.orders, serving)}</p>
    <p class="figures">
      <span>"Total error: " <b>{words.in_drops(serving.error)}</b></span>
      if not serving.leftovers.is_empty() {
        <span>"Left over: " <b>{words.in_drops(serving.leftovers.sum())}</b></span>
      }
    </p>
  </section>
}
