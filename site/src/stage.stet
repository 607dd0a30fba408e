// The canvas, its frame loop, and the labels on and under it.
import browser
import ./art/paint { Pen, scene_width }
import ./art/scene
import ./art/sparks
import ./art/station
import ./dialogs
import ./duty
import ./effects
import ./game
import ./result { Result }
import ./steering
import ./words

// A hidden tab gets no frames, so a long gap counts as a short one.
const longest_frame_ms = 50.0

pub view Stage() {
  <div id="stage" class="stage" class.abandoned={duty.has_given_up}>
    <canvas class="walls" aria-hidden="true" on.mount={paint_walls(element)}></canvas>
    <canvas
      id="cabin"
      role="img"
      tabindex="0"
      aria-label={
        if game.pour is none {
          words.juice_afloat(game.cabin.portions())
        } else {
          "The juice is served"
        }
      }
      on.mount={await animate(element)}
      on.pointerdown={steering.press(event)}
      on.pointermove={steering.move(event)}
      on.pointerup={steering.lift(event)}
      on.pointercancel={steering.cancel(event)}
    ></canvas>
    if game.breakfast.shows_shares and game.is_playing { <Meter/> }
    <div role="status">
      if game.outcome is some(serving) { <Result serving={serving}/> }
    </div>
    <NamePlates/>
  </div>
}

view NamePlates() {
  <ul class="plates" class.on-tour={duty.is_on_tour} aria-label="The crew">
    for i, order in game.breakfast.orders key i {
      <li>
        <strong>{order.member.label}</strong>
        if game.outcome?.drinks.get(i) is some(drink) {
          <span>"{drink.got} of {drink.wanted}"</span>
          <em data-verdict={drink.verdict().name}>{words.difference(drink)}</em>
        } else {
          <span>"wants " <b>"{order.drops}"</b></span>
          if words.balance(game.breakfast.owed?.get(i) else 0) is some(balance) {
            <small>{balance}</small>
          }
        }
      </li>
    }
  </ul>
}

view Meter() {
  <p class="meter">
    if game.cabin.cuts_on_offer() is [cut] {
      <span>"{cut.shares.behind}"</span>
      <span>"{cut.shares.in_front}"</span>
    }
  </p>
}

fn paint_walls(canvas: HTMLCanvasElement) {
  pen = canvas.get_context("2d") else return
  paint.prepare(pen, (2.0 * scene_width).to_int_clamped())
  station.draw_walls(pen)
}

fn animate(canvas: HTMLCanvasElement) {
  pen = canvas.get_context("2d") else return
  var last_frame = await Window.next_frame()
  draw(pen)
  loop {
    now = await Window.next_frame()
    has_merged = play_frame(pen, min(now - last_frame, longest_frame_ms) / 1000.0)
    if has_merged { duty.save_juice(game.cabin) }
    last_frame = now
  }
}

// The game moves only here, just before it's drawn. So whenever a press comes, the outline that it
// cuts is the one on the screen. Returns whether any juice merged, and leaves the saving to
// `animate`, since a claim on calls can't see past a save.
fn play_frame(pen: Pen, elapsed: F64) -> Bool {
  claim after game.advance(_) returned _ { draw called }
  claim Window.next_frame never called

  var has_merged = false
  if not (dialogs.is_any_open() or steering.waits_for_tap(elapsed)) {
    steering.follow_keys(elapsed)
    has_merged = game.advance(elapsed)
  }

  draw(pen)
  has_merged
}

fn draw(pen: Pen) {
  claim before scene.draw_cabin(_, cabin) { identical(cabin, game.cabin) }
  claim scene.draw_cabin called or scene.draw_pour called

  pixels_across = F64(pen.canvas.client_width) * min(window.device_pixel_ratio, 2.0)
  paint.prepare(pen, pixels_across.round().to_int_clamped(1, 4096))
  match game.pour {
    none => scene.draw_cabin(pen, game.cabin, game.breakfast.orders, game.seconds)
    some(pour) => scene.draw_pour(pen, pour, game.breakfast.orders, game.seconds)
  }

  for burst in effects.bursts { sparks.draw(pen, burst) }
}
