// Juice in Orbit: snip a floating ball of juice into a fair drink for each astronaut.
import icons { Icon }
import widgets/tooltips
import ./closing { Closing }
import ./commands
import ./dialogs
import ./game
import ./giving_up { Question }
import ./help { Help }
import ./menu { Menu }
import ./panel { Panel }
import ./presses { Button }
import ./rules/breakfast { Breakfast }
import ./rules/cabin { Cabin }
import ./rules/pour { Pour }
import ./rules/scores { Scores }
import ./sound { BrowserSpeaker, Speaker }
import ./stage { Stage }
import ./steering

with Speaker = BrowserSpeaker {}

// Only a frame moves the game, and its own claim says that it then paints it.
claim never uses game.advance except [stage.play_frame]
claim never uses Cabin.advance except [game.advance]
claim never uses Cabin.snip except [game.snap_loop]
claim never uses Pour.new except [game.pour_out]

// A score is only recorded if a pour has just earned it, and under the breakfast that was poured.
claim before Scores.record(_, id, score) {
  any Breakfast.cups(served) returned cups {
    served.id == id
      and any Pour.new(_, filled) returned poured {
        filled == cups
          and score.stars == poured.serving.stars()
          and score.error == poured.serving.error
      }
  }
}

view Page() {
  // Space presses whichever button has the focus. So a click hands the focus back to the cabin,
  // where Space snips.
  <div
    class="dark"
    role="presentation"
    on.keydown={
      steering.key_down(event)
      commands.key_down(event)
    }
    on.keyup={steering.key_up(event)}
    on.pointerdown={presses.note_pointer(event)}
    on.click={if event.click_count > 0 { Window.focus("cabin") }}
    on.mount={sound.wake_at_any_press()}
  >
    <main class="game">
      <Masthead/>
      <Stage/>
      <aside on.keydown={keep_space(event)}>
        if game.closed_tour is some(tour) { <Closing tour={tour}/> } else { <Panel/> }
        <Menu/>
      </aside>
    </main>
    <Help/>
    <Question/>
    <tooltips.Tooltips/>
  </div>
}

view Masthead() {
  live sound_label = if sound.is_muted { "Turn sound on" } else { "Turn sound off" }

  <header on.keydown={keep_space(event)}>
    <h1>"Juice in Orbit"</h1>
    <p>"Give every astronaut a fair drink."</p>
    <Button
      class="ghost icon"
      aria-label={@sound_label}
      data-tip={@sound_label}
      on.press={sound.toggle()}
    >
      <Icon name={if sound.is_muted { icons.volume_x } else { icons.volume_2 }}/>
    </Button>
    <Button
      class="ghost icon"
      aria-label="How to play"
      data-tip="How to play"
      on.press={dialogs.open(:help)}
    >
      <Icon name={icons.circle_question_mark}/>
    </Button>
  </header>
}

// This stops Space on a button from reaching the shortcuts.
fn keep_space(event: KeyEvent) {
  if event.key == " " { event.stop_propagation() }
}
