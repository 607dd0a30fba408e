// Asks before a tour is given up. The game is paused while this is open.
import widgets/dialog
import ./game
import ./half_second
import ./presses { Button, Press }
import ./steering

pub var is_open = false

pub fn ask() {
  if not game.can_give_up { return }
  steering.let_go()
  @is_open = true
}

// The game goes on at once, so the focus has to be where Space snips.
pub action withdraw() {
  skip if running

  @is_open = false
  await next_draw()
  Window.focus("cabin")
}

fn decline(press: Press) {
  if press.clicks > 0 { half_second.start_after_dialog() }
  withdraw()
}

// On a phone this button may be over the one that asked, and a double click on that isn't a yes.
fn agree(press: Press) {
  if press.clicks > 1 { return }
  @is_open = false
  game.give_up()
}

pub view Question() {
  if @is_open {
    <dialog.AlertDialog class="confirm" aria-label="Give up this tour?" on.close={withdraw()}>
      <h2>"Give up this tour?"</h2>
      <p>"It ends here, with the mornings that you've served."</p>
      <div class="confirm-buttons">
        <Button autofocus on.press={decline(value)}>"Keep going"</Button>
        <Button class="danger" on.press={agree(value)}>"Yes, give up"</Button>
      </div>
    </dialog.AlertDialog>
  }
}
