// Asks before a tour is given up. The game is paused while this is open.
import widgets/dialog
import ./game
import ./steering

pub var is_open = false

pub fn ask() {
  if not game.can_give_up { return }
  steering.let_go()
  @is_open = true
}

// The game goes on at once, so the focus has to be where Space snips.
pub action withdraw() {
  skip if running

  @is_open = false
  await next_draw()
  Window.focus("cabin")
}

fn decline(click: PointerEvent) {
  if click.click_count > 0 { steering.wait_out_double_click() }
  withdraw()
}

// On a phone this button may be over the one that asked, and a double click on that isn't a yes.
fn agree(click: PointerEvent) {
  if click.click_count > 1 { return }
  @is_open = false
  game.give_up()
}

pub view Question() {
  if @is_open {
    <dialog.AlertDialog class="confirm" aria-label="Give up this tour?" on.close={withdraw()}>
      <h2>"Give up this tour?"</h2>
      <p>"It ends here, with the mornings that you've served."</p>
      <div class="confirm-buttons">
        <button autofocus on.click={decline(event)}>"Keep going"</button>
        <button class="danger" on.click={agree(event)}>"Yes, give up"</button>
      </div>
    </dialog.AlertDialog>
  }
}
