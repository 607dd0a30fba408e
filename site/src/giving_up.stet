// Asks before a tour is given up.
import widgets/dialog
import ./dialogs
import ./game
import ./presses { Button, Press }

pub fn ask() {
  if game.can_give_up { dialogs.open(:giving_up) }
}

pub fn withdraw() { dialogs.close_and_play_on(:giving_up) }

// On a phone this button may be over the one that asked, and a double click on that isn't a yes.
fn agree(press: Press) {
  if press.clicks > 1 { return }
  dialogs.close(:giving_up)
  game.give_up()
}

pub view Question() {
  if dialogs.is_open(:giving_up) {
    <dialog.AlertDialog class="confirm" aria-label="Give up this tour?" on.close={withdraw()}>
      <h2>"Give up this tour?"</h2>
      <p>"It ends here, with the mornings that you've served."</p>
      <div class="confirm-buttons">
        <Button autofocus on.press={dialogs.dismiss(:giving_up, value)}>"Keep going"</Button>
        <Button class="danger" on.press={agree(value)}>"Yes, give up"</Button>
      </div>
    </dialog.AlertDialog>
  }
}
