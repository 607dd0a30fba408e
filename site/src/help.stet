// How to play.
import widgets/dialog
import widgets/shortcuts
import ./commands
import ./dialogs
import ./presses { Button }
import ./rules/serving { one_star_shortfall, three_star_shortfall, two_star_shortfall }
import ./stars { Stars }

pub view Help() {
  if dialogs.is_open(:help) {
    <dialog.Dialog
      class="help"
      aria-label="How to play"
      on.close={dialogs.dismiss(:help)}
      on.pointerdown={dialogs.note_pointer()}
      on.keydown={dialogs.note_key()}
    >
      <h2 tabindex="-1" autofocus>"How to play"</h2>
      <div class="parts">
        <Rules/>
        <div>
          <h3>"Stars"</h3><StarGuide/><h3>"Keys"</h3><shortcuts.Sheet commands={commands.all}/>
        </div>
      </div>
      <h3>"A tour of duty"</h3>
      <TourGuide/>
      <Button class="primary" on.press={dialogs.dismiss(:help)}>"Back to breakfast"</Button>
    </dialog.Dialog>
  }
}

view Rules() {
  <ol>
    <li>
      <b>"Snip. "</b>
      "Snap the loop shut, and the juice in it divides along the dotted line, just as it looks. A snip at thin air is free."
    </li>
    <li>
      <b>"Lead. "</b>
      "Once the loop is unclipped, it follows the mouse or the arrow keys. On a touch screen, drag anywhere to move it, and tap to snip."
    </li>
    <li><b>"Hurry. "</b>"Pieces rebound from the walls, and merge if they meet."</li>
    <li>
      <b>"Serve. "</b>
      "The portions are poured so that the total error is as small as it can be. That counts every drop short, over or left over."
    </li>
    <li>
      <b>"Seconds. "</b>
      "With portions to spare, one cup gets two. Any two may share any cup, and the smaller is the seconds."
    </li>
  </ol>
}

view StarGuide() {
  limits = [(1, one_star_shortfall), (2, two_star_shortfall), (3, three_star_shortfall)]

  <ul>
    for (stars, drops) in limits key stars {
      <li><Stars count={stars}/>"Everyone is at most {drops} drops short"</li>
    }
  </ul>
}

view TourGuide() {
  <div class="parts tour">
    <p>
      "Serve one morning after another, each harder than the last. The crew remember: each cup is a daily ration, plus what's owed or less what's ahead. Unspent snips carry over, with one more for three stars, up to 3 in all."
    </p>
    <p>
      "There are no second tries. A morning with no star is a mutiny, and ends the tour. Your score is the mornings that earned a star, and stars break ties. You can leave at any time, and Tour picks up where you were."
    </p>
  </div>
}
