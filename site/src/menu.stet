// The list of breakfasts, with the stars that each has earned.
import icons { Icon }
import ./duty
import ./game
import ./half_second { Opener }
import ./presses { Button, Press }
import ./rules/breakfast { menu }
import ./stars { Stars }
import ./words

pub view Menu() {
  <nav class="menu" aria-label="Breakfasts">
    <header>
      <h2>"Breakfasts"</h2>
      <p>"{menu.sum(listed => game.stars_shown_at(listed))} of {3 * menu.size} stars"</p>
    </header>
    for i, listed in menu key i {
      stars = game.stars_shown_at(listed)
      <Opener
        class="plain"
        aria-label="{listed.title}, {stars} of 3 stars"
        aria-current={game.position == i}
        data-tip={listed.title}
        on.open={game.start(listed)}
      >
        <b>"{i + 1}"</b><Stars count={stars}/>
      </Opener>
    }
    <Opener
      class="plain mystery"
      aria-current={game.position is none and not duty.is_on_tour}
      on.open={game.start_mystery()}
    >
      <Icon name={icons.dices}/>"Mystery order"
    </Opener>
    <div class="tour-row">
      <Button
        class="plain tour"
        aria-current={duty.is_on_tour}
        aria-describedby="standing"
        on.press={open_tour(value)}
      >
        <Icon name={icons.rocket}/>"Tour"
      </Button>
      <div id="standing">
        for line in words.standing(game.standing_shown.morning, game.standing_shown.best) {
          <p>{line}</p>
        }
      </div>
    </div>
  </nav>
}

// In the middle of its morning Tour opens nothing, but the page jumps just as if it had. So a first
// tap starts the half second, and the second of a double tap mustn't start it again.
fn open_tour(press: Press) {
  if game.is_in_morning and half_second.follows_opening(press) { return }
  half_second.open_by(press, () => game.start_tour())
}
