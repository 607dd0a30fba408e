// The list of breakfasts, with the stars that each has earned.
import icons { Icon }
import ./duty
import ./game
import ./presses { Opener }
import ./rules/breakfast { menu }
import ./stars { Stars }
import ./words

pub view Menu() {
  <nav class="menu" aria-label="Breakfasts">
    <header>
      <h2>"Breakfasts"</h2>
      <p>"{menu.sum(listed => game.stars_shown_at(listed))} of {3 * menu.size} stars"</p>
    </header>
    for i, listed in menu key i {
      stars = game.stars_shown_at(listed)
      <Opener
        class="plain"
        aria-label="{listed.title}, {stars} of 3 stars"
        aria-current={game.position == i}
        data-tip={listed.title}
        on.open={game.start(listed)}
      >
        <b>"{i + 1}"</b><Stars count={stars}/>
      </Opener>
    }
    <Opener
      class="plain mystery"
      aria-current={game.position is none and not duty.is_on_tour}
      on.open={game.start_mystery()}
    >
      <Icon name={icons.dices}/>"Mystery order"
    </Opener>
    <div class="tour-row">
      <Opener
        class="plain tour"
        aria-current={duty.is_on_tour}
        aria-describedby="standing"
        is_open={game.is_in_morning}
        on.open={game.start_tour()}
      >
        <Icon name={icons.rocket}/>"Tour"
      </Opener>
      <div id="standing">
        for line in words.standing(game.standing_shown.morning, game.standing_shown.best) {
          <p>{line}</p>
        }
      </div>
    </div>
  </nav>
}
