// The card beside the cabin, which has the briefing and the buttons.
import icons { Icon }
import ./duty
import ./game
import ./giving_up
import ./half_second { Opener }
import ./presses { Button, Press }
import ./snipping { SnipButton }
import ./words

pub view Panel() {
  live hint = match game.outcome {
    some(serving) => words.next_goal(serving)
    none if game.is_playing => words.hint(game.breakfast, game.cabin, not duty.is_on_tour)
    none => "Pouring…"
  }

  <section class="panel">
    <h2>{game.breakfast.title}</h2>
    <p class="briefing">{game.breakfast.briefing}</p>
    <Snips/>
    <p class="hint" role="status">{@hint}</p>
    match game.outcome {
      none => <Controls/>
      some(_) if duty.is_on_tour => <NextMorning/>
      some(serving) => <Onward has_star={serving.stars() > 0}/>
    }
    <p class="keys" class.idle={not game.is_playing}>
      <kbd>"Space"</kbd>" snip"<kbd>"S"</kbd>" serve"<kbd>"R"</kbd>
      if duty.is_on_tour { " give up" } else { " restart" }
    </p>
  </section>
}

view Snips() {
  <p class="snips">
    for i in 0..game.breakfast.snips {
      <span class.spent={i >= game.cabin.snips_left}><Icon name={icons.scissors}/></span>
    }
    <b>"{game.cabin.snips_left.with_noun("snip", "snips")} left"</b>
  </p>
}

view Controls() {
  // The brighter button is the one that's likely to be wanted next.
  live is_ready = game.cabin.blobs.size >= game.breakfast.orders.size or game.cabin.snips_left == 0

  <div class="buttons">
    <SnipButton class.primary={not @is_ready}/>
    <Button class.primary={@is_ready} disabled={not game.can_serve} on.press={serve(value)}>
      <Icon name={icons.cup_soda}/>"Serve"
    </Button>
    if duty.is_on_tour {
      <GiveUp class="ghost minor"/>
    } else {
      <Opener class="ghost minor" disabled={not game.is_playing} on.open={game.start_over()}>
        <Icon name={icons.rotate_ccw}/>"Start over"
      </Opener>
    }
  </div>
}

fn serve(press: Press) {
  if not half_second.follows_dialog(press) and not half_second.follows_opening(press) {
    game.serve()
  }
}

view Onward(has_star: Bool) {
  <div class="buttons">
    <Opener class.primary={not has_star} autofocus={not has_star} on.open={game.start_over()}>
      <Icon name={icons.rotate_ccw}/>"Try again"
    </Opener>
    <Opener class.primary={has_star} autofocus={has_star} on.open={game.start_next()}>
      "Next"<Icon name={icons.arrow_right}/>
    </Opener>
    <p class="minor">
      if game.scores.best_at(game.breakfast) is some(best) {
        "Your best: {best.stars.with_noun("star", "stars")}, {words.in_drops(best.error)} of error"
      }
    </p>
  </div>
}

view GiveUp(...Button) {
  <Button
    disabled={not game.can_give_up}
    on.press={if not half_second.follows_dialog(value) { giving_up.ask() }}
    ...
  >
    <Icon name={icons.flag}/>"Give up"
  </Button>
}

view NextMorning() {
  <div class="buttons">
    <GiveUp/>
    <Opener class="primary" autofocus on.open={game.start_next()}>
      "Next"<Icon name={icons.arrow_right}/>
    </Opener>
    <p class="minor">
      if duty.tour is some(tour) { "So far: {words.tour_score(tour.score)}" }
    </p>
  </div>
}
