// The card that takes the panel's place when a tour is over.
import icons { Icon }
import ./duty
import ./game
import ./half_second { Opener }
import ./rules/tour { Tour }
import ./words

pub view Closing(tour: Tour) {
  <section class="closing">
    <h2>
      if tour.ending == :mutiny { "The crew have mutinied" } else { "You've given up" }
    </h2>
    <div>
      <p>"Score: " <b>{words.tour_score(tour.score)}</b></p>
      <p>"Best: " <b>{words.tour_score(duty.best)}</b></p>
    </div>
    <ul aria-label="Drops drunk, of each astronaut's rations">
      for line in words.drunk_on(tour.ledger) { <li>{line}</li> }
    </ul>
    <Opener class="primary" autofocus on.open={game.start_tour()}>
      "New tour"<Icon name={icons.arrow_right}/>
    </Opener>
  </section>
}
