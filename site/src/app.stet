// Juice in Orbit: snip a floating ball of juice into a fair drink for each astronaut.
import ./game
import ./stage { Stage }

view Page() {
  <main class="game dark">
    <header><h1>"Juice in Orbit"</h1></header>
    <Stage/>
    <section class="panel">
      <h2>{game.breakfast.title}</h2>
      <p>{game.breakfast.briefing}</p>
      <p class="snips">"{game.cabin.snips_left.with_noun("snip", "snips")} left"</p>
      <button disabled={not game.can_serve} on.click={game.serve()}>"Serve"</button>
      <button on.click={game.start_over()}>"Start over"</button>
    </section>
  </main>
}
