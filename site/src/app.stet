// Juice in Orbit: snip a floating ball of juice into a fair drink for each astronaut.
import widgets/tooltips
import ./menu { Menu }
import ./panel { Panel }
import ./stage { Stage }
import ./steering

view Page() {
  <main class="game dark" on.keydown={steering.key_down(event)} on.keyup={steering.key_up(event)}>
    <header><h1>"Juice in Orbit"</h1></header>
    <Stage/>
    <aside><Panel/><Menu/></aside>
    <tooltips.Tooltips/>
  </main>
}
