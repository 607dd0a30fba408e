// Juice in Orbit: snip a floating ball of juice into a fair drink for each astronaut.
import widgets/tooltips
import ./menu { Menu }
import ./panel { Panel }
import ./stage { Stage }

view Page() {
  <main class="game dark">
    <header><h1>"Juice in Orbit"</h1></header>
    <Stage/>
    <aside><Panel/><Menu/></aside>
    <tooltips.Tooltips/>
  </main>
}
