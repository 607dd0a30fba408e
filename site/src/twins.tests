// Plays the same frames on the page and on a cabin of the test's own, so that a test knows what the
// page should show and cut.
import test_tabs { BrowserTab, TestColor, wait }
import ./helpers { color_in_cabin, open_game, point_in_cabin, portions }
import ./rules/breakfast { menu }
import ./rules/cabin { Cabin }
import ./rules/geometry { Point, point }

pub data Twins { tab: BrowserTab, cabin: Cabin }

pub fn open_twins(position: Int) -> Twins {
  tab = open_game()
  tab.resize(1400, 900)
  wait(100ms)
  tab.click("{menu[position].title}, 0 of 3 stars")
  Twins { tab, cabin: menu[position].set_out() }
}

pub fn Twins.play(edit self, frames: Int) {
  wait(50ms * frames)
  for _ in 0..frames { _ = @cabin.advance(0.05) }
}

pub fn Twins.lead_to(edit self, place: Point) {
  point_in_cabin(@tab, place.x, place.y)
  @cabin.lead_loop_to(place)
}

pub fn Twins.snip(edit self) {
  before = @cabin.blobs.size
  @tab.press("space")
  @cabin.snip()
  expect @cabin.blobs.size > before and portions(@tab) == @cabin.portions().map(drops => Int(drops))
}

pub fn Twins.color_at(self, place: Point) -> TestColor { color_in_cabin(@tab, place.x, place.y) }

pub fn is_juice(color: TestColor) -> Bool { color.a == 255 and color.r > 220 and color.b < 160 }

// Leads the loop after the biggest blob, and snips as soon as that's the only one in it.
pub fn Twins.halve_biggest(edit self) {
  for _ in 0..100 {
    biggest = @cabin.blobs.max_by(blob => blob.drops) else panic("there's always juice")
    drops = biggest.drops
    @lead_to(biggest.center + biggest.velocity * 0.3)
    @play(6)
    if @cabin.cuts_on_offer() is [cut] and cut.blob.drops == drops { return @snip() }
  }

  panic("the biggest blob was never alone in the loop")
}

pub fn full_house_after(snips: Int) -> Twins {
  var twins = open_twins(7)
  twins.tab.resize(800, 520)
  for _ in 0..snips { twins.halve_biggest() }
  twins
}

// Each move leads the loop to a place, and snips after that many frames.
pub fn after_moves(position: Int, moves: [(F64, F64, Int)]) -> Twins {
  var twins = open_twins(position)
  twins.tab.resize(800, 520)
  for (x, y, frames) in moves {
    twins.lead_to(point(x, y))
    twins.play(frames)
    twins.snip()
  }

  twins
}
