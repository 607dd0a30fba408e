// Reads a number back from the canvas's pixels. The font is the machine's, so each patch of ink is
// taken for whichever of these digits it's most like.
import test_tabs { BrowserTab, TestColor }
import ./helpers { pixel }

const shapes: List<Text> = [
  ".###. ###.. ####. ####. ..##. ##### .###. ##### .###. .###.",
  "##.## ###.. ...## ...## .###. ##... ##... ...## ##.## ##.##",
  "##.## ..#.. ...## ...## .###. ####. ####. ..##. ##.## ##.##",
  "##.## ..#.. ..##. .###. #.##. ...## ##.## ..##. .###. ##.##",
  "##.## ..#.. .##.. ...## ##### ...## ##.## .##.. ##.## .####",
  "##.## ..#.. ##... ...## ##### #..## ##.## .##.. ##.## ...##",
  ".###. ##### ##### ####. ...#. ####. .###. .#... .###. .###.",
]

// Whether there's ink at each pixel, from the top down.
type Column = List<Bool>

// Reads what's written in this ink around a place in the cabin.
pub fn read_number(tab: BrowserTab, x: F64, y: F64, ink: TestColor) -> Text {
  (left, top) = pixel(tab, x - 46.0, y - 20.0)
  (right, bottom) = pixel(tab, x + 46.0, y + 20.0)
  var number = "", patch = List<Column>()
  for across in 0..(right - left).to_int_clamped() {
    column = List.filled_by((bottom - top).to_int_clamped(0, 100), down => {
      color = tab.color_at(helpers.cabin, left + F64(across), top + F64(down))
      (color.r - ink.r).abs() + (color.g - ink.g).abs() + (color.b - ink.b).abs() < 60
    })

    if column.has(true) {
      patch.push(column)
    } else if not patch.is_empty() {
      number.add("{digit_most_like(patch)}")
      patch.clear()
    }
  }

  number
}

fn digit_most_like(patch: [Column]) -> Int {
  rows = List.filled_by(patch[0].size, y => y).filter(y => patch.any(column => column[y]))
  var misses = List.filled(10, 0)
  for x, column in patch {
    for i, y in rows {
      shape_row = shapes[(14 * i + 7) / (2 * rows.size)]
      for digit in 0..10 {
        has_ink = shape_row[6 * digit + (10 * x + 5) / (2 * patch.size)] == '#'
        if has_ink != column[y] { misses[digit] += 1 }
      }
    }
  }

  misses.find(misses.min() else 0) else panic("the least is one of them")
}
