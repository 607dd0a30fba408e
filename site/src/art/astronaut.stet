// Draws one of the crew, with the middle of their helmet at (0, 0).
import browser
import math { pi, tau }
import ../rules/breakfast { Member }
import ../rules/geometry { Point, heading, point }
import ../rules/serving { Verdict }
import ./paint {
  Pen, disc, fill_fading, fill_with, oval, segment, stroke_with, trace_box, trace_circle,
  trace_outline,
}

const ink = "#2a1c24"

data Look { skin: Text, hair: Text, trim: Text }

table look_of(member: Member) -> Look {
  :imani => Look { skin: "#a9704b", hair: "#241a22", trim: "#f2617a" }
  :kenji => Look { skin: "#f0c9a0", hair: "#20232f", trim: "#4aa8ff" }
  :sofia => Look { skin: "#e2ab82", hair: "#7a3a20", trim: "#a988ff" }
  :lars  => Look { skin: "#fbd9c4", hair: "#e3bb5e", trim: "#45c98f" }
  :priya => Look { skin: "#c58a5c", hair: "#1d1726", trim: "#ffd84d" }
  :comet => Look { skin: "#b9bfcf", hair: "#7c849b", trim: "#ff8fd0" }
}

// With no verdict, they're still waiting. `gaze` is the way they look, and has a length up to 1.
pub data Face { verdict: Verdict?, gaze: Point, is_blinking: Bool }

pub fn draw(pen: Pen, member: Member, face: Face) {
  claim draw_eyes called and draw_mouth called
  claim before draw_eyes(_, drawn) { identical(drawn, face) }
  claim before draw_mouth(_, verdict) { verdict == face.verdict }

  look = look_of(member)
  draw_suit(pen, look)
  trace_circle(pen, point(0.0, 0.0), 44.0)
  fill_fading(pen, point(-30.0, -30.0), point(30.0, 40.0), ["#ffffff", "#c3cbdf"])
  disc(pen, point(0.0, 1.0), 37.0, "#34487c")
  pen.save()
  pen.clip()
  draw_head(pen, member, look)
  draw_eyes(pen, face)
  draw_mouth(pen, face.verdict)
  pen.restore()
  pen.begin_path()
  pen.arc(0, 1, 32, pi * 1.12, pi * 1.36)
  stroke_with(pen, "rgb(255 255 255 / 0.55)", 3.0)
}

fn draw_suit(pen: Pen, look: Look) {
  trace_box(pen, point(-40.0, 38.0), point(80.0, 110.0), 30.0)
  fill_fading(pen, point(-40.0, 0.0), point(40.0, 0.0), ["#f6f7fb", "#b9c2d9"])
  oval(pen, point(0.0, 41.0), point(31.0, 11.0), 0.0, look.trim)
  trace_box(pen, point(-15.0, 62.0), point(30.0, 18.0), 5.0)
  fill_with(pen, "#34487c")
  disc(pen, point(-6.0, 71.0), 3.0, look.trim)
  disc(pen, point(6.0, 71.0), 3.0, "#8ff5e0")
}

fn draw_head(pen: Pen, member: Member, look: Look) {
  match member {
    :imani => for i in 0..7 {
      disc(pen, heading(pi + pi * F64(i) / 6.0) * 22.0, 12.0, look.hair)
    }
    :sofia | :priya => oval(pen, point(0.0, 8.0), point(33.0, 36.0), 0.0, look.hair)
    :comet => for side in [-1.0, 1.0] { draw_ear(pen, side, look) }
    :kenji | :lars => oval(pen, point(0.0, -6.0), point(28.0, 23.0), 0.0, look.hair)
  }

  oval(pen, point(0.0, 7.0), point(27.0, 26.0), 0.0, look.skin)
  match member {
    :comet => draw_whiskers(pen)
    :priya => for side in [-1.0, 1.0] {
      oval(pen, point(side * 14.0, -15.0), point(17.0, 7.0), side * 0.55, look.hair)
    }
    :kenji | :sofia | :lars => oval(pen, point(-5.0, -17.0), point(22.0, 8.0), -0.2, look.hair)
    :imani => oval(pen, point(0.0, -18.0), point(19.0, 3.5), 0.0, look.trim)
  }
}

fn draw_ear(pen: Pen, side: F64, look: Look) {
  trace_outline(pen, [point(side * 25.0, 0.0), point(side * 21.0, -29.0), point(side * 2.0, -16.0)])
  fill_with(pen, look.skin)
  trace_outline(pen, [
    point(side * 20.0, -10.0),
    point(side * 19.0, -23.0),
    point(side * 9.0, -15.0),
  ])
  fill_with(pen, look.trim)
}

fn draw_whiskers(pen: Pen) {
  oval(pen, point(0.0, 11.0), point(3.2, 2.2), 0.0, "#e2679f")
  for side in [-1.0, 1.0] {
    for y in [9.0, 18.0] {
      segment(pen, point(side * 17.0, 14.0), point(side * 33.0, y), "#f6f7fb", 1.3)
    }
  }
}

fn draw_eyes(pen: Pen, face: Face) {
  for side in [-1.0, 1.0] {
    eye = point(side * 10.5, 3.0)
    if face.verdict == some(:content) {
      draw_curve(pen, eye + point(0.0, 1.0), 5.0, -7.0)
    } else if face.is_blinking {
      draw_curve(pen, eye, 5.0, 2.0)
    } else {
      disc(pen, eye, if face.verdict == some(:swamped) { 7.5 } else { 6.0 }, "#ffffff")
      disc(pen, eye + face.gaze * 2.6, 3.3, ink)
    }

    if face.verdict is some(:short | :empty) {
      segment(pen, eye + point(side * 6.0, -7.0), eye + point(side * -4.0, -11.0), ink, 2.0)
    }

    if face.verdict == some(:empty) {
      oval(pen, eye + point(side * 6.0, 10.0), point(3.5, 5.0), 0.0, "#7fd0ff")
    }
  }
}

fn draw_mouth(pen: Pen, verdict: Verdict?) {
  mouth = point(0.0, 19.0)
  match verdict {
    none => draw_curve(pen, mouth, 6.0, 5.0)
    some(:content) => {
      pen.begin_path()
      pen.arc(mouth.x, mouth.y - 3.0, 10, 0, tau / 2.0)
      fill_with(pen, "#6b1f2e")
      oval(pen, mouth + point(0.0, 4.0), point(5.0, 2.6), 0.0, "#f2808f")
    }
    some(:swamped) => oval(pen, mouth + point(0.0, 2.0), point(5.0, 6.0), 0.0, "#6b1f2e")
    some(:a_little_short) =>
      segment(pen, mouth + point(-6.0, 2.0), mouth + point(7.0, 0.0), ink, 2.4)
    some(:short) => draw_curve(pen, mouth + point(0.0, 4.0), 8.0, -9.0)
    some(:empty) => oval(pen, mouth + point(0.0, 3.0), point(9.0, 5.5), 0.0, "#6b1f2e")
  }
}

// A short line that sags in the middle, or arches if `sag` is negative.
fn draw_curve(pen: Pen, middle: Point, half_width: F64, sag: F64) {
  pen.begin_path()
  pen.move_to(middle.x - half_width, middle.y)
  pen.quadratic_curve_to(middle.x, middle.y + sag, middle.x + half_width, middle.y)
  stroke_with(pen, ink, 2.4)
}
