// The eyes and mouth that the toaster and the colleagues all share.
import browser
import math { pi, tau }
import ../cast { Mood }
import ../rules/point { Point, point }
import ./strokes { Pen, fill, ink, inked, stroke, trace_circle, trace_line }

// The face is about 40 units wide, around the origin. `gaze` is a direction, no longer than 1.
pub fn draw(pen: Pen, mood: Mood, gaze: Point, eye_spacing: F64 = 10.0, mouth_y: F64 = 16.0) {
  for side in [-1.0, 1.0] { draw_eye(pen, mood, point(side * eye_spacing, 0), gaze) }
  draw_mouth(pen, mood, mouth_y)
}

fn draw_eye(pen: Pen, mood: Mood, center: Point, gaze: Point) {
  if mood == :delighted {
    pen.begin_path()
    pen.arc(center.x, center.y + 2.0, 4.5, pi, tau)
    return stroke(pen, ink, 2.2)
  }

  trace_circle(pen, center, if mood == :aghast { 8.0 } else { 6.8 })
  inked(pen, "white", width: 1.3)
  trace_circle(pen, center + gaze * 2.8, if mood == :aghast { 1.7 } else { 3.2 })
  fill(pen, ink)
  if mood is :glum | :nervous {
    outward = center.x.sign()
    trace_line(pen, [center + point(-3.0 * outward, -10), center + point(7.0 * outward, -6.5)])
    stroke(pen, ink, 1.8)
  }
}

fn draw_mouth(pen: Pen, mood: Mood, y: F64) {
  pen.begin_path()
  match mood {
    :hopeful => pen.arc(0, y - 5.0, 7, 0.6, pi - 0.6)
    :glum => pen.arc(0, y + 6.0, 7, pi + 0.6, tau - 0.6)
    :nervous =>
      trace_line(pen, List.filled_by(5, i => point(F64(3 * i - 6), y + F64(i % 2 * 2 - 1))))
    :delighted => pen.arc(0, y - 4.0, 7.5, 0, pi)
    :aghast => pen.ellipse(0, y + 1.0, 4.5, 6, 0, 0, tau)
  }

  if mood is :delighted | :aghast {
    pen.close_path()
    fill(pen, "#a8323e")
  }

  stroke(pen, ink, 1.7)
}
