// The timer, the thermometer and the lever, down the toaster's right side.
import browser
import math { tau }
import ../rules/heat { hottest_percent }
import ../rules/point { Point, point }
import ../rules/toasting { timer_seconds }
import ./element { glow_of }
import ./layout { Area, lever }
import ./strokes {
  Pen, cream, fill, ink, inked, stroke, trace_box, trace_circle, trace_line, write,
}
import ./toaster { chrome }

const middle = lever.x + lever.width / 2.0
const dial = point(middle, 196)

fn angle_at(seconds: Int) -> F64 { tau * (F64(seconds) / F64(timer_seconds) - 0.25) }

fn on_dial(seconds: Int, radius: F64) -> Point {
  dial + point(angle_at(seconds).cos(), angle_at(seconds).sin()) * radius
}

// The hand goes round once, and is within par while it's on the green.
pub fn draw_timer(pen: Pen, seconds: Int, par_seconds: Int) {
  trace_circle(pen, dial, 41)
  inked(pen, cream)
  pen.begin_path()
  pen.move_to(dial.x, dial.y)
  pen.arc(dial.x, dial.y, 38, angle_at(0), angle_at(par_seconds))
  fill(pen, "#c2e8a8")
  for mark in 0..timer_seconds by 15 {
    trace_line(pen, [on_dial(mark, 30), on_dial(mark, 35)])
    stroke(pen, ink, 2)
  }

  trace_line(pen, [dial, on_dial(seconds, 28)])
  stroke(pen, "#e5483a", 6)
  trace_circle(pen, dial, 6)
  fill(pen, ink)
}

pub fn draw_thermometer(pen: Pen, heat_percent: Int) {
  color = glow_of(min(heat_percent, 280)).css()
  trace_box(pen, Area(middle - 14.0, 260, 28, 170), 14)
  inked(pen, cream)
  trace_circle(pen, point(middle, 428), 22)
  inked(pen, color)
  top = 404.0 - 128.0 * F64(heat_percent) / F64(hottest_percent)
  trace_line(pen, [point(middle, 428), point(middle, top)])
  stroke(pen, color, 14)
}

pub fn draw_lever(pen: Pen, is_ready: Bool, is_down: Bool, time: F64) {
  trace_box(pen, Area(middle - 17.0, lever.y, 34, lever.height), 17)
  inked(pen, chrome)
  trace_box(pen, Area(middle - 6.0, lever.y + 12.0, 12, lever.height - 24.0), 6)
  fill(pen, ink)
  nod = if is_ready { 4.0 * (time * 5.0).sin() } else { 0.0 }
  top = lever.y + (if is_down { lever.height - 68.0 } else { 22.0 + nod })
  trace_box(pen, Area(lever.x, top, lever.width, 48), 18)
  inked(pen, if is_ready or is_down { "#e5483a" } else { "#8b8496" })
  write(pen, "TOAST", point(middle, top + 25.0), 19, cream)
}
