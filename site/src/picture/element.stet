// The heating element: its pegs, its terminals and the wire.
import browser
import ../rules/heat
import ../rules/peg { Peg, columns, rows }
import ../rules/point { Point, distance, heading }
import ../rules/wire { Wire }
import ./layout { from_board }
import ./strokes { Pen, cream, fill, ink, inked, stroke, trace_circle, trace_line, write }
import ./tint { Tint }

fn place_of(peg: Peg) -> Point { from_board(peg.center()) }

// Bold pegs stand out from the patterns of the drying map.
pub fn draw_pegs(pen: Pen, is_bold: Bool = false) {
  for row in 0..rows {
    for column in 0..columns {
      trace_circle(pen, place_of(Peg(column, row)), if is_bold { 6.5 } else { 4.5 })
      inked(pen, "#b9aec9", width: if is_bold { 4.0 } else { 2.0 })
    }
  }
}

// A wire goes from a dull red, through orange, to nearly white.
pub fn glow_of(heat_percent: Int) -> Tint {
  percent = F64(heat_percent)
  Tint(0x9c4038)
    .mix(Tint(0xff7a26), (percent - 90.0) / 100.0)
    .mix(Tint(0xfff3b0), (percent - 200.0) / 200.0)
}

// `power` runs from 0, while the lever is up, to 1 when the wire is fully lit.
pub fn draw_glow(pen: Pen, wire: Wire, heat_percent: Int, power: F64) {
  trace_line(pen, wire.pegs.map(place_of))
  pen.global_alpha = (0.025 + 0.03 * power) * F64(heat_percent + 100) / 300.0
  for width in [18.0, 27.0, 38.0, 52.0, 68.0] {
    stroke(pen, "#ff7a26", width * (1.0 + 0.5 * power))
  }

  pen.global_alpha = min(0.3 + F64(heat_percent) / 400.0, 1.0)
  for (peg, turn) in heat.hot_spots(wire) {
    draw_hot_spot(pen, place_of(peg), 18.0 + 6.0 * F64(turn.extra_cm))
  }

  pen.global_alpha = 1
}

pub fn draw_coil(pen: Pen, wire: Wire, heat_percent: Int, power: F64) {
  trace_line(pen, coil_along(wire))
  stroke(pen, Tint(0x3a1c1c).mix(Tint(0xe8401c), power).css(), 8)
  stroke(pen, glow_of(heat_percent).mix(Tint(0xffffd0), 0.5 * power).css(), 3.5)
}

// The wire zigzags along each span, as a real element does.
fn coil_along(wire: Wire) -> List<Point> {
  var points: List<Point> = [place_of(wire.start)]
  for i in 1..wire.pegs.size {
    (from, to) = (place_of(wire.pegs[i - 1]), place_of(wire.pegs[i]))
    side = heading(from, to).perpendicular() * 3.5
    kinks = 2 * (distance(from, to) / 15.0).to_int_clamped()
    for kink in 0..kinks {
      middle = from.mix(to, (F64(kink) + 0.5) / F64(kinks))
      points.push(if kink % 2 == 0 { middle + side } else { middle - side })
    }

    points.push(to)
  }

  points
}

fn draw_hot_spot(pen: Pen, center: Point, radius: F64) {
  flare = pen.create_radial_gradient(center.x, center.y, 0, center.x, center.y, radius)
  flare.add_color_stop(0.2, "#fff7c2")
  flare.add_color_stop(0.5, "#ffab2ecc")
  flare.add_color_stop(1, "#ff5a1f00")
  trace_circle(pen, center, radius)
  pen.fill_style = flare
  pen.fill()
}

pub fn draw_terminals(pen: Pen, plus: Peg, minus: Peg) {
  for (terminal, sign, color) in [(plus, "+", "#e5483a"), (minus, "−", "#3f7fe0")] {
    trace_circle(pen, place_of(terminal), 25)
    inked(pen, "#f3c95c", width: 4)
    trace_circle(pen, place_of(terminal), 17)
    inked(pen, color, width: 3)
    write(pen, sign, place_of(terminal), 28, cream)
  }
}

// Rings pulse around the wire's loose end, and around the terminal that it has yet to reach.
pub fn draw_loose_end(pen: Pen, wire: Wire, time: F64) {
  swell = (time * 0.9).floor_mod(1.0)
  pen.global_alpha = 1.0 - swell
  for end in [wire.tip(), wire.finish] {
    trace_circle(pen, place_of(end), 26.0 + 16.0 * swell)
    stroke(pen, cream, 4)
  }

  pen.global_alpha = 1
  if wire.pegs.size == 1 { return }
  trace_circle(pen, place_of(wire.tip()), 13)
  inked(pen, cream, width: 4)
}

// Rings the peg that the pointer is on.
pub fn draw_aim(pen: Pen, target: Peg, is_blocked: Bool) {
  trace_circle(pen, place_of(target), 19)
  if is_blocked { fill(pen, "#e5483a") }
  stroke(pen, ink, 7)
  stroke(pen, cream, 3)
  if is_blocked { write(pen, "×", place_of(target), 30, cream) }
}

// A dashed route for the player to trace. It leaves out the spans that the wire already covers.
pub fn draw_hint(pen: Pen, route: Wire, wire: Wire) {
  pen.save()
  pen.set_line_dash([8.0, 13.0])
  trace_line(pen, [place_of(route.start)])
  for i in 1..route.pegs.size {
    to = place_of(route.pegs[i])
    if has_span(wire, route.pegs[i - 1], route.pegs[i]) {
      pen.move_to(to.x, to.y)
    } else {
      pen.line_to(to.x, to.y)
    }
  }

  stroke(pen, ink, 10)
  stroke(pen, "#8dffb0", 5)
  pen.restore()
}

fn has_span(wire: Wire, a: Peg, b: Peg) -> Bool {
  wire.pegs.find(a) is some(i) and wire.pegs.find(b) is some(j) and (i - j).abs() == 1
}
