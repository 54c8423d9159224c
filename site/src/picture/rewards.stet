// The sparkles on a perfect sock, and the stars that a load has won.
import browser
import math { pi }
import ../rules/cloth { Cloth }
import ../rules/point { point }
import ./layout { from_board }
import ./strokes { Pen, fill, inked, scatter, stroke, trace_line }

// Only a few of the patches sparkle, each in its own rhythm.
pub fn draw_sparkles(pen: Pen, cloth: Cloth, time: F64) {
  for i, patch in cloth.patches {
    if scatter(i + 50) < 0.965 { continue }
    center = from_board(patch.center)
    var arm = point(0, 24.0 * max((time * 2.5 + F64(i)).sin(), 0.0))
    trace_line(pen, [center + arm])
    for _ in 0..4 {
      arm = arm.perpendicular()
      pen.quadratic_curve_to(center.x, center.y, center.x + arm.x, center.y + arm.y)
    }

    stroke(pen, "#f0a500", arm.length() / 6.0)
    fill(pen, "#fffbe0")
  }
}

// The three stars hang beside the toaster. They're fully grown at a `size` of 1.
pub fn draw_stars(pen: Pen, won: Int, size: F64) {
  for i, center in [point(1092, 250), point(1228, 190), point(1364, 250)] {
    trace_line(pen, List.filled_by(10, corner => {
      angle = pi * F64(corner) / 5.0
      radius = if corner % 2 == 0 { 72.0 } else { 37.0 }
      center + point(angle.sin(), -angle.cos()) * (radius * size)
    }))

    pen.close_path()
    inked(pen, if i < won { "#ffd03d" } else { "#414c70" }, width: 7)
  }
}
