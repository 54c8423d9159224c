// Marks that point out how the socks turned out.
import browser
import math { pi }
import ../rules/cloth { Cloth }
import ../rules/patch { Patch }
import ../rules/point { Point, heading, point }
import ../rules/verdict { Grade, grade_of, verdict_on }
import ./layout { from_board }
import ./steam { draw_drop }
import ./strokes {
  Pen, cream, fill, ink, inked, scatter, stroke, trace_box, trace_circle, trace_line, write,
}
import ./tags { Tag, ring_radius, tags_for }

// A drop is for a patch that stayed wet, and a cross for one that scorched. A singe's cross is pale
// and upright, and a burn's is black and slanted.
pub fn draw_flaw(pen: Pen, grade: Grade, center: Point, drop_scale: F64 = 1.0) {
  match grade {
    :toasty => return
    :damp => draw_drop(pen, center + point(0, 2), 3.2 * drop_scale)
    :soggy => draw_drop(pen, center + point(0, 2), 4.6 * drop_scale)
    :singed => {
      trace_cross(pen, center, point(4.4, 0))
      stroke(pen, "#7a3208", 6)
      stroke(pen, "#ffffff", 3)
    }
    :burnt => {
      trace_cross(pen, center, point(3.4, 3.4))
      stroke(pen, cream, 5.8)
      stroke(pen, "#1c0c06", 3.8)
    }
  }
}

fn trace_cross(pen: Pen, center: Point, arm: Point) {
  trace_line(pen, [center - arm, center + arm])
  pen.move_to(center.x - arm.y, center.y + arm.x)
  pen.line_to(center.x + arm.y, center.y - arm.x)
}

pub fn draw_drops(pen: Pen, patches: [Patch], scale: F64 = 1.0) {
  for patch in patches {
    if patch.moisture > 0 {
      draw_flaw(pen, grade_of(patch), from_board(patch.center), drop_scale: scale)
    }
  }
}

pub fn draw_crosses(pen: Pen, patches: [Patch]) {
  for patch in patches {
    if patch.scorch > 0 { draw_flaw(pen, grade_of(patch), from_board(patch.center)) }
  }
}

// Tags each sock's worst patch, or makes a perfect sock sparkle.
pub fn draw_verdicts(pen: Pen, cloths: [Cloth], time: F64) {
  for cloth in cloths {
    draw_drops(pen, cloth.patches)
    if verdict_on(cloth) == :toasty { draw_sparkles(pen, cloth, time) }
  }

  // The labels go last, so that no ring's line is drawn across one.
  tags = tags_for(cloths)
  for tag in tags { draw_ring(pen, tag) }
  for tag in tags { draw_label(pen, tag) }
}

fn draw_ring(pen: Pen, tag: Tag) {
  end = tag.box.center()
  trace_circle(pen, tag.target, ring_radius)
  edge = tag.target + heading(tag.target, end) * ring_radius
  pen.move_to(edge.x, edge.y)
  pen.line_to(end.x, end.y)
  stroke(pen, ink, 8)
  stroke(pen, cream, 3.5)
}

fn draw_label(pen: Pen, tag: Tag) {
  trace_box(pen, tag.box, 12)
  inked(pen, if tag.grade is :singed | :burnt { "#ffc79a" } else { "#c4e0ff" }, width: 4)
  write(pen, tag.grade.label, tag.box.center(), 24, ink)
}

fn draw_sparkles(pen: Pen, cloth: Cloth, time: F64) {
  for i, patch in cloth.patches {
    if scatter(i + 50) < 0.965 { continue }
    center = from_board(patch.center)
    var arm = point(0, 24.0 * max((time * 2.5 + F64(i)).sin(), 0.0))
    trace_line(pen, [center + arm])
    for _ in 0..4 {
      arm = arm.perpendicular()
      pen.quadratic_curve_to(center.x, center.y, center.x + arm.x, center.y + arm.y)
    }

    stroke(pen, "#f0a500", arm.length() / 6.0)
    fill(pen, "#fffbe0")
  }
}

// The three stars hang beside the toaster. They're fully grown at a `size` of 1.
pub fn draw_stars(pen: Pen, won: Int, size: F64) {
  for i, center in [point(1092, 250), point(1228, 190), point(1364, 250)] {
    trace_line(pen, List.filled_by(10, corner => {
      angle = pi * F64(corner) / 5.0
      radius = if corner % 2 == 0 { 72.0 } else { 37.0 }
      center + point(angle.sin(), -angle.cos()) * (radius * size)
    }))

    pen.close_path()
    inked(pen, if i < won { "#ffd03d" } else { "#414c70" }, width: 7)
  }
}
