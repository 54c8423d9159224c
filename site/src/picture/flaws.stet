// The drops and crosses that mark the patches which stayed wet or scorched.
import browser
import ../rules/patch { Patch }
import ../rules/point { Point, point }
import ../rules/verdict { Grade, grade_of }
import ./layout { from_board }
import ./strokes { Pen, cream, fill, stroke, trace_line }

// A drop is for a patch that stayed wet, and a cross for one that scorched. A singe's cross is pale
// and upright, and a burn's is black and slanted.
pub fn draw_flaw(pen: Pen, grade: Grade, center: Point, drop_scale: F64 = 1.0) {
  match grade {
    :toasty => return
    :damp => draw_drop(pen, center + point(0, 2), 3.2 * drop_scale)
    :soggy => draw_drop(pen, center + point(0, 2), 4.6 * drop_scale)
    :singed => {
      trace_cross(pen, center, point(4.4, 0))
      stroke(pen, "#7a3208", 6)
      stroke(pen, "#ffffff", 3)
    }
    :burnt => {
      trace_cross(pen, center, point(3.4, 3.4))
      stroke(pen, cream, 5.8)
      stroke(pen, "#1c0c06", 3.8)
    }
  }
}

pub fn draw_drop(pen: Pen, center: Point, radius: F64) {
  pen.begin_path()
  pen.move_to(center.x, center.y - 1.9 * radius)
  pen.arc(center.x, center.y, radius, -0.55, 3.69)
  pen.close_path()
  stroke(pen, "#eaf6ff", 2)
  fill(pen, "#1f7bf0")
}

fn trace_cross(pen: Pen, center: Point, arm: Point) {
  trace_line(pen, [center - arm, center + arm])
  pen.move_to(center.x - arm.y, center.y + arm.x)
  pen.line_to(center.x + arm.y, center.y - arm.x)
}

pub fn draw_drops(pen: Pen, patches: [Patch], scale: F64 = 1.0) {
  for patch in patches {
    if patch.moisture > 0 {
      draw_flaw(pen, grade_of(patch), from_board(patch.center), drop_scale: scale)
    }
  }
}

pub fn draw_crosses(pen: Pen, patches: [Patch]) {
  for patch in patches {
    if patch.scorch > 0 { draw_flaw(pen, grade_of(patch), from_board(patch.center)) }
  }
}
