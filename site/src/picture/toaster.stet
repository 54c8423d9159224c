// The toaster's case.
import browser
import ../rules/point { point }
import ./layout { Area, board, toaster }
import ./strokes { Pen, fill, ink, inked, stroke, trace_box, trace_line, write }

const enamel = "#58c2b8"
const shaded_enamel = "#3da39d"
pub const chrome = "#dfe5ec"

pub fn draw(pen: Pen) {
  bottom = toaster.y + toaster.height
  trace_box(pen, Area(30, bottom + 6.0, 940, 30), 15)
  fill(pen, "#2d243833")
  for x in [110.0, 780.0] {
    trace_box(pen, Area(x, bottom - 20.0, 110, 42), 14)
    inked(pen, "#4a4058")
  }

  trace_box(pen, Area(130, toaster.y - 16.0, 700, 40), 14)
  inked(pen, chrome)
  draw_body(pen)
  trace_box(pen, board.grown(20), 36)
  inked(pen, chrome)
  trace_box(pen, board.grown(8), 25)
  inked(pen, "#40344f", width: 4)
}

fn draw_body(pen: Pen) {
  pen.begin_path()
  pen.round_rect(toaster.x, toaster.y, toaster.width, toaster.height, [120.0, 120.0, 30.0, 30.0])
  inked(pen, enamel, width: 6)
  trace_box(pen, Area(toaster.x - 8.0, 708, toaster.width + 16.0, 38), 16)
  inked(pen, shaded_enamel)
  write(pen, "FOR BREAD ONLY", point(board.x + board.width / 2.0, 728), 17, "#1f5f61")

  pen.begin_path()
  pen.move_to(58, 122)
  pen.quadratic_curve_to(76, 64, 142, 60)
  pen.move_to(168, 59)
  pen.line_to(196, 59)
  stroke(pen, "#ffffff88", 11)
}
