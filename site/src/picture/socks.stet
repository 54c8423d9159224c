// Draws a sock with one knitted stitch for each patch, so what shows is what was simulated.
import browser
import math { tau }
import ../rules/cloth { Cloth }
import ../rules/drying_map { DryingMap }
import ../rules/patch { Patch }
import ../rules/point { Point, heading }
import ../rules/sock { Sock }
import ./bands
import ./layout { board, from_board, patch_size }
import ./strokes { Pen, fill, ink, stroke }
import ./yarn

const sheet_area = board.grown(patch_size)

// Stitches are the slowest thing to paint, so they're kept on a sheet of their own, which is
// repainted only when the cloth, the map or the canvas has changed.
pub type Sheet {
  canvas: HTMLCanvasElement,
  cloths: List<Cloth> = [],
  map: DryingMap? = none,
  scale: F64 = 0.0,
}

pub fn Sheet.new() -> Sheet { Sheet { canvas: document.create_element("canvas") } }

// `scale` is how many pixels there are to one of the picture's units. A map takes the place of the
// stitches.
pub fn Sheet.refresh(edit self, socks: [Sock], cloths: [Cloth], map: DryingMap?, scale: F64) {
  if scale == @scale and cloths == @cloths and map == @map { return }
  @scale = scale
  @cloths = cloths
  @map = map
  @canvas.width = (sheet_area.width * scale).to_int_clamped(low: 1)
  @canvas.height = (sheet_area.height * scale).to_int_clamped(low: 1)
  pen = @canvas.get_context("2d") else return
  pen.scale(scale, scale)
  pen.translate(-sheet_area.x, -sheet_area.y)
  pen.line_join = :round
  for i, sock in socks {
    trace_outline(pen, sock)
    stroke(pen, "#1d1626", 10)
    pen.save()
    pen.clip()
    match map {
      some(shown) => bands.draw_patches(pen, shown.socks[i].patches)
      none => draw_stitches(pen, sock, cloths[i])
    }

    pen.restore()
  }
}

pub fn Sheet.draw(self, pen: Pen) {
  pen.draw_image(@canvas, sheet_area.x, sheet_area.y, sheet_area.width, sheet_area.height)
}

fn draw_stitches(pen: Pen, sock: Sock, cloth: Cloth) {
  // The leg goes first, so that its color doesn't spill into the overhang of the cuff.
  stitches = cloth.patches
    .sorted_by(patch => patch.part != :leg)
    .map(patch => (from_board(patch.center), yarn.tint_of(patch, sock.yarn).css()))

  // The outline is smooth and the grid isn't, so these larger squares fill the slivers between.
  for (center, color) in stitches {
    pen.fill_style = color
    pen.fill_rect(center.x - 22.0, center.y - 22.0, 44, 44)
  }

  for (center, color) in stitches {
    trace_stitch(pen, center)
    fill(pen, color)
    stroke(pen, "#2d243826", 1.2)
  }
}

// Every piece is traced clockwise, so that together they fill as one shape.
fn trace_outline(pen: Pen, sock: Sock) {
  pen.begin_path()
  for piece in sock.pieces {
    match piece.shape {
      :disc(center, radius) => add_disc(pen, from_board(center), radius * patch_size)
      :rectangle(from, to, radius) =>
        add_rectangle(pen, from_board(from), from_board(to), radius * patch_size)
    }
  }
}

fn add_disc(pen: Pen, center: Point, radius: F64) {
  pen.move_to(center.x + radius, center.y)
  pen.arc(center.x, center.y, radius, 0, tau)
}

fn add_rectangle(pen: Pen, from: Point, to: Point, radius: F64) {
  side = heading(from, to).perpendicular() * radius
  pen.move_to(from.x - side.x, from.y - side.y)
  for corner in [to - side, to + side, from + side] { pen.line_to(corner.x, corner.y) }
  pen.close_path()
}

// A stitch is a V with a seam down its middle, and it nests in the one below.
const stitch_corners: List<(F64, F64)> = [
  (0, 11), (0, -5), (8, -11), (8, 5), (0, 11), (-8, 5), (-8, -11), (0, -5),
]

fn trace_stitch(pen: Pen, center: Point) {
  pen.begin_path()
  for (x, y) in stitch_corners { pen.line_to(center.x + x, center.y + y) }
}
