// The drying map. Its bands get darker as they get later, and each has its own pattern.
import browser
import ../rules/drying_map { Band, MapPatch }
import ../rules/point { Point }
import ./layout { from_board, patch_size }
import ./strokes { Pen, fill, ink, stroke, trace_circle }

// These are a band's ground and its pattern. None is orange or brown, as the wire and scorches are.
table colors_of(band: Band) -> (Str, Str) {
  :early   => ("#fffbe6", "#fffbe6")
  :in_time => ("#a3d69c", "#6bad70")
  :late    => ("#a860c8", "#e6c2f5")
  :wet     => ("#1c3f9e", "#6f9cf5")
}

// A path for each band is far quicker to paint than one for each patch, which matters in a drag.
pub fn draw_patches(pen: Pen, patches: [MapPatch]) {
  groups = Band.all.map(
    band => (band, patches.filter(it => it.band == band).map(it => from_board(it.center)))
  )

  // The outline is smooth and the grid isn't, so larger squares fill the slivers between.
  for size in [44.0, 28.0] {
    for (band, centers) in groups { fill_squares(pen, band, centers, size) }
  }

  for (band, centers) in groups { draw_band(pen, band, centers) }
}

fn fill_squares(pen: Pen, band: Band, centers: [Point], size: F64) {
  pen.begin_path()
  for center in centers {
    pen.rect(center.x - size / 2.0, center.y - size / 2.0, size, size)
  }

  fill(pen, colors_of(band).0)
}

pub fn draw_band(pen: Pen, band: Band, centers: [Point]) {
  fill_squares(pen, band, centers, patch_size)
  pen.begin_path()
  for center in centers { add_pattern(pen, band, center) }
  stroke(pen, colors_of(band).1, 3)
}

// Each patch's line runs from edge to edge, and meets those of its neighbors.
fn add_pattern(pen: Pen, band: Band, center: Point) {
  (x, y, half) = (center.x, center.y, patch_size / 2.0)
  match band {
    :early => return
    :in_time => {
      pen.move_to(x, y - half)
      pen.line_to(x, y + half)
    }
    :late => {
      pen.move_to(x - half, y + half)
      pen.line_to(x + half, y - half)
    }
    :wet => {
      pen.move_to(x - half, y)
      pen.bezier_curve_to(x - 1.0, y - 10.0, x + 1.0, y + 10.0, x + half, y)
    }
  }
}

// Rings the patches that are at these places on the board.
pub fn draw_rings(pen: Pen, places: [Point]) {
  for place in places {
    trace_circle(pen, from_board(place), 17)
    stroke(pen, ink, 11)
    stroke(pen, "#ffe600", 6)
  }
}
