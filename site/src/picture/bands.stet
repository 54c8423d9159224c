// The drying map. Its bands get darker as they get later, and each has its own pattern.
import browser
import ../rules/drying_map { Band, DryingMap, Spot }
import ../rules/point { Point }
import ./layout { from_board, patch_size }
import ./strokes { Pen, fill, ink, stroke, trace_circle }

// These are a band's ground and its pattern. None is orange or brown, as the wire and scorches are.
table colors_of(band: Band) -> (Str, Str) {
  :early   => ("#fffbe6", "#fffbe6")
  :in_time => ("#a3d69c", "#6bad70")
  :late    => ("#a860c8", "#e6c2f5")
  :wet     => ("#1c3f9e", "#6f9cf5")
}

pub fn draw_spots(pen: Pen, spots: [Spot]) {
  // The outline is smooth and the grid isn't, so larger squares fill the slivers between.
  for spot in spots {
    center = from_board(spot.center)
    pen.fill_style = colors_of(spot.band).0
    pen.fill_rect(center.x - 22.0, center.y - 22.0, 44, 44)
  }

  for band in Band.all {
    centers = spots.filter(spot => spot.band == band).map(spot => from_board(spot.center))
    draw_patches(pen, band, centers)
  }
}

pub fn draw_patches(pen: Pen, band: Band, centers: [Point]) {
  (ground, pattern) = colors_of(band)
  pen.begin_path()
  for center in centers {
    pen.rect(center.x - patch_size / 2.0, center.y - patch_size / 2.0, patch_size, patch_size)
  }

  fill(pen, ground)
  pen.begin_path()
  for center in centers { add_pattern(pen, band, center) }
  stroke(pen, pattern, 3)
}

// Each patch's line runs from edge to edge, and meets those of its neighbors.
fn add_pattern(pen: Pen, band: Band, center: Point) {
  (x, y, half) = (center.x, center.y, patch_size / 2.0)
  match band {
    :early => return
    :in_time => {
      pen.move_to(x, y - half)
      pen.line_to(x, y + half)
    }
    :late => {
      pen.move_to(x - half, y + half)
      pen.line_to(x + half, y - half)
    }
    :wet => {
      pen.move_to(x - half, y)
      pen.bezier_curve_to(x - 1.0, y - 10.0, x + 1.0, y + 10.0, x + half, y)
    }
  }
}

// Rings each sock's slowest patch.
pub fn draw_rings(pen: Pen, map: DryingMap) {
  for sock in map.socks {
    slowest = sock.slowest else continue
    trace_circle(pen, from_board(slowest.center), 17)
    stroke(pen, ink, 11)
    stroke(pen, "#ffe600", 6)
  }
}
