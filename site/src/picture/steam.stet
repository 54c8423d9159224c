// Steam over hot socks, and drips under cold ones.
import browser
import ../rules/cloth { Cloth }
import ../rules/patch { boiling_heat }
import ../rules/point { point }
import ./flaws { draw_drop }
import ./layout { from_board }
import ./strokes { Pen, scatter, trace_circle }

// Only a few of the patches give off a puff, each in its own rhythm.
pub fn draw(pen: Pen, cloth: Cloth, time: F64) {
  for i, patch in cloth.patches {
    if patch.heat < boiling_heat or scatter(i) < 0.88 { continue }
    age = (time * 0.45 + scatter(i + 900)).floor_mod(1.0)
    center = from_board(patch.center) + point(14.0 * (age * 6.0 + F64(i)).sin(), -150.0 * age)
    radius = 14.0 + 34.0 * age
    puff = pen.create_radial_gradient(center.x, center.y, 0, center.x, center.y, radius)
    puff.add_color_stop(0.3, "rgb(255 255 255 / {(1.3 * age * (1.0 - age)).to_fixed(3)})")
    puff.add_color_stop(1, "#ffffff00")
    trace_circle(pen, center, radius)
    pen.fill_style = puff
    pen.fill()
  }
}

// These are drawn behind the sock, so they show once they've fallen clear of its heel.
pub fn draw_drips(pen: Pen, cloth: Cloth, time: F64) {
  for i, patch in cloth.patches {
    if patch.part != :heel or i % 7 != 0 { continue }
    age = (time * 0.5 + scatter(i)).floor_mod(1.0)
    pen.global_alpha = min(3.0 * (1.0 - age), 1.0)
    draw_drop(pen, from_board(patch.center) + point(0, 190.0 * age * age), 5)
  }

  pen.global_alpha = 1
}
