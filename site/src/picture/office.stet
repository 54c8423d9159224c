// The office behind the toaster. Most of it shows only when the camera pulls back.
import browser
import ../rules/point { point }
import ./layout { Area, desk_top }
import ./strokes {
  Pen, cream, fill, ink, inked, scatter, stroke, trace_box, trace_circle, trace_line, write,
}

const pane = Area(-440, -900, 1880, 1320)

pub fn draw(pen: Pen, time: F64) {
  trace_box(pen, Area(-600, -900, 2200, 1800), 0)
  fill(pen, "#f0dcb8")
  draw_window(pen, time)
  trace_box(pen, Area(-600, desk_top, 2200, 200), 0)
  inked(pen, "#c98d55")
  draw_plant(pen)
  draw_mug(pen)
}

fn draw_window(pen: Pen, time: F64) {
  trace_box(pen, pane.grown(22), 26)
  inked(pen, cream)
  sky = pen.create_linear_gradient(0, pane.y, 0, pane.y + pane.height)
  sky.add_color_stop(0, "#3a466b")
  sky.add_color_stop(1, "#7286ab")
  trace_box(pen, pane, 10)
  stroke(pen, ink, 10)
  pen.fill_style = sky
  pen.fill()
  pen.save()
  pen.clip()
  for i in 0..16 { draw_tower(pen, i) }
  draw_rain(pen, time)
  pen.restore()
}

fn draw_tower(pen: Pen, number: Int) {
  tower = Area(pane.x + 124.0 * F64(number), 160.0 - 300.0 * scatter(number + 3), 112, 700)
  trace_box(pen, tower, 4)
  fill(pen, "#4d5c84")
  pen.begin_path()
  for i in 0..30 {
    if scatter(number * 31 + i) < 0.7 { continue }
    pen.rect(tower.x + 16.0 + 31.0 * F64(i % 3), tower.y + 22.0 + 46.0 * F64(i / 3), 17, 24)
  }

  fill(pen, "#ffe9a840")
}

fn draw_rain(pen: Pen, time: F64) {
  pen.begin_path()
  for i in 0..170 {
    fallen = (scatter(i) + time * (0.5 + 0.4 * scatter(i + 200))).floor_mod(1.0) * pane.height
    x = pane.x + scatter(i + 400) * (pane.width + 270.0) - fallen * 0.2
    pen.move_to(x, pane.y + fallen)
    pen.line_to(x - 7.0, pane.y + fallen + 35.0)
  }

  stroke(pen, "#d6e6ff55", 3)
}

fn draw_mug(pen: Pen) {
  trace_circle(pen, point(1452, 672), 42)
  stroke(pen, ink, 28)
  stroke(pen, "#f2695c", 17)
  trace_box(pen, Area(1288, 590, 160, 172), 22)
  inked(pen, "#f2695c")
  write(pen, "I ♥", point(1368, 650), 34, cream)
  write(pen, "DRY", point(1368, 694), 38, cream)
}

fn draw_plant(pen: Pen) {
  for lean in [-0.75, 0.75, -0.38, 0.38, 0.0] {
    pen.begin_path()
    pen.ellipse(1160.0 + lean.sin() * 105.0, 630.0 - lean.cos() * 125.0, 27, 112, lean, 0, 7)
    inked(pen, "#5cab6b")
  }

  trace_box(pen, Area(1098, 630, 124, 132), 20)
  inked(pen, "#d9764a")
  trace_box(pen, Area(1084, 614, 152, 40), 10)
  inked(pen, "#e88c5f")
}
