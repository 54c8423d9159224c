// A colleague's head and shoulders, about 100 units high, around the origin.
import browser
import math { pi, tau }
import ../cast { Mood }
import ../rules/loads { Owner }
import ../rules/point { Point, point }
import ./face
import ./strokes { Pen, ink, inked }

pub const bottom = 56.0
const outline = 1.5

data Colors { skin: Str, hair: Str, shirt: Str }

table colors_of(owner: Owner) -> Colors {
  :pip     => Colors { skin: "#ffd9b8", hair: "#e8792e", shirt: "#ff8896" }
  :marge   => Colors { skin: "#b97c55", hair: "#d9d6e0", shirt: "#6cc47a" }
  :biscuit => Colors { skin: "#f0bd75", hair: "#9a5b2e", shirt: "#f0bd75" }
  :dev     => Colors { skin: "#cf9466", hair: "#3a2f45", shirt: "#6b8fe0" }
  :noor    => Colors { skin: "#e3ad80", hair: "#2f9c95", shirt: "#ffc233" }
  :sunny   => Colors { skin: "#a06a48", hair: "#54344f", shirt: "#e7a0f2" }
  :otto    => Colors { skin: "#f5c4a8", hair: "#8a7f6a", shirt: "#b58a52" }
  :boss    => Colors { skin: "#ffcfbd", hair: "#f4f2f7", shirt: "#46405e" }
}

fn blob(pen: Pen, center: Point, across: F64, down: F64, color: Str, tilt: F64 = 0.0) {
  pen.begin_path()
  pen.ellipse(center.x, center.y, across, down, tilt, 0, tau)
  inked(pen, color, width: outline)
}

// Draws a blob and its mirror image.
fn blobs(pen: Pen, center: Point, across: F64, down: F64, color: Str, tilt: F64 = 0.0) {
  blob(pen, center, across, down, color, tilt: tilt)
  blob(pen, point(-center.x, center.y), across, down, color, tilt: -tilt)
}

fn dome(pen: Pen, base_y: F64, across: F64, up: F64, color: Str) {
  pen.begin_path()
  pen.ellipse(0, base_y, across, up, 0, pi, tau)
  pen.close_path()
  inked(pen, color, width: outline)
}

pub fn draw(pen: Pen, owner: Owner, mood: Mood, gaze: Point) {
  colors = colors_of(owner)
  dome(pen, bottom, 38, 34, colors.shirt)
  draw_behind_head(pen, owner, colors.hair)
  blob(pen, point(0, 0), 26, 28, colors.skin)
  draw_over_head(pen, owner, colors.hair)
  face.draw(pen, mood, gaze, mouth_y: 18)
  if owner == :otto { blobs(pen, point(7, 12), 8, 3.5, "#e6e2dc", tilt: 0.25) }
}

fn draw_behind_head(pen: Pen, owner: Owner, hair: Str) {
  match owner {
    :marge => blob(pen, point(0, -34), 12, 10, hair)
    :noor => blob(pen, point(0, 3), 33, 39, hair)
    :sunny => for i, y in [-32.0, -26.0, -10.0] {
      blobs(pen, point(8.0 + 11.0 * F64(i), y), 13, 13, hair)
    }
    :dev => blobs(pen, point(27, 2), 6, 11, "#e5483a")
    :boss => {
      blobs(pen, point(25, -8), 8, 11, hair)
      blob(pen, point(0, 40), 5, 15, "#e5483a")
      blobs(pen, point(8, 29), 9, 4, "white", tilt: -0.4)
    }
    :pip | :biscuit | :otto => return
  }
}

fn draw_over_head(pen: Pen, owner: Owner, hair: Str) {
  match owner {
    :pip => for x in [-16.0, 16.0, -6.0, 6.0] {
      blob(pen, point(x, x.abs() / 3.0 - 28.0), 7, 12, hair, tilt: x / 20.0)
    }
    :marge => {
      blobs(pen, point(13, -20), 17, 8, hair, tilt: 0.55)
      blobs(pen, point(10, 0), 9.5, 9.5, "#ffd9e3")
    }
    :biscuit => {
      blobs(pen, point(28, -3), 9, 22, hair, tilt: -0.3)
      blob(pen, point(0, 16), 14, 11, "#fff3df")
      blob(pen, point(0, 8), 4.5, 3, ink)
    }
    :dev => dome(pen, -13, 26, 20, hair)
    :noor => dome(pen, -15, 23, 14, "#fff3df")
    :sunny => dome(pen, -17, 22, 12, "#ffc233")
    :otto => {
      dome(pen, -16, 27, 19, hair)
      blob(pen, point(4, -16), 29, 4, hair)
    }
    :boss => blobs(pen, point(11, -13), 8, 3, hair, tilt: 0.15)
  }
}
