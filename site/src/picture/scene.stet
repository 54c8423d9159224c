// Puts the whole picture together.
import browser
import ../rules/cloth { Cloth }
import ../rules/loads { Load }
import ./layout
import ./office
import ./strokes { Pen }
import ./socks
import ./toaster

// All that one frame shows. `time` is in seconds, and moves only what's there for decoration.
pub data Scene { load: read Load, cloths: [Cloth], time: F64 }

pub fn draw(pen: Pen, scene: Scene) {
  scale = F64(pen.canvas.width) / layout.width
  pen.reset_transform()
  pen.scale(scale, scale)
  pen.line_cap = :round
  pen.line_join = :round
  office.draw(pen, scene.time)
  toaster.draw(pen)
  for i, sock in scene.load.socks { socks.draw(pen, sock, scene.cloths[i]) }
}
