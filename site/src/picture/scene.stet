// Puts the whole picture together.
import browser
import ../rules/cloth { Cloth }
import ../rules/loads { Load }
import ../rules/peg { Peg }
import ../rules/wire { Wire }
import ./element
import ./layout
import ./office
import ./strokes { Pen }
import ./socks
import ./toaster

// All that one frame shows. `time` is in seconds, and moves only what's there for decoration.
pub data Scene {
  load: read Load,
  cloths: [Cloth],
  wire: read Wire,
  heat_percent: Int,
  aim: Peg?,
  is_blocked: Bool,
  time: F64,
}

pub fn draw(pen: Pen, scene: Scene) {
  scale = F64(pen.canvas.width) / layout.width
  pen.reset_transform()
  pen.scale(scale, scale)
  pen.line_cap = :round
  pen.line_join = :round
  office.draw(pen, scene.time)
  toaster.draw(pen)
  for i, sock in scene.load.socks { socks.draw(pen, sock, scene.cloths[i]) }
  draw_element(pen, scene)
}

fn draw_element(pen: Pen, scene: Scene) {
  element.draw_pegs(pen)
  element.draw_wire(pen, scene.wire, scene.heat_percent, 0)
  element.draw_terminals(pen, scene.load.start, scene.load.finish)
  if not scene.wire.is_joined() { element.draw_loose_end(pen, scene.wire, scene.time) }
  if scene.aim is some(target) { element.draw_aim(pen, target, scene.is_blocked) }
}
