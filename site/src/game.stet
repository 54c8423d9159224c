// The state of the game, and everything that a player can do to it.
import extra/undo
import ./rules/cloth { Cloth }
import ./rules/gesture { Gesture }
import ./rules/heat
import ./rules/loads { Owner, load_of }
import ./rules/point { Point }
import ./rules/wire { Wire }

pub var owner = Owner.pip

// A drag works on a wire of its own, which replaces `laid_wire` only when the pointer lets go.
var laid_wire = load_of(:pip).bare_wire()
var drag: Gesture? = none
var history = undo.History<Wire>()

// Whether the last thing that was asked of the wire would have made it touch itself.
pub var is_blocked = false

pub live load = load_of(@owner)
pub live wet_cloths = @load.socks.map(sock => Cloth(sock, []))
pub live wire = @drag?.wire else @laid_wire
pub live heat_percent = heat.heat_percent(@load.rated_cm, @wire.length_cm())
pub live is_dragging = @drag is not none
pub live can_undo = @history.can_undo()
pub live can_redo = @history.can_redo()
pub live can_clear = @wire.pegs.size > 1

pub fn begin_drag(place: Point) {
  @drag = gesture.press(@laid_wire, place)
  @is_blocked = @drag?.is_blocked else false
}

pub fn continue_drag(place: Point) {
  if edit @drag is some(drag) { drag.drag(place) }
  @is_blocked = @drag?.is_blocked else false
}

pub fn finish_drag() {
  finished = @drag.take() else return
  lay(finished.released())
  @is_blocked = finished.is_blocked
}

pub fn cancel_drag() {
  @drag = none
  @is_blocked = false
}

fn lay(new_wire: Wire) {
  cancel_drag()
  @history.change(edit @laid_wire, it => it = new_wire)
}

pub fn clear() { lay(@load.bare_wire()) }

pub fn undo_change() {
  cancel_drag()
  @history.undo(edit @laid_wire)
}

pub fn redo_change() {
  cancel_drag()
  @history.redo(edit @laid_wire)
}
