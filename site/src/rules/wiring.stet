// Whose load is in the toaster, its wire, and any drag that's under way. They're kept in one value
// so that no handler, and no step of Undo, can pair a load with a wire that has other terminals.
import ./gesture { Gesture }
import ./loads { Owner, load_of }
import ./point { Point }
import ./routing
import ./wire { Wire }

// A drag works on a wire of its own, which replaces `laid` only when the pointer lets go.
pub type Wiring {
  pub readonly owner: Owner,
  pub readonly laid: Wire,
  pub readonly drag: Gesture? = none,
}
  claim fits(@laid, @owner)
  claim if @drag is some(drag) { fits(drag.wire, @owner) }

pub spec fn fits(wire: Wire, owner: Owner) -> Bool {
  wire.has_terminals_at(load_of(owner).start, load_of(owner).finish)
}

// A saved route is laid afresh, so one that was edited by hand can't break the wire's rules.
pub fn Wiring.new(owner: Owner, saved_route: Str) -> Wiring {
  claim result.owner == owner

  bare = load_of(owner).bare_wire()
  Wiring { owner, laid: routing.led_along(bare, saved_route) else bare }
}

// The wire as the player sees it.
pub fn Wiring.wire(self) -> Wire { @drag?.wire else @laid }

pub fn Wiring.lay(edit self, take wire: Wire) {
  proved require fits(wire, @owner)

  @laid = wire
}

pub fn Wiring.begin_drag(edit self, place: Point) { @drag = gesture.press(@laid, place) }

pub fn Wiring.continue_drag(edit self, place: Point) {
  if edit @drag is some(drag) { drag.drag(place) }
}

pub fn Wiring.cancel_drag(edit self) { @drag = none }
