// Whose load is in the toaster, its wire, and what's being done to it. They're kept in one value so
// that no handler, and no step of Undo, can pair a load with a wire that has other terminals.
import ./gesture { Gesture }
import ./loads { Owner, load_of }
import ./point { Point }
import ./routing
import ./wire { Wire }

// This is all there is to the warning that the wire can't touch itself. It's up after a change was
// refused, or while a drag is blocked. A hushed drag doesn't show it until it moves or lets go.
type Activity = idle | refused | dragging(drag: Gesture, is_hushed: Bool)

// A drag works on a wire of its own, which replaces `laid` only when the pointer lets go.
pub type Wiring { pub readonly owner: Owner, pub readonly laid: Wire, activity: Activity = :idle }
  claim fits(@laid, @owner)
  claim if @activity is :dragging(drag, _) { fits(drag.wire, @owner) }

pub spec fn fits(wire: Wire, owner: Owner) -> Bool {
  wire.has_terminals_at(load_of(owner).start, load_of(owner).finish)
}

// A saved route is laid afresh, so one that was edited by hand can't break the wire's rules.
pub fn Wiring.new(owner: Owner, saved_route: Str) -> Wiring {
  claim result.owner == owner

  bare = load_of(owner).bare_wire()
  Wiring { owner, laid: routing.led_along(bare, saved_route) else bare }
}

pub fn Wiring.drag(self) -> read Gesture? {
  if @activity is :dragging(drag, _) { drag } else { none }
}

// The wire as the player sees it.
pub fn Wiring.wire(self) -> Wire { @drag()?.wire else @laid }

pub fn Wiring.has_warning(self) -> Bool {
  match @activity {
    :idle => false
    :refused => true
    :dragging(drag, is_hushed) => drag.is_blocked and not is_hushed
  }
}

// The same load with this wire, no drag and no warning.
pub fn Wiring.with_wire(self, take wire: Wire) -> Wiring {
  proved require fits(wire, @owner)

  Wiring { owner: @owner, laid: wire }
}

// What's left when the pointer lets go. A drag that ends blocked leaves its warning up.
pub fn Wiring.released(self) -> Wiring {
  drag = @drag() else return self
  activity = if drag.is_blocked { Activity.refused } else { Activity.idle }
  Wiring { owner: @owner, laid: drag.released(), activity }
}

pub fn Wiring.begin_drag(edit self, place: Point) {
  @activity = match gesture.press(@laid, place) {
    some(drag) => :dragging(drag, false)
    none => :idle
  }
}

pub fn Wiring.continue_drag(edit self, place: Point) {
  if edit @activity is :dragging(drag, is_hushed) {
    drag.drag(place)
    is_hushed = false
  }
}

pub fn Wiring.cancel_drag(edit self) { @activity = :idle }

pub fn Wiring.refuse(edit self) { @activity = :refused }

pub fn Wiring.dismiss_warning(edit self) {
  if edit @activity is :dragging(_, is_hushed) { is_hushed = true } else { @activity = :idle }
}
