// The load in the toaster and its wire, with the ways to change the wire and to undo them.
import extra/undo
import ./logbook
import ./rules/heat
import ./rules/loads { Owner, load_of }
import ./rules/mirror
import ./rules/point { Point }
import ./rules/routing
import ./rules/wiring { Wiring }
import ./sound
import ./tries

pub var wiring = logbook.wiring_for(logbook.last_served)
pub var history = undo.History<Wiring>()

pub live owner = @wiring.owner
pub live load = load_of(@owner)
pub live wire = @wiring.wire()
pub live heat_percent = heat.heat_of(@wire, @load.rated_cm)
pub live has_span = @wire.pegs.size > 1
pub live has_warning = @wiring.has_warning()
pub live is_dragging = @wiring.drag() is not none
pub live pinched_peg = @wiring.drag()?.pinched_peg()
pub live has_mirror = mirror.is_offered_to(@owner)

// The wire can't be changed from when the lever goes down until the player rewires.
live is_editable = tries.phase == :wiring
pub live can_undo = @is_editable and @history.can_undo()
pub live can_redo = @is_editable and @history.can_redo()
pub live can_clear = @is_editable and @has_span
pub live can_mirror = @is_editable and @has_mirror and @has_span and not @wire.is_joined()

// Goes on with the wire that was saved for another load.
pub fn open(next: Owner) {
  @history.clear()
  @wiring = logbook.wiring_for(next)
}

// Goes on with a wire that another tab has saved for this load.
pub fn take_up(saved: Wiring) {
  proved require saved.owner == @wiring.owner
  claim @wiring.owner == old @wiring.owner
  claim if @wiring.laid.has_same_spans(old @wiring.laid) { identical(@history, old @history) }

  if saved.laid == @wiring.laid { return }
  if not saved.laid.has_same_spans(@wiring.laid) { @history.clear() }
  @wiring = saved
}

// Every change that the player makes to the wire comes through here, apart from Undo and Redo.
pub fn commit(take changed: Wiring) {
  proved require changed.owner == @wiring.owner

  is_new_wire = changed.laid != @wiring.laid
  apply_undoably(changed)
  if not is_new_wire { return }
  sound.twang(@wiring.laid.length_cm())
  save()
}

// This is the only place that adds a step to undo. A wire that's just turned round isn't one.
fn apply_undoably(take changed: Wiring) {
  claim if @wiring.laid.has_same_spans(old @wiring.laid) { identical(@history, old @history) }

  before = @wiring.with_wire(@wiring.laid)
  if not changed.laid.has_same_spans(before.laid) { @history.record(before) }
  @wiring = changed
}

// This is only for a wire that has just changed, since another tab may have saved a newer one.
fn save() { logbook.note_wire(@owner, @wiring.laid) }

pub fn begin_drag(place: Point) {
  if @is_editable { @wiring.begin_drag(place) }
}

pub fn continue_drag(place: Point) {
  length_before = @wire.length_cm()
  @wiring.continue_drag(place)
  if @wire.length_cm() != length_before { sound.twang(@wire.length_cm()) }
}

pub fn finish_drag() { commit(@wiring.released()) }

pub fn cancel_drag() { @wiring.cancel_drag() }

// Keeps what a drag has drawn so far, when something else needs the wire. A press that hasn't let
// go isn't yet a click, so it doesn't snip. This also takes away any warning.
pub fn interrupt_drag() { commit(@wiring.with_wire(@wiring.wire())) }

pub fn dismiss_warning() { @wiring.dismiss_warning() }

// Leads the wire's end to the next peg in some direction, or back to the one that it came from.
pub fn step(across: Int, down: Int) {
  if not @is_editable or @is_dragging { return }
  target = @wiring.laid.tip().moved(across, down) else return
  match routing.stepped_to(@wiring.laid, target) {
    some(stepped) => commit(@wiring.with_wire(stepped))
    // A joined wire has nowhere to go on to, and that's no mistake.
    none if @wiring.laid.is_joined() => @wiring.dismiss_warning()
    none => @wiring.refuse()
  }
}

pub fn clear() {
  if @can_clear { commit(@wiring.with_wire(@load.bare_wire())) }
}

// What a drag has drawn becomes a step of its own, so that Undo takes back only the mirroring.
pub fn mirror_wire() {
  if not @can_mirror { return }
  interrupt_drag()
  match mirror.mirrored(@wiring.laid) {
    some(whole) => commit(@wiring.with_wire(whole))
    none => @wiring.refuse()
  }
}

pub fn undo_change() {
  if not @is_editable { return }
  interrupt_drag()
  if @history.undo(edit @wiring) { save() }
}

pub fn redo_change() {
  if not @is_editable { return }
  interrupt_drag()
  if @history.redo(edit @wiring) { save() }
}
