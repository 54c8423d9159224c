// The course of a game: whose turn it is, the hint, and the moves from wiring to toasting and back.
import ./cast { Mood }
import ./editor
import ./logbook
import ./other_tabs
import ./rules/loads { Owner }
import ./rules/routing
import ./rules/verdict { flaws_in, stars_for }
import ./rules/wire { Wire }
import ./sound
import ./timer
import ./tries

pub var shows_hint = false

// The wire on show is the one that's toasting, and a verdict is never shown for another load.
tested claim if tries.current_try is some(this_try) {
  this_try.wire == editor.wiring.laid and not editor.is_dragging
}

tested claim if tries.last_try is some(last_try) {
  last_try.wire.pegs.has(editor.load.start) and last_try.wire.pegs.has(editor.load.finish)
}

pub live hint = if @shows_hint { wire_along(editor.load.hint) } else { none }
pub live flaws = tries.last_try.map(flaws_in) else []
pub live stars = tries.last_try.map(it => stars_for(it, editor.load.par_seconds)) else 0
pub live mood = tries.current_try.map(cast.mood_about) else Mood.hopeful
pub live next_owner = Owner.all.get(Int(editor.owner) + 1)

fn wire_along(route: Str) -> Wire? { routing.led_along(editor.load.bare_wire(), route) }

// Puts another colleague's socks in the toaster.
pub fn serve(next: Owner) {
  if next == editor.owner { return }
  tries.forget_both()
  @shows_hint = false
  logbook.note_serving(next)
  editor.open(next)
}

pub fn toggle_hint() {
  @shows_hint = not @shows_hint
  editor.dismiss_warning()
  if tries.phase == :popped { rewire() }
}

pub fn restore(route: Str) {
  found = wire_along(route) else return
  rewire()
  editor.commit(editor.wiring.with_wire(found))
}

pub fn push_lever() {
  if tries.phase != :wiring { return }
  editor.interrupt_drag()
  if tries.start(editor.wire, editor.load) { sound.clunk() }
}

pub fn rewire() {
  claim editor.wiring.owner == old editor.wiring.owner

  tries.drop_current()
  other_tabs.catch_up()
}

// Moves on from this phase to the next.
pub fn advance() {
  match tries.phase {
    :wiring => push_lever()
    :toasting => timer.skip_to_pop()
    :popped => rewire()
  }
}
