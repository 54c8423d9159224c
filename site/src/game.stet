// The state of the game, and everything that a player can do to it.
import extra/undo
import ./cast { Mood }
import ./logbook
import ./rules/cloth { Cloth }
import ./rules/heat
import ./rules/loads { Owner, load_of }
import ./rules/mirror
import ./rules/point { Point }
import ./rules/routing
import ./rules/toasting { Phase, Try }
import ./rules/verdict
import ./rules/wiring { Wiring }
import ./sound

// This many of the toaster's seconds pass in each real one.
const toaster_speed = 30.0

var wiring = logbook.wiring_for(logbook.last_served)
var history = undo.History<Wiring>()

// This is none while the player is working on the wire.
var current_try: Try? = none

// The latest try to pop up, which is kept until the lever goes down again.
pub var last_try: Try? = none

// Where the replay's slider is. It counts only after the pop, which sets it.
var replay_second = 0

pub var shows_hint = false

// The wire on show is the one that's toasting, and a verdict is never shown for another load.
tested claim if @current_try is some(current_try) {
  current_try.wire == @wiring.laid and @wiring.drag() is none
}

tested claim if @last_try is some(last_try) {
  last_try.wire.pegs.has(@load.start) and last_try.wire.pegs.has(@load.finish)
}

// The wire that a player works on is the one that's saved, whichever tab changed it last.
tested claim if @phase == :wiring { @wiring.laid == logbook.wiring_for(@owner).laid }

pub live phase = match @current_try {
  none => Phase.wiring
  some(current_try) => if current_try.has_popped() { Phase.popped } else { Phase.toasting }
}

pub live owner = @wiring.owner
pub live load = load_of(@owner)
live wet_cloths = @load.socks.map(sock => Cloth(sock, []))

// The try as the socks and the readings show it. A replay toasts that try's wire afresh, so it
// doesn't matter where the slider has been.
live shown = if @is_rewound and @current_try is some(current_try) {
  toasting.at_second(current_try.wire, @load.rated_cm, @load.socks, @replay_second)
} else {
  @current_try
}

pub live is_rewound =
  @phase == :popped and @current_try is some(current_try) and @replay_second < current_try.seconds

pub live cloths = @shown?.cloths else @wet_cloths
pub live flaws = @last_try.map(verdict.flaws_in) else []
pub live stars = @last_try.map(it => verdict.stars_for(it, @load.par_seconds)) else 0
pub live hint = if @shows_hint { routing.led_along(@load.bare_wire(), @load.hint) } else { none }
pub live mood = @current_try.map(cast.mood_about) else Mood.hopeful
pub live next_owner = Owner.all.get(Int(@owner) + 1)
pub live seconds = @shown?.seconds else 0

// This rounds up, so that it says 0 only when the last drop has gone.
pub live water_percent =
  (100 * @cloths.sum(Cloth.moisture)).ceil_div(@wet_cloths.sum(Cloth.moisture))

pub live wire = @wiring.wire()
pub live heat_percent = heat.heat_of(@wire, @load.rated_cm)
pub live has_span = @wire.pegs.size > 1
pub live has_warning = @wiring.has_warning()
pub live is_dragging = @wiring.drag() is not none
pub live pinched_peg = @wiring.drag()?.pinched_peg()
pub live can_undo = @phase == :wiring and @history.can_undo()
pub live can_redo = @phase == :wiring and @history.can_redo()
pub live can_clear = @phase == :wiring and @has_span
pub live has_mirror = mirror.is_offered_to(@owner)
pub live can_mirror = @has_mirror and @has_span and not @wire.is_joined()

// Puts another colleague's socks in the toaster.
pub fn serve(next: Owner) {
  if next == @owner { return }
  @current_try = none
  @last_try = none
  @shows_hint = false
  @history.clear()
  logbook.note_serving(next)
  @wiring = logbook.wiring_for(next)
}

// This is only for a wire that has just changed, since another tab may have saved a newer one.
fn save() { logbook.note_wire(@owner, @wiring.laid) }

task follow_other_tabs {
  restart on logbook.saved

  catch_up()
}

// Takes up the wire that another tab has saved for this load, unless this one is still in use.
fn catch_up() {
  claim if @wiring.laid.has_same_spans(old @wiring.laid) { identical(@history, old @history) }

  saved = logbook.wiring_for(@owner)
  if @phase != :wiring or saved.laid == @wiring.laid { return }
  if not saved.laid.has_same_spans(@wiring.laid) { @history.clear() }
  @wiring = saved
}

// Every change that the player makes to the wire comes through here, apart from Undo and Redo. It
// becomes a step to undo, unless the wire has only been turned round, and it's saved.
fn commit(take changed: Wiring) {
  proved require changed.owner == @wiring.owner
  claim if @wiring.laid.has_same_spans(old @wiring.laid) { identical(@history, old @history) }

  before = @wiring.with_wire(@wiring.laid)
  @wiring = changed
  if @wiring.laid == before.laid { return }
  if not @wiring.laid.has_same_spans(before.laid) { @history.record(before) }
  sound.twang(@wiring.laid.length_cm())
  save()
}

pub fn begin_drag(place: Point) {
  if @phase == :wiring { @wiring.begin_drag(place) }
}

pub fn continue_drag(place: Point) {
  length_before = @wire.length_cm()
  @wiring.continue_drag(place)
  if @wire.length_cm() != length_before { sound.twang(@wire.length_cm()) }
}

pub fn finish_drag() { commit(@wiring.released()) }

pub fn cancel_drag() { @wiring.cancel_drag() }

// Keeps what a drag has drawn so far, when something else needs the wire. A press that hasn't let
// go isn't yet a click, so it doesn't snip. This also takes away any warning.
fn interrupt_drag() { commit(@wiring.with_wire(@wiring.wire())) }

// Leads the wire's end to the next peg in some direction, or back to the one that it came from.
pub fn step(across: Int, down: Int) {
  if @phase != :wiring or @is_dragging { return }
  target = @wiring.laid.tip().moved(across, down) else return
  match routing.stepped_to(@wiring.laid, target) {
    some(stepped) => commit(@wiring.with_wire(stepped))
    // A joined wire has nowhere to go on to, and that's no mistake.
    none if @wiring.laid.is_joined() => @wiring.dismiss_warning()
    none => @wiring.refuse()
  }
}

pub fn lay_route(route: Str) {
  found = routing.led_along(@load.bare_wire(), route) else return
  rewire()
  commit(@wiring.with_wire(found))
}

pub fn clear() {
  if @can_clear { commit(@wiring.with_wire(@load.bare_wire())) }
}

// What a drag has drawn becomes a step of its own, so that Undo takes back only the mirroring.
pub fn mirror_wire() {
  if not @can_mirror { return }
  interrupt_drag()
  match mirror.mirrored(@wiring.laid) {
    some(whole) => commit(@wiring.with_wire(whole))
    none => @wiring.refuse()
  }
}

pub fn undo_change() {
  if @phase != :wiring { return }
  interrupt_drag()
  if @history.undo(edit @wiring) { save() }
}

pub fn redo_change() {
  if @phase != :wiring { return }
  interrupt_drag()
  if @history.redo(edit @wiring) { save() }
}

pub fn toggle_hint() {
  @shows_hint = not @shows_hint
  @wiring.dismiss_warning()
  if @phase == :popped { rewire() }
}

pub fn push_lever() {
  if @phase != :wiring { return }
  interrupt_drag()
  @current_try = toasting.start(@wiring.laid, @load.rated_cm, @load.socks)
  if @current_try is none { return }
  @last_try = none
  sound.clunk()
}

task keep_toasting {
  run while @phase == :toasting

  var last_frame = await Window.next_frame(), seconds_due = 0.0
  loop {
    now = await Window.next_frame()

    // A hidden tab gets no frames, so a long gap counts as a short one.
    seconds_due += toaster_speed * min(now - last_frame, 250.0) / 1000.0
    last_frame = now
    toast_until(seconds_due.to_int_clamped())
  }
}

fn toast_until(second: Int) {
  if edit @current_try is some(current_try) { current_try.run_to(second) }
  if @current_try is some(current_try) and current_try.has_popped() {
    @last_try = current_try
    @replay_second = current_try.seconds
    logbook.note_result(@owner, current_try)
    sound.pop(@stars)
  }
}

pub fn replay(second: Int) {
  // Looking changes nothing, saves nothing and makes no sound.
  claim identical(
    (@wiring, @history, @current_try, @last_try),
    old (@wiring, @history, @current_try, @last_try),
  )
  claim never uses Storage
  claim sound.twang never called and sound.clunk never called and sound.pop never called

  @replay_second = second
}

pub fn rewire() {
  @current_try = none
  catch_up()
}

// Moves on from this phase to the next.
pub fn advance() {
  match @phase {
    :wiring => push_lever()
    :toasting => toast_until(toasting.timer_seconds)
    :popped => rewire()
  }
}
