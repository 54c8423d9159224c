// The words and buttons beside the toaster.
import icons { Icon }
import ./game
import ./keys
import ./legend { Legend }
import ./logbook
import ./replay { Replay }
import ./rules/heat
import ./rules/verdict { is_perfect }
import ./words { clock }

live advice = match game.phase {
  :toasting => "Toasting… The socks pop up when they're dry, or at 3:00."
  :popped => game.last_try.map(it => words.outcome(it, game.load.par_seconds)) else ""
  :wiring if game.has_warning => "The wire can't touch itself. Find another way round."
  :wiring if game.shows_hint => "Trace the dashes for two stars. The third is up to you."
  :wiring if game.wire.is_joined() => "Joined! Drag the wire to bend it, or click it to snip it."
  :wiring if not game.has_span => "Drag a wire from + to −, past every bit of sock."
  :wiring => "Keep going, from the loose end to the other terminal."
}

pub view Workbench() {
  <p role="status" class="advice" class.danger={game.has_warning}>{@advice}</p>
  <Readings/>
  <div class="main-buttons">
    <MainButton/>
    if game.mood == :delighted and game.next_owner is some(next) {
      <button class="big next" on.click={game.serve(next)}>"Next socks"</button>
    }
  </div>
  <Tools/>
  <Goal/>
  if game.phase == :popped { <Replay/> }
  <Legend/>
}

view Readings() {
  <dl class="readings">
    <div><dt>"Wire"</dt><dd>"{game.wire.length_cm()} cm"</dd></div>
    <div>
      <dt>"Heat"</dt>
      <dd>
        if game.wire.is_joined() { "{heat.celsius(game.heat_percent)} °C" } else { "Off" }
      </dd>
    </div>
    <div><dt>"Water"</dt><dd>"{game.water_percent}%"</dd></div>
    <div><dt>"Time"</dt><dd>{clock(game.seconds)}</dd></div>
  </dl>
}

// This is one button throughout, so that it keeps the focus from one phase to the next. A double
// click counts once, or it would skip a phase.
view MainButton() {
  <button
    class="primary big"
    disabled={not game.wire.is_joined()}
    on.click={if event.click_count <= 1 { game.advance() }}
  >
    match game.phase {
      :wiring => "Toast!"
      :toasting => "Skip to the pop"
      :popped => "Rewire"
    }
  </button>
}

view Tools() {
  <div class="tools" class.crowded={game.has_mirror}>
    <button disabled={not game.can_undo} on.click={game.undo_change()}>
      <Icon name={icons.undo_2}/>"Undo"
    </button>
    <button disabled={not game.can_redo} on.click={game.redo_change()}>
      <Icon name={icons.redo_2}/>"Redo"
    </button>
    <button disabled={not game.can_clear} on.click={game.clear()}>
      <Icon name={icons.eraser}/>"Clear"
    </button>
    if game.has_mirror { <MirrorButton/> }
    <button
      aria-pressed={game.shows_hint}
      disabled={game.phase == :toasting}
      on.click={game.toggle_hint()}
    >
      <Icon name={icons.lightbulb}/>"Hint"
    </button>
  </div>
}

// A browser sends no click for a second finger, so in the middle of a drag the touch itself counts.
view MirrorButton() {
  <button
    aria-keyshortcuts={keys.mirror_key}
    disabled={not game.can_mirror}
    on.pointerdown={if game.is_dragging { game.mirror_wire() }}
    on.click={game.mirror_wire()}
  >
    <Icon name={icons.flip_vertical_2}/>"Mirror"
  </button>
}

view Goal() {
  <p class="goal">
    <span>"Three stars: perfect by {clock(game.load.par_seconds)}"</span>
    if logbook.saved.best(game.owner) is some(best) and is_perfect(best.stars) {
      <button class="link" on.click={game.lay_route(best.route)}>
        "Restore my best ({clock(best.seconds)})"
      </button>
    }
  </p>
}
