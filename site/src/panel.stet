// The words and buttons beside the toaster.
import icons { Icon }
import ./editor
import ./game
import ./keys
import ./legend { Legend }
import ./logbook
import ./playback
import ./replay { Replay }
import ./rules/heat
import ./rules/verdict { is_perfect }
import ./tries
import ./words { clock }

live advice = match tries.phase {
  :toasting => "Toasting… The socks pop up when they're dry, or at 3:00."
  :popped => tries.last_try.map(it => words.outcome(it, editor.load.par_seconds)) else ""
  :wiring if editor.has_warning => "The wire can't touch itself. Find another way round."
  :wiring if game.shows_hint => "Trace the dashes for two stars. The third is up to you."
  :wiring if editor.wire.is_joined() => "Joined! Drag the wire to bend it, or click it to snip it."
  :wiring if not editor.has_span => "Drag a wire from + to −, past every bit of sock."
  :wiring => "Keep going, from the loose end to the other terminal."
}

pub view Workbench() {
  <p role="status" class="advice" class.danger={editor.has_warning}>{@advice}</p>
  <Readings/>
  <div class="main-buttons">
    <MainButton/>
    if game.mood == :delighted and game.next_owner is some(next) {
      <button class="big next" on.click={game.serve(next)}>"Next socks"</button>
    }
  </div>
  <Tools/>
  <Goal/>
  if tries.phase == :popped { <Replay/> }
  <Legend/>
}

view Readings() {
  <dl class="readings">
    <div><dt>"Wire"</dt><dd>"{editor.wire.length_cm()} cm"</dd></div>
    <div>
      <dt>"Heat"</dt>
      <dd>
        if editor.wire.is_joined() { "{heat.celsius(editor.heat_percent)} °C" } else { "Off" }
      </dd>
    </div>
    <div><dt>"Water"</dt><dd>"{playback.water_percent}%"</dd></div>
    <div><dt>"Time"</dt><dd>{clock(playback.seconds)}</dd></div>
  </dl>
}

// This is one button throughout, so that it keeps the focus from one phase to the next. A double
// click counts once, or it would skip a phase.
view MainButton() {
  <button
    class="primary big"
    disabled={not editor.wire.is_joined()}
    on.click={if event.click_count <= 1 { game.advance() }}
  >
    match tries.phase {
      :wiring => "Toast!"
      :toasting => "Skip to the pop"
      :popped => "Rewire"
    }
  </button>
}

view Tools() {
  <div class="tools" class.crowded={editor.has_mirror}>
    <button disabled={not editor.can_undo} on.click={editor.undo_change()}>
      <Icon name={icons.undo_2}/>"Undo"
    </button>
    <button disabled={not editor.can_redo} on.click={editor.redo_change()}>
      <Icon name={icons.redo_2}/>"Redo"
    </button>
    <button disabled={not editor.can_clear} on.click={editor.clear()}>
      <Icon name={icons.eraser}/>"Clear"
    </button>
    if editor.has_mirror { <MirrorButton/> }
    <button
      aria-pressed={game.shows_hint}
      disabled={tries.phase == :toasting}
      on.click={game.toggle_hint()}
    >
      <Icon name={icons.lightbulb}/>"Hint"
    </button>
  </div>
}

// A browser sends no click for a second finger, so in the middle of a drag the touch itself counts.
view MirrorButton() {
  <button
    aria-keyshortcuts={keys.mirror_key}
    disabled={not editor.can_mirror}
    on.pointerdown={if editor.is_dragging { editor.mirror_wire() }}
    on.click={editor.mirror_wire()}
  >
    <Icon name={icons.flip_vertical_2}/>"Mirror"
  </button>
}

view Goal() {
  <p class="goal">
    <span>"Three stars: perfect by {clock(editor.load.par_seconds)}"</span>
    if logbook.saved.best(editor.owner) is some(best) and is_perfect(best.stars) {
      <button class="link" on.click={game.restore(best.route)}>
        "Restore my best ({clock(best.seconds)})"
      </button>
    }
  </p>
}
