// The words and buttons beside the toaster.
import icons { Icon }
import ./game
import ./rules/heat

live advice = if game.is_blocked {
  "The wire can't touch itself. Find another way round."
} else if game.wire.is_joined() {
  "Joined! Drag the wire to bend it, or click it to snip it."
} else if game.wire.pegs.size == 1 {
  "Drag a wire from + to −, past every bit of sock."
} else {
  "Keep going, from the loose end to the other terminal."
}

pub view Workbench() {
  <p role="status" class="advice" class.danger={game.is_blocked}>{@advice}</p>
  <dl class="readings">
    <div><dt>"Wire"</dt><dd>"{game.wire.length_cm()} cm"</dd></div>
    <div>
      <dt>"Heat"</dt>
      <dd>
        if game.wire.is_joined() { "{heat.celsius(game.heat_percent)} °C" } else { "Off" }
      </dd>
    </div>
  </dl>
  <div class="tools">
    <button disabled={not game.can_undo} on.click={game.undo_change()}>
      <Icon name={icons.undo_2}/>"Undo"
    </button>
    <button disabled={not game.can_redo} on.click={game.redo_change()}>
      <Icon name={icons.redo_2}/>"Redo"
    </button>
    <button disabled={not game.can_clear} on.click={game.clear()}>
      <Icon name={icons.eraser}/>"Clear"
    </button>
  </div>
}
