// Follows the wires that the browser's other tabs save.
import ./editor
import ./logbook
import ./tries

// The wire that a player works on is the one that's saved, whichever tab changed it last.
tested claim if tries.phase == :wiring {
  editor.wiring.laid == logbook.wiring_for(editor.owner).laid
}

task follow {
  restart on logbook.saved

  catch_up()
}

// A try keeps its own wire until the player rewires.
pub fn catch_up() {
  if tries.phase == :wiring { editor.take_up(logbook.wiring_for(editor.owner)) }
}
