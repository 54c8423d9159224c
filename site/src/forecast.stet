// The drying map's switch, and the map that's on show. This only reads the game's state.
import storage
import ./editor
import ./rules/drying_map
import ./tries

live switch = storage.slot("sock-dryer-map", false)

pub live is_on = @switch.value
pub live is_showing = @is_on and tries.phase == :wiring
pub live map = if @is_showing { drying_map.map_of(editor.wire, editor.load) } else { none }

pub fn toggle() { @switch.set(not @is_on) }
