// The socks and the second that are on show, which are the try's own until its replay goes back.
import ./editor
import ./rules/cloth { Cloth }
import ./rules/toasting
import ./sound
import ./tries

// Where the replay's slider is. It counts only after the pop, which sets it.
var slider_second = 0

pub live is_rewound =
  tries.phase == :popped and tries.current_try is some(popped) and @slider_second < popped.seconds

// A replay toasts the try's wire afresh, so it doesn't matter where the slider has been.
live shown = if @is_rewound and tries.current_try is some(popped) {
  toasting.at_second(popped.wire, editor.load.rated_cm, editor.load.socks, @slider_second)
} else {
  tries.current_try
}

live wet_cloths = editor.load.socks.map(sock => Cloth(sock, []))
pub live cloths = @shown?.cloths else @wet_cloths
pub live seconds = @shown?.seconds else 0

// This rounds up, so that it says 0 only when the last drop has gone.
pub live water_percent =
  (100 * @cloths.sum(Cloth.moisture)).ceil_div(@wet_cloths.sum(Cloth.moisture))

pub fn slide_to(second: Int) {
  // Looking changes nothing, saves nothing and makes no sound.
  claim identical(
    (editor.wiring, editor.history, tries.current_try, tries.last_try),
    old (editor.wiring, editor.history, tries.current_try, tries.last_try),
  )
  claim never uses Storage
  claim sound.twang never called and sound.clunk never called and sound.pop never called

  @slider_second = second
}
