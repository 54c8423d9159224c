// The slider that replays a try, once its socks have popped up.
import ./editor
import ./playback
import ./rules/timing
import ./tries
import ./words { clock }

pub view Replay() {
  last_try = tries.last_try else return
  (pop, par) = (last_try.seconds, editor.load.par_seconds)

  <div class="replay">
    <label for="replay">"Replay"</label>
    <div class="track">
      if timing.first_scorch_in(last_try) is some(second) {
        <div class="scorch"><Mark label="First scorch" second={second} pop={pop}/></div>
      }
      <input
        id="replay"
        type="range"
        min="0"
        max={pop}
        value={playback.seconds}
        aria-valuetext="{clock(playback.seconds)} of {clock(pop)}"
        on.input={playback.slide_to(value)}
      />
      if par <= pop {
        <div class="par"><Mark label="Par" second={par} pop={pop}/></div>
      }
    </div>
    <span class="position">{clock(playback.seconds)}</span>
  </div>
}

// The words slide along their tick as it nears either end, so that they never stick out.
view Mark(label: Str, second: Int, pop: Int) {
  percent = 100.0 * F64(second) / F64(pop)

  <span class="tick" style.left="{percent}%"></span>
  <span class="mark" style.left="{percent}%" style.translate="{-percent}%">
    "{label} {clock(second)}"
  </span>
}
