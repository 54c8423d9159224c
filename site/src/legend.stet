// The drying map's switch and legend.
import browser
import widgets/shortcuts
import ./editor
import ./forecast
import ./keys
import ./picture/bands
import ./picture/layout { patch_size }
import ./rules/drying_map { Band }
import ./rules/point { point }
import ./words { clock }

pub view Legend() {
  <section class="legend">
    <div class="switch">
      <label>
        <input
          type="checkbox"
          role="switch"
          aria-keyshortcuts={keys.map_key}
          checked={forecast.is_on}
          on.change={forecast.toggle()}
        />
        "Drying map"
      </label>
      <span class="wide-only"><shortcuts.KeyCaps keys={keys.map_key}/></span>
    </div>
    if forecast.is_showing {
      <Bands/>
      <SlowestPatches/>
    } else if forecast.is_on {
      <p class="no-map">"The map comes back when you rewire."</p>
    }
  </section>
}

view Bands() {
  <ul class="bands" aria-label="Patches in each band">
    for band in Band.all {
      <li>
        <canvas width="96" height="96" aria-hidden="true" on.mount={paint(element, band)}></canvas>
        <b class="count">
          if forecast.map is some(map) { "{map.count(band)}" } else { "–" }
        </b>
        <span class="band">{band.label}</span>
        <small>
          if band.deadline(editor.load.par_seconds) is some(second) {
            "by {clock(second)}"
          } else {
            "at 3:00"
          }
        </small>
      </li>
    }
  </ul>
}

// A swatch is three patches square.
fn paint(canvas: HTMLCanvasElement, band: Band) {
  pen = canvas.get_context("2d") else return
  pen.scale(2, 2)
  centers = List.filled_by(9, i => point(F64(i % 3) + 0.5, F64(i / 3) + 0.5) * patch_size)
  bands.draw_band(pen, band, centers)
}

// This keeps its height without a map, so that the page can't jump in the middle of a drag.
view SlowestPatches() {
  <div class="slowest" style.min-height="{editor.load.socks.size}lh">
    if forecast.map is some(map) {
      for i, sock in map.socks key i {
        <p><b>"{editor.load.socks[i].name}: "</b>{words.outlook(sock)}</p>
      }
    } else {
      <span class="no-map">"Join the wire to both terminals to see its map."</span>
    }
  </div>
}
