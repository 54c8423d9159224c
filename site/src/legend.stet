// The drying map's switch and legend.
import widgets/shortcuts
import ./forecast
import ./game
import ./keys
import ./rules/drying_map { Band, DryingMap }
import ./words { clock }

pub view Legend() {
  <section class="legend">
    <div class="switch">
      <label>
        <input
          type="checkbox"
          role="switch"
          aria-keyshortcuts={keys.map_key}
          checked={forecast.is_on}
          on.change={forecast.toggle()}
        />
        "Drying map"
      </label>
      <span class="wide-only"><shortcuts.KeyCaps keys={keys.map_key}/></span>
    </div>
    if forecast.map is some(map) {
      <Bands map={map}/>
      <SlowestPatches map={map}/>
    } else if forecast.is_showing {
      <p class="no-map">"Join the wire to both terminals to see its map."</p>
    } else if forecast.is_on {
      <p class="no-map">"The map comes back when you rewire."</p>
    }
  </section>
}

view Bands(map: DryingMap) {
  <ul class="bands" aria-label="Patches in each band">
    for band in Band.all {
      <li>
        <b class="count">{map.count(band)}</b>
        <span class="band">{band.label}</span>
        <small>
          if band.deadline(game.load.par_seconds) is some(second) {
            "by {clock(second)}"
          } else {
            "at 3:00"
          }
        </small>
      </li>
    }
  </ul>
}

view SlowestPatches(map: DryingMap) {
  <ul class="slowest" aria-label="The ringed patches">
    for i, sock in map.socks key i {
      <li><b>"{game.load.socks[i].name}: "</b>{words.outlook(sock)}</li>
    }
  </ul>
}
