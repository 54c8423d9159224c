// Puts the whole picture together.
import browser
import ../cast { Mood }
import ../rules/cloth { Cloth }
import ../rules/drying_map { DryingMap }
import ../rules/loads { Load, Owner }
import ../rules/patch { Patch }
import ../rules/peg { Peg }
import ../rules/point { Point, heading, point }
import ../rules/toasting { Phase }
import ../rules/verdict { verdict_on }
import ../rules/wire { Wire }
import ./bands
import ./colleague
import ./controls
import ./element
import ./face
import ./flaws
import ./layout { board }
import ./office
import ./rewards
import ./socks
import ./steam
import ./strokes { Pen, fill, trace_box }
import ./tags
import ./toaster

// When the socks pop, the camera pulls back from the toaster, and they fly up and toward it.
const popped_zoom = 0.48
const popped_rise = 830.0
const popped_growth = 1.62

const seconds_to_light_up = 15.0

// At their full size, the last try's drops would hide the map.
const drop_scale_on_map = 0.6

// All that one frame shows. `flaws` are from the last try, and `is_rewound` says that the replay
// is showing a second before the pop. `lift` runs from 0, with the socks in the toaster, to 1, with
// them in the air. `time` is in seconds, and moves only what's there for decoration.
pub data Scene {
  owner: Owner,
  mood: Mood,
  load: read Load,
  cloths: [Cloth],
  sheet: read socks.Sheet,
  flaws: [Patch],
  map: DryingMap?,
  wire: read Wire,
  hint: Wire?,
  heat_percent: Int,
  phase: Phase,
  is_rewound: Bool,
  seconds: Int,
  stars: Int,
  pointer: Point?,
  aim: Peg?,
  is_blocked: Bool,
  lift: F64,
  time: F64,
}

pub fn draw(pen: Pen, scene: Scene) {
  pen.reset_transform()
  pen.line_cap = :round
  pen.line_join = :round
  zoom(pen, point(0, 0), F64(pen.canvas.width) / layout.width)
  pull_back = scene.lift * (2.0 - scene.lift)
  zoom(pen, point(layout.width / 2.0, layout.height), 1.0 + (popped_zoom - 1.0) * pull_back)

  office.draw(pen, scene.time)
  if scene.lift > 0.0 {
    draw_owner(pen, scene)
    draw_socks(pen, scene)
  }

  toaster.draw(pen)
  draw_toaster_face(pen, scene)
  draw_controls(pen, scene)
  draw_inside(pen, scene)
  if scene.phase == :popped { rewards.draw_stars(pen, scene.stars, springy(scene.lift)) }
}

fn zoom(pen: Pen, center: Point, scale: F64) {
  pen.transform(scale, 0, 0, scale, center.x * (1.0 - scale), center.y * (1.0 - scale))
}

// This runs from 0 to 1, and overshoots a little on the way, as a spring would.
fn springy(progress: F64) -> F64 {
  left = 1.0 - progress
  1.0 - 2.7 * left * left * left + 1.7 * left * left
}

fn draw_socks(pen: Pen, scene: Scene) {
  pen.save()
  bob = 9.0 * scene.lift * (scene.time * 1.6).sin()
  pen.translate(44.0 * scene.lift, bob - popped_rise * springy(scene.lift))
  zoom(pen, board.center(), 1.0 + (popped_growth - 1.0) * scene.lift * scene.lift)
  if scene.phase == :wiring {
    for cloth in scene.cloths { steam.draw_drips(pen, cloth, scene.time) }
  }

  scene.sheet.draw(pen)
  for cloth in scene.cloths { steam.draw(pen, cloth, scene.time) }
  if scene.phase == :popped and not scene.is_rewound { draw_verdicts(pen, scene) }
  pen.restore()
}

// A perfect sock sparkles, and any other gets a tag.
fn draw_verdicts(pen: Pen, scene: Scene) {
  for cloth in scene.cloths {
    flaws.draw_drops(pen, cloth.patches)
    if verdict_on(cloth) == :toasty { rewards.draw_sparkles(pen, cloth, scene.time) }
  }

  tags.draw(pen, scene.cloths)
}

fn draw_owner(pen: Pen, scene: Scene) {
  bounce = if scene.mood == :delighted { 0.3 * (scene.time * 5.0).sin().abs() } else { 0.0 }
  pen.save()
  pen.translate(-250, layout.desk_top)
  pen.scale(5.6, 5.6 + bounce)
  pen.translate(0, -colleague.bottom)
  colleague.draw(pen, scene.owner, scene.mood, point(0.7, -0.7))
  pen.restore()
}

// The toaster watches its socks when they're in the air, and otherwise the pointer or the wire.
fn draw_toaster_face(pen: Pen, scene: Scene) {
  center = point(board.center().x, 94)
  watched = scene.pointer else layout.from_board(scene.wire.tip().center())
  gaze = heading(center, watched).mix(point(0, -1), scene.lift)
  pen.save()
  pen.translate(center.x, center.y)
  pen.scale(4.2, 4.2)
  face.draw(pen, scene.mood, gaze, eye_spacing: 21, mouth_y: 3)
  pen.restore()
}

fn draw_controls(pen: Pen, scene: Scene) {
  is_joined = scene.wire.is_joined()
  controls.draw_timer(pen, scene.seconds, scene.load.par_seconds)
  controls.draw_thermometer(pen, if is_joined { scene.heat_percent } else { 0 })
  controls.draw_lever(
    pen,
    is_joined and scene.phase == :wiring,
    scene.phase == :toasting,
    scene.time,
  )
}

// What's marked on the socks: the last try's flaws, and the patches that the map rings.
data Marks { flaws: [Patch], ringed: List<Point> }

// Marks don't follow the socks, so there are none unless those are resting in the toaster.
fn marks_in(scene: Scene) -> Marks {
  if scene.lift > 0.0 { return Marks { flaws: [], ringed: [] } }
  ringed = scene.map.map(map => map.socks.filter_map(sock => sock.slowest?.center)) else []
  Marks { flaws: scene.flaws, ringed }
}

// What shows through the toaster's window, from the back to the front. The crosses go over the
// wire, which would hide them, since a scorch lies right along it.
fn draw_inside(pen: Pen, scene: Scene) {
  marks = marks_in(scene)
  pen.save()
  trace_box(pen, board.grown(6), 23)
  fill(pen, "rgb(190 50 20 / {(0.4 * power_of(scene)).to_fixed(2)})")
  pen.clip()
  if scene.lift < 1.0 { draw_socks(pen, scene) }
  flaws.draw_drops(pen, marks.flaws, scale: if scene.map is none { 1.0 } else { drop_scale_on_map })
  draw_pegs_and_wire(pen, scene)
  flaws.draw_crosses(pen, marks.flaws)
  draw_hint_and_terminals(pen, scene)
  bands.draw_rings(pen, marks.ringed)
  draw_loose_end_and_aim(pen, scene)
  pen.restore()
}

// This runs from 0, while the lever is up, to 1 when the wire is fully lit.
fn power_of(scene: Scene) -> F64 {
  if scene.phase == :toasting { min(F64(scene.seconds) / seconds_to_light_up, 1.0) } else { 0.0 }
}

fn draw_pegs_and_wire(pen: Pen, scene: Scene) {
  element.draw_pegs(pen, is_bold: scene.map is not none)
  element.draw_glow(pen, scene.wire, scene.heat_percent, power_of(scene))
  element.draw_coil(pen, scene.wire, scene.heat_percent, power_of(scene))
}

fn draw_hint_and_terminals(pen: Pen, scene: Scene) {
  if scene.phase == :wiring and scene.hint is some(hint) {
    element.draw_hint(pen, hint, scene.wire)
  }

  element.draw_terminals(pen, scene.load.start, scene.load.finish)
}

fn draw_loose_end_and_aim(pen: Pen, scene: Scene) {
  if not scene.wire.is_joined() { element.draw_loose_end(pen, scene.wire, scene.time) }
  if scene.aim is some(target) { element.draw_aim(pen, target, scene.is_blocked) }
}
