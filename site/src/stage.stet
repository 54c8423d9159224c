// The canvas, which is painted afresh for every frame.
import browser
import ./editor
import ./forecast
import ./game
import ./keys
import ./picture/layout
import ./picture/scene { Scene }
import ./picture/socks { Sheet }
import ./playback
import ./rules/gesture
import ./rules/peg { Peg, nearest_peg }
import ./rules/point { Point, point }
import ./tries

const pop_ms = 700.0
const double_click_ms = 500.0

// Where the pointer is in the picture, and which pointer began the latest drag.
var pointer: Point? = none
var dragging_id = 0

// How far the socks have popped up, from 0 to 1.
var lift = 0.0

// When a press last sent the popped socks back into the toaster.
var rewired_at = -double_click_ms

live aim = peg_in_aim()
live is_on_lever = tries.phase == :wiring and @pointer is some(place) and layout.lever.has(place)

fn peg_in_aim() -> Peg? {
  if tries.phase != :wiring { return none }
  place = layout.to_board(try @pointer)
  if not editor.is_dragging { return gesture.peg_under(editor.wire, place) }
  editor.pinched_peg else nearest_peg(place)
}

fn place_of(event: PointerEvent) -> Point { point(event.x, event.y) * (layout.width / event.width) }

fn is_part_of_drag(event: PointerEvent) -> Bool { editor.is_dragging and event.id == @dragging_id }

fn press(event: PointerEvent) {
  if event.button != 0 or (editor.is_dragging and event.id != @dragging_id) { return }
  @dragging_id = event.id
  @pointer = place_of(event)
  if tries.phase == :popped {
    game.rewire()
    @rewired_at = event.time_stamp
  } else if event.time_stamp - @rewired_at < double_click_ms {
    // This is the rest of a double click on the socks, and wasn't meant for what's there now.
    return
  } else if @lift > 0.0 {
    // The camera is still moving, so nothing is where it seems to be.
    return
  } else if layout.lever.has(place_of(event)) {
    game.push_lever()
  } else {
    editor.begin_drag(layout.to_board(place_of(event)))
  }
}

fn move(event: PointerEvent) {
  if editor.is_dragging and event.id != @dragging_id { return }
  @pointer = place_of(event)
  if editor.is_dragging { editor.continue_drag(layout.to_board(place_of(event))) }
}

fn paint(pen: CanvasRenderingContext2D, edit sheet: Sheet, time: F64) {
  sheet.refresh(
    editor.load.socks,
    playback.cloths,
    forecast.map,
    F64(pen.canvas.width) / layout.width,
  )
  scene.draw(pen, Scene {
    owner: editor.owner,
    mood: game.mood,
    load: editor.load,
    cloths: playback.cloths,
    sheet,
    flaws: game.flaws,
    map: forecast.map,
    wire: editor.wire,
    hint: game.hint,
    heat_percent: editor.heat_percent,
    phase: tries.phase,
    is_rewound: playback.is_rewound,
    seconds: playback.seconds,
    stars: game.stars,
    pointer: @pointer,
    aim: @aim,
    is_blocked: editor.is_dragging and editor.has_warning,
    lift: @lift,
    time,
  })
}

fn animate(canvas: HTMLCanvasElement) {
  pen = canvas.get_context("2d") else return
  var sheet = Sheet(), last_frame = 0.0
  loop {
    now = await Window.next_frame()
    is_calm = Window.matches_media("(prefers-reduced-motion: reduce)")
    step = if is_calm { 1.0 } else { (now - last_frame) / pop_ms }
    last_frame = now
    @lift = (if tries.phase == :popped { @lift + step } else { @lift - step }).clamp(0.0, 1.0)
    fit_to_screen(canvas)
    paint(pen, edit sheet, if is_calm { 0.0 } else { now / 1000.0 })
  }
}

// Gives the canvas a pixel for each of the screen's, so that its lines are sharp.
fn fit_to_screen(canvas: HTMLCanvasElement) {
  width = (F64(canvas.client_width) * min(window.device_pixel_ratio, 2.0)).to_int_clamped()
  height = (F64(width) * layout.height / layout.width).to_int_clamped()
  if width != canvas.width { canvas.width = width }
  if height != canvas.height { canvas.height = height }
}

pub view Stage() {
  <canvas
    id="toaster"
    role="application"
    tabindex="0"
    aria-label="The toaster. The wire ends at {editor.wire.tip().name()}, and has to reach {editor.wire.finish.name()}."
    class.aiming={@aim is not none or @is_on_lever}
    on.mount={await animate(element)}
    on.keydown={keys.press(event, keys.at_toaster)}
    on.pointerdown={press(event)}
    on.pointermove={move(event)}
    on.pointerup={if is_part_of_drag(event) { editor.finish_drag() }}
    on.pointercancel={if is_part_of_drag(event) { editor.cancel_drag() }}
    on.pointerleave={@pointer = none}
  ></canvas>
}
