// Where the toaster and the controls are, in windows of every shape.
import random
import test_tabs { BoundingBox, BrowserTab, css, open_blank_tab, wait }
import ./player {
  biscuits_route, burning_route, canvas, color_at, face, length, on_canvas, open_for, open_game,
  peg_place, readings, says, serve, slowest_lines, steady_route, toast,
}

with test_tabs

// A thumb needs this many pixels between its middle and the toaster, or the window's edge.
const thumb = 20.0

data Screen { tab: BrowserTab, width: F64, height: F64, has_wheel: Bool }

fn open_screen(size: (Int, Int), has_wheel: Bool) -> Screen {
  (width, height) = size
  tab = open_blank_tab()
  if not has_wheel { tab.add_touch_screen() }
  tab.resize(width, height)
  tab.set_frame_rate(4)
  tab.visit("/")
  Screen { tab, width: F64(width), height: F64(height), has_wheel }
}

fn Screen.toaster(self) -> BoundingBox { @tab.bounding_box(canvas()) }

fn Screen.holds(self, box: BoundingBox) -> Bool {
  0.0 <= box.x and box.x + box.width <= @width and 0.0 <= box.y and box.y + box.height <= @height
}

// Of the places where a thumb is clear of the toaster, the one with the longest swipe ahead of it.
fn Screen.place_to_swipe_from(self, is_going_down: Bool) -> (F64, F64) {
  toaster = @toaster()
  for step in 0..=40 {
    from_edge = thumb + (@height - 2.0 * thumb) * F64(step) / 40.0
    y = if is_going_down { @height - from_edge } else { from_edge }
    x = @width - thumb
    pad = BoundingBox { x: x - thumb, y: y - thumb, width: 2.0 * thumb, height: 2.0 * thumb }
    if not pad.overlaps(toaster) { return (x, y) }
  }

  panic("the toaster leaves no room for a thumb")
}

// Scrolls down by so many pixels, or as far as one swipe goes.
fn Screen.scroll(self, pixels: F64) {
  page = css("html")
  if @has_wheel { return @tab.scroll_by(page, 0, pixels) }
  (x, y) = @place_to_swipe_from(pixels > 0.0)
  top = @tab.bounding_box(page).y
  @tab.finger_down(page, x, y - top)
  @tab.finger_move(page, x, (y - pixels).clamp(1.0, @height - 1.0) - top)
  @tab.finger_up()
}

// Scrolls until the whole of a control is in the window, and out from under the toaster. A test's
// own click or tap would get there without the wheel or a finger. `number` picks one of several.
fn Screen.reach(self, control: Str, number: Int = 0) {
  for _ in 0..8 {
    box = @tab.bounding_boxes(control)[number]
    if @holds(box) and not box.overlaps(@toaster()) { return }
    @scroll(box.y + box.height - (@height - 2.0 * thumb))
  }

  panic("{control} can't be reached at {@width} by {@height}")
}

fn Screen.tap(self, control: Str) {
  @reach(control)
  @tab.tap(control)
}

test "a finger alone can play on a small phone held sideways" {
  set_time_limit(120s)
  screen = open_screen(each((640, 360), (568, 320)), has_wheel: false)
  tab = screen.tab
  expect screen.holds(screen.toaster())

  // Until the first tap, the browser would keep the test waiting at each of the wire's twangs.
  screen.tap("Sound")
  for i, peg in steady_route.split(' ').list() {
    (x, y) = on_canvas(tab, peg_place(peg))
    if i == 0 { tab.finger_down(canvas(), x, y) } else { tab.finger_move(canvas(), x, y) }
  }

  tab.finger_up()
  screen.tap("Toast!")
  wait(7s)
  expect says(tab, "Two stars") and readings(tab)[3] == "2:49"
  screen.reach("Replay")
  expect screen.holds(screen.toaster())
  for control in ["Rewire", "Hint", "Drying map"] { screen.tap(control) }
  screen.reach(face("Frost"))
  expect length(tab) == "90 cm" and says(tab, "Trace the dashes") and tab.is_checked("Drying map")
}

test "in a nearly square window, the toaster scrolls away with the page" {
  screen = open_screen(each((780, 660), (800, 800)), has_wheel: true)
  top = screen.toaster().y
  screen.scroll(5000)
  scrolled = -screen.tab.bounding_box(css("html")).y
  expect scrolled > 300.0 and screen.toaster().y == top - scrolled
  expect not screen.toaster().overlaps(screen.tab.bounding_box(css(".panel")))
}

test "on an upright phone, the toaster stays in view with the slider" {
  screen = open_screen((360, 740), has_wheel: true)
  toast(screen.tab, steady_route)
  screen.scroll(5000)
  screen.reach("Replay")
  expect screen.holds(screen.toaster())
}

test "a sideways window keeps the toaster beside the panel, unless it's under 560 pixels wide" {
  screen = open_screen((each(560, 559), 320), has_wheel: true)
  screen.scroll(5000)
  (toaster, panel) = (screen.toaster(), screen.tab.bounding_box(css(".panel")))
  if screen.width == 560.0 {
    expect screen.holds(toaster) and toaster.x + toaster.width <= panel.x
  } else {
    expect toaster.y + toaster.height <= min(panel.y, 0.0)
  }
}

// These are on both sides of each change of layout, and at the extremes.
const edge_sizes: List<(Int, Int)> = [
  (320, 320), (320, 426), (320, 427), (559, 320), (560, 320), (560, 466), (600, 450), (640, 480),
  (641, 320), (720, 600), (721, 600), (768, 1024), (769, 1024), (2000, 320), (320, 2000),
]

// After a perfect try, the panel has every control that it can show for that colleague.
fn expect_all_in_reach(sizes: [(Int, Int)], has_wheel: Bool, name: Str, route: Str) {
  var screen = open_screen((960, 700), has_wheel)
  tab = screen.tab
  serve(tab, name)
  toast(tab, route)
  figures = readings(tab)
  for (width, height) in sizes {
    tab.resize(width, height)
    screen.width = F64(width)
    screen.height = F64(height)
    expect not tab.overflows_horizontally(css("html"))
    for i in 0..tab.bounding_boxes(controls()).size { screen.reach(controls(), number: i) }
    for label in ["Sound", "How to play"] { screen.reach(label) }
    screen.scroll(-5000)
    expect screen.holds(screen.toaster())

    // A stray touch on the toaster would have rewired it.
    expect readings(tab) == figures
  }
}

fn controls() -> Text { css(".panel :is(button, input, [role=tab])") }

test "a finger reaches every control, on both sides of each change of layout" {
  set_time_limit(300s)
  expect_all_in_reach(edge_sizes, has_wheel: false, "Pip", steady_route)
}

test "the wheel reaches every control, in windows of all shapes" {
  set_time_limit(300s)
  var rng = random.new(1)
  sizes = edge_sizes + List.filled_by(25, _ => (320 + rng.below(700), 320 + rng.below(700)))
  expect_all_in_reach(sizes, has_wheel: true, "Biscuit", biscuits_route)
}

test "a load can be dried on a phone's screen" {
  tab = open_game()
  tab.resize(360, 740)
  serve(tab, "Biscuit")
  toast(tab, biscuits_route)
  expect says(tab, "Two stars") and not tab.overflows_horizontally(css("html"))
}

test "the five buttons fit in one row, on a phone and beside the toaster" {
  tab = open_for("Marge")
  for (width, height) in [(320, 640), (390, 800), (844, 390), (1280, 800)] {
    tab.resize(width, height)
    expect not tab.overflows_horizontally(css("html"))
    expect not tab.overflows_horizontally(css(".panel"))
    for label in ["Undo", "Redo", "Clear", "Mirror", "Hint"] {
      expect tab.bounding_box(label).y == tab.bounding_box("Undo").y
      expect not tab.overflows_horizontally(label)
    }
  }
}

test "on a phone, the legend fits, and keeps its height when the wire is joined" {
  tab = open_game()
  tab.resize(320, 740)
  serve(tab, "Biscuit")
  tab.click("Drying map")
  height = tab.bounding_box(css(".legend")).height
  tab.focus(canvas())
  tab.press("right")
  expect slowest_lines(tab).size == 4
    and (tab.bounding_box(css(".legend")).height - height).abs() < 1.0
  expect not tab.overflows_horizontally(css("html"))
}

test "on a small phone, either way up, the socks and the slider are in view together" {
  tab = open_game()
  toast(tab, burning_route)
  for (width, height) in [(360, 600), (844, 390)] {
    tab.resize(width, height)
    tab.tap("Replay")
    (toaster, slider) = (tab.bounding_box(canvas()), tab.bounding_box("Replay"))
    expect toaster.y >= 0.0
      and slider.y + slider.height <= F64(height)
      and not toaster.overlaps(slider)
    expect readings(tab)[3] != "2:27" and not tab.overflows_horizontally(css("html"))
  }
}

fn shows_base(tab: BrowserTab) -> Bool {
  base = color_at(tab, (200, 728))
  (base.r, base.g, base.b) == (0x3d, 0xa3, 0x9d)
}

// The page has 8 pixels to each side, and a canvas is 300 by 150 until it's given a size.
test "the whole toaster shows on a canvas that's just 300 pixels wide" {
  tab = open_blank_tab()
  tab.resize(316, 700)
  tab.set_frame_rate(4)
  tab.visit("/")
  expect shows_base(tab)
}

// Each has a width, a height and a pixel ratio. The first two are small windows on sharp screens.
const screens: List<(Int, Int, F64)> = [
  (216, 700, 1.5), (256, 700, 1.25), (390, 800, 3.0), (844, 390, 2.0), (1280, 800, 1.0),
]

test "the picture keeps its shape on whatever screen it opens, and when that changes" {
  tab = open_blank_tab()
  tab.set_frame_rate(4)
  for i, (width, height, ratio) in screens {
    tab.resize(width, height, pixel_ratio: ratio)
    if i > 0 { expect shows_base(tab) }
    tab.visit("/")
    expect shows_base(tab)
  }
}
