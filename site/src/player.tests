// The steps that page tests take, as a player would, and what they read back.
import test_tabs { BrowserTab, TestColor, css, open_tab, wait }
import ./rules/helpers { route_within_par }

// These dry Pip's sock perfectly, and the second does it within par.
pub const steady_route = "C1 E1 E7 J7 J2"
pub const quick_route = route_within_par(:pip)

// This burns Pip's sock, and the next burns one of Marge's and leaves the other wet.
pub const burning_route = "C1 E1 E6 I6 J2"
pub const lopsided_route = "A8 C6 E6 E1 H1 L5 L8"

// The first dries Biscuit's booties perfectly, and the second is one side of a wire for Marge.
pub const biscuits_route = "F8 C8 C2 J2 J8 G8"
pub const marges_half = "A8 C6 E6 E1"

pub const save_key = "sock-dryer"

pub fn canvas() -> Text { css("#toaster") }

// A colleague's face in the queue.
pub fn face(name: Str) -> Text { css("[role=tab]", showing: name) }

// A small window and few frames keep the tests quick.
pub fn open_game() -> BrowserTab {
  tab = open_tab("/")
  tab.resize(960, 700)
  tab.set_frame_rate(4)
  tab
}

pub fn open_for(name: Str) -> BrowserTab {
  tab = open_game()
  serve(tab, name)
  tab
}

// The picture is 1000 units wide, and peg A1 is at (104, 196), with 64 units to the next.
pub fn peg_place(peg: Str) -> (F64, F64) {
  (104.0 + 64.0 * F64(peg[0] - 'A'), 196.0 + 64.0 * F64(peg[1] - '1'))
}

// The place that's some part of the way from one peg to another.
pub fn place_between(from: Str, to: Str, part: F64) -> (F64, F64) {
  (a, b) = (peg_place(from), peg_place(to))
  (a.0 + (b.0 - a.0) * part, a.1 + (b.1 - a.1) * part)
}

pub fn on_canvas(tab: BrowserTab, place: (F64, F64)) -> (F64, F64) {
  scale = tab.bounding_box(canvas()).width / 1000.0
  (place.0 * scale, place.1 * scale)
}

pub fn point_at(tab: BrowserTab, place: (F64, F64)) {
  (x, y) = on_canvas(tab, place)
  tab.point_at(canvas(), x, y)
}

// Presses on a route's first peg and drags through the rest, without letting go.
pub fn hold(tab: BrowserTab, route: Str) {
  point_at(tab, peg_place(route))
  tab.pointer_down()
  for peg in route.split(' ') { point_at(tab, peg_place(peg)) }
}

pub fn drag(tab: BrowserTab, route: Str) {
  hold(tab, route)
  tab.pointer_up()
}

pub fn click_at(tab: BrowserTab, place: (F64, F64)) {
  point_at(tab, place)
  tab.pointer_down()
  tab.pointer_up()
}

pub const lever = (917.0, 520.0)

pub fn click_lever(tab: BrowserTab) { click_at(tab, lever) }

// Draws a wire, toasts with it, and waits until the socks are in the air.
pub fn toast(tab: BrowserTab, route: Str) {
  drag(tab, route)
  tab.click("Toast!")
  tab.click("Skip to the pop")
  wait(1s)
}

// Drops the socks back in, and clears the wire.
pub fn start_over(tab: BrowserTab) {
  tab.click("Rewire")
  tab.click("Clear")
  wait(1s)
}

pub fn serve(tab: BrowserTab, name: Str) { tab.click(face(name)) }

// The color at a place in the next frame.
pub fn color_at(tab: BrowserTab, place: (F64, F64)) -> TestColor {
  wait(250ms)
  (x, y) = on_canvas(tab, place)
  tab.color_at(canvas(), x, y)
}

pub fn readings(tab: BrowserTab) -> List<Text> { tab.texts(css(".readings dd")) }

pub fn length(tab: BrowserTab) -> Text { readings(tab)[0] }

pub fn says(tab: BrowserTab, words: Str) -> Bool { tab.has_text(css(".advice"), words) }

pub fn warns(tab: BrowserTab) -> Bool { says(tab, "The wire can't touch itself") }

// This is what the toaster tells a screen reader.
pub fn says_wire_ends(tab: BrowserTab, tip: Str, terminal: Str) -> Bool {
  tab.attribute(canvas(), "aria-label")
    == some("The toaster. The wire ends at {tip}, and has to reach {terminal}.")
}

pub fn band_counts(tab: BrowserTab) -> Text { tab.texts(css(".bands .count")).join(" ") }

pub fn slowest_lines(tab: BrowserTab) -> List<Text> { tab.texts(css(".slowest p")) }

pub fn grades(tab: BrowserTab) -> List<Text> { tab.texts(css(".grade")) }

// Each sock's grade, and then what its worst patch shows.
pub fn verdicts(tab: BrowserTab) -> List<Text> { tab.texts(css(".grade, .finding")) }

pub fn timings(tab: BrowserTab) -> List<Text> { tab.texts(css(".timings")) }

pub fn stars_won(tab: BrowserTab) -> Int { tab.count(css(".stars .won")) }

// Whether some load's saved wire runs through just these pegs.
pub fn has_saved(tab: BrowserTab, route: Str) -> Bool {
  (tab.stored(:local, save_key) else "").contains("\"{route}\"")
}
