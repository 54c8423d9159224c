// The Mirror button and its key. The mirroring itself is tested in rules/mirror.tests.
import test_tabs { BrowserTab }
import ./player {
  band_counts, canvas, drag, has_saved, hold, length, marges_half, on_canvas, open_for, open_game,
  peg_place, point_at, readings, says, serve, slowest_lines, timings, warns,
}

with test_tabs

const marges_whole = "A8 B7 C6 D6 E6 E5 E4 E3 E2 E1 F1 G1 H1 H2 H3 H4 H5 H6 I6 J6 K7 L8"

fn toast_it(tab: BrowserTab) {
  tab.click("Toast!")
  expect tab.is_disabled("Mirror")
  tab.click("Skip to the pop")
  expect tab.is_disabled("Mirror")
}

test "a mirrored wire has a map, and dries both of Marge's socks alike" {
  tab = open_for("Marge")
  tab.click("Drying map")
  drag(tab, marges_half)
  expect length(tab) == "49 cm"
  tab.click("Mirror")
  expect readings(tab)[..2] == ["113 cm", "462 °C"] and tab.is_disabled("Mirror")
  expect has_saved(tab, marges_whole)
  expect band_counts(tab) == "154 338 0 0"
  toast_it(tab)
  expect says(tab, "Three stars")
  expect timings(tab) == List.filled(2, "Dried last on the heel at 2:30.")
}

test "one Undo takes a mirroring back, and what Redo gives is there after a reload" {
  tab = open_for("Marge")
  drag(tab, marges_half)
  tab.click("Mirror")
  tab.press("ctrl+z")
  expect readings(tab)[..2] == ["49 cm", "Off"] and not tab.is_disabled("Mirror")
  tab.click("Redo")
  expect length(tab) == "113 cm"
  tab.reload()
  expect length(tab) == "113 cm" and has_saved(tab, marges_whole)
}

test "R mirrors a wire from the other terminal" {
  tab = open_for("Marge")
  drag(tab, "L8 L7 H7 H1")
  expect length(tab) == "55 cm"
  tab.press("r")
  expect length(tab) == "125 cm"
  expect has_saved(
    tab,
    "L8 L7 K7 J7 I7 H7 H6 H5 H4 H3 H2 H1 G1 F1 E1 E2 E3 E4 E5 E6 E7 D7 C7 B7 A7 A8",
  )
  toast_it(tab)
  expect says(tab, "Two stars") and readings(tab)[3] == "2:56"
}

test "a joined wire has to be snipped before it's mirrored" {
  tab = open_for("Marge")
  drag(tab, "A8 C6 E6 E1 H1 H7 L7 L8")
  tab.press("r")
  expect length(tab) == "119 cm" and tab.is_disabled("Mirror") and says(tab, "Joined!")
  drag(tab, "E1")
  expect length(tab) == "49 cm"
  tab.click("Mirror")
  expect has_saved(tab, marges_whole)
}

test "the level run may be one span, or many" {
  (half, half_length) = each(("F8 C8 C2 F2", "60 cm"), ("F8 C8 C2", "45 cm"))
  tab = open_for("Biscuit")
  drag(tab, half)
  expect length(tab) == half_length
  tab.click("Mirror")
  expect length(tab) == "125 cm"
  expect has_saved(
    tab,
    "F8 E8 D8 C8 C7 C6 C5 C4 C3 C2 D2 E2 F2 G2 H2 I2 J2 J3 J4 J5 J6 J7 J8 I8 H8 G8",
  )
  toast_it(tab)
  expect says(tab, "Two stars") and readings(tab)[3] == "2:39"
}

test "R in the middle of a drag ends it, and Undo gives back what it had drawn" {
  tab = open_for("Biscuit")
  hold(tab, "G8 J8 J3 I2")
  tab.press("r")
  expect length(tab) == "119 cm"
  point_at(tab, peg_place("I1"))
  tab.pointer_up()
  expect has_saved(tab, "G8 H8 I8 J8 J7 J6 J5 J4 J3 I2 H2 G2 F2 E2 D2 C3 C4 C5 C6 C7 C8 D8 E8 F8")
  tab.click("Undo")
  expect length(tab) == "47 cm"
  tab.click("Redo")
  toast_it(tab)
  expect says(tab, "Three stars") and readings(tab)[3] == "2:23"
}

test "a second finger can press Mirror in the middle of a drag" {
  tab = open_for("Biscuit")
  (x, y) = on_canvas(tab, peg_place("F8"))
  (_, top) = on_canvas(tab, peg_place("F7"))
  tab.finger_down(canvas(), x, y)
  tab.finger_move(canvas(), x, top)
  tab.finger_down("Mirror", 20, 20, finger: 2)
  tab.finger_up(finger: 2)
  expect length(tab) == "15 cm"
  tab.finger_up()
  expect has_saved(tab, "F8 F7 G7 G8")
}

test "Mirror needs a span" {
  tab = open_for("Biscuit")
  tab.press("r")
  expect tab.is_disabled("Mirror") and length(tab) == "0 cm" and tab.is_disabled("Undo")
  drag(tab, "F8 F7")
  tab.click("Mirror")
  expect length(tab) == "15 cm" and has_saved(tab, "F8 F7 G7 G8")
}

test "Pip has no Mirror, and R doesn't even end a drag" {
  tab = open_game()
  drag(tab, "C1 E1 E4")
  tab.press("r")
  expect not tab.is_visible("Mirror") and length(tab) == "25 cm" and says(tab, "Keep going")
  hold(tab, "E4 E5")
  tab.press("r")
  point_at(tab, peg_place("E6"))
  tab.pointer_up()
  expect length(tab) == "35 cm"
  serve(tab, "Marge")
  expect tab.is_visible("Mirror")
}

test "a mirrored wire is bent on one side alone, and R doesn't interrupt that" {
  tab = open_for("Marge")
  drag(tab, marges_half)
  tab.click("Mirror")
  hold(tab, "E3 F3")
  tab.press("r")
  point_at(tab, peg_place("D3"))
  tab.pointer_up()
  expect has_saved(tab, marges_whole.replace("E3", "D3"))
}

test "a mirroring that would touch itself is refused, and keeps what the drag had drawn" {
  (half, half_length) = each(("A8 E4 H4 H2", "53 cm"), ("A8 E4 E2 C2", "48 cm"))
  tab = open_for("Marge")
  hold(tab, half)
  tab.press("r")
  tab.pointer_up()
  expect length(tab) == half_length and warns(tab)
  tab.click("Undo")
  expect length(tab) == "0 cm" and not warns(tab)
}

test "the longest half is mirrored to a wire through every peg" {
  tab = open_for("Marge")
  drag(tab, "A8 A1 B1 B8 C8 C1 D1 D8 E8 E1 F1 F8")
  tab.click("Drying map")
  tab.click("Mirror")
  expect length(tab) == "475 cm" and slowest_lines(tab).size == 2
}

test "a key's step takes away the warning of a refused Mirror, and makes room for it" {
  tab = open_for("Biscuit")
  drag(tab, "F8 C8")
  tab.click("Mirror")
  expect length(tab) == "15 cm" and warns(tab)
  tab.press_in(canvas(), "up")
  expect length(tab) == "20 cm" and not warns(tab)
  tab.click("Mirror")
  expect length(tab) == "75 cm" and says(tab, "Joined!")
}
