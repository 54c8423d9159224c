import test_tabs
import ./player {
  canvas, drag, hold, length, open_game, peg_place, point_at, says, says_wire_ends, steady_route,
  warns,
}

with test_tabs

test "a wire can be laid and toasted with the keys alone" {
  tab = open_game()
  tab.focus(canvas())
  tab.press("up")
  expect length(tab) == "0 cm" and not warns(tab)
  for key in ["a", "down", "s", "w", "q", "q"] { tab.press(key) }
  expect warns(tab)
  expect says_wire_ends(tab, "C2", "J2")
  for _ in 0..6 { tab.press("right") }
  for key in ["left", "right", "right", "enter", "left", "ctrl+z"] { tab.press(key) }
  expect length(tab) == "68 cm" and says(tab, "Toasting")
}

test "a key that would close a triangle is refused, and takes up none of the wire" {
  tab = open_game()
  tab.focus(canvas())
  for key in ["right", "right", "down", "q"] { tab.press(key) }
  expect length(tab) == "15 cm" and warns(tab)
}

test "Undo in the middle of a drag ends the drag" {
  tab = open_game()
  drag(tab, "C1 C3")
  hold(tab, "C3 C6")
  tab.press("ctrl+z")
  point_at(tab, peg_place("F6"))
  tab.pointer_up()
  expect length(tab) == "10 cm"
  tab.press("ctrl+shift+z")
  expect length(tab) == "25 cm"
}

test "an arrow key is ignored in the middle of a drag, and Redo keeps what it has drawn" {
  tab = open_game()
  drag(tab, "C1 H1")
  tab.click("Undo")
  hold(tab, "C1 C3")
  tab.press("right")
  point_at(tab, peg_place("C4"))
  expect length(tab) == "15 cm"
  tab.press("ctrl+shift+z")
  point_at(tab, peg_place("C5"))
  tab.pointer_up()
  expect length(tab) == "15 cm"
}

test "Enter while the wire is being held toasts with it, and doesn't snip it" {
  tab = open_game()
  drag(tab, steady_route)
  hold(tab, "E3")
  tab.press("enter")
  tab.pointer_up()
  expect length(tab) == "90 cm" and says(tab, "Toasting")
}
