import test_tabs { css }
import ./player {
  canvas, drag, hold, length, open_game, place_between, point_at, says, serve, start_over,
  steady_route, toast, warns,
}

with test_tabs

test "each drag, snip or Clear is one step to undo" {
  tab = open_game()
  drag(tab, "C1")
  expect tab.is_disabled("Undo") and tab.is_disabled("Redo") and tab.is_disabled("Clear")
  drag(tab, steady_route)
  drag(tab, "E3")
  tab.click("Clear")
  expect length(tab) == "0 cm"
  for expected in ["20 cm", "90 cm", "0 cm"] {
    tab.click("Undo")
    expect length(tab) == expected
  }

  tab.click("Redo")
  expect length(tab) == "90 cm"
}

test "a click on the first terminal empties the toaster, and a drag from it starts a new wire" {
  tab = open_game()
  drag(tab, steady_route)
  for (gesture, left) in [("C1", "0 cm"), ("C1 C3", "10 cm")] {
    drag(tab, gesture)
    expect length(tab) == left
    tab.click("Undo")
    expect length(tab) == "90 cm"
  }

  // A key can't lead a joined wire on, which is no mistake, but it can take up the last span.
  tab.press_in(canvas(), "up")
  expect length(tab) == "90 cm" and says(tab, "Joined!")
  tab.press("down")
  expect length(tab) == "85 cm" and says(tab, "Keep going") and tab.is_disabled("Toast!")
}

test "a click on the − terminal of an empty toaster is no step to undo, and keeps Redo" {
  tab = open_game()
  drag(tab, steady_route)
  tab.click("Undo")
  drag(tab, "J2")
  expect tab.is_disabled("Undo") and not tab.is_disabled("Redo")
  tab.click("Redo")
  expect length(tab) == "90 cm"
  tab.click("Clear")
  drag(tab, "J2")
  tab.click("Undo")
  expect length(tab) == "90 cm"
  tab.click("Clear")
  drag(tab, "J2 J7 E7 E1 C1")
  expect length(tab) == "90 cm" and says(tab, "Joined!")
}

// Each has a wire, and some clicks and drags that leave it as it is.
const idle_gestures: List<(Text, List<Text>)> = [
  ("C1", ["C1", "J2", "J2 J3 J2", "C1 C2 C1", "J2"]),
  ("J2 J4", ["J4", "J4 J5 J4", "J3 K3 J3", "J2 J4", "J1"]),
  ("C1 E1 E7 J7 J2", ["J2", "A5", "J2 J4 J2", "E3 F3 E3", "C1 E1 E7 J7 J2"]),
]

test "a click or drag that lays no wire and removes none leaves Undo and Redo as they were" {
  set_time_limit(120s)
  (route, gestures) = each(idle_gestures)
  tab = open_game()
  drag(tab, "C1 C2")
  tab.click("Clear")
  drag(tab, route)
  before = length(tab)
  drag(tab, if route == "J2 J4" { "J2 K2" } else { "C1 B1" })
  tab.click("Undo")
  for gesture in gestures { drag(tab, gesture) }
  tab.click("Redo")
  expect length(tab) == "5 cm" and tab.is_disabled("Redo")
  tab.click("Undo")
  expect length(tab) == before
  tab.click("Undo")
  expect length(tab) == if route == "C1" { "5 cm" } else { "0 cm" }
}

test "restoring a best wire that's already there, drawn from the other end, is no step to undo" {
  tab = open_game()
  toast(tab, steady_route)
  start_over(tab)
  drag(tab, "J2 J7 E7 E1 C1")
  tab.click("Restore my best (2:49)")
  tab.click("Undo")
  expect length(tab) == "0 cm"
}

test "Redo can't change a wire that's toasting, and the last verdict goes when the lever does" {
  tab = open_game()
  toast(tab, steady_route)
  start_over(tab)
  tab.click("Undo")
  expect tab.is_visible("Toasty") and not tab.is_disabled("Redo")
  tab.click("Toast!")
  tab.press("ctrl+shift+z")
  expect length(tab) == "90 cm" and tab.is_disabled("Redo") and not tab.is_visible("Toasty")
}

test "a wire that would cross itself stops, and the page says why" {
  tab = open_game()
  drag(tab, "C1 C5 E5 E3 B3")
  expect length(tab) == "40 cm" and warns(tab)
  drag(tab, "E3 E2")
  expect length(tab) == "45 cm" and says(tab, "Keep going")
}

test "the warning outlasts M, but not a click on the loose end, Clear or another colleague" {
  tab = open_game()
  drag(tab, "C1 C5 E5 E3 B3")
  expect length(tab) == "40 cm" and warns(tab)
  tab.press("m")
  expect tab.is_checked("Drying map") and warns(tab)
  way = each("click", "Clear", "colleague")
  match way {
    "click" => drag(tab, "E3")
    "Clear" => tab.click("Clear")
    else => for name in ["Dev", "Pip"] { serve(tab, name) }
  }

  expect not warns(tab) and length(tab) == if way == "Clear" { "0 cm" } else { "40 cm" }
}

test "Hint replaces the warning about a refused move, until another is refused" {
  tab = open_game()
  warning = css(".advice.danger")
  serve(tab, "Noor")
  drag(tab, "A8 D8")
  drag(tab, "B8 B3")
  expect warns(tab) and tab.count(warning) == 1
  tab.click("Hint")
  expect says(tab, "Trace the dashes") and tab.count(warning) == 0
  drag(tab, "B8 B3")
  expect warns(tab) and tab.count(warning) == 1
}

test "in the middle of a blocked drag, Hint replaces the warning until the pointer moves or lifts" {
  tab = open_game()
  hold(tab, "C1 C5 E5 E3 B3")
  tab.press_in("Hint", "enter")
  expect says(tab, "Trace the dashes")
  if each(false, true) { tab.pointer_up() } else { point_at(tab, place_between("B3", "A3", 0.5)) }
  expect length(tab) == "40 cm" and warns(tab)
}
