import test_tabs
import ./player {
  canvas, color_at, drag, hold, length, on_canvas, open_game, peg_place, point_at, readings, says,
}

with test_tabs

test "a wire is drawn in two goes, and runs cooler once it's bent longer" {
  tab = open_game()
  expect color_at(tab, (200, 260)).r < 100
  drag(tab, "A2 E2")
  expect readings(tab)[..2] == ["20 cm", "Off"] and says(tab, "Keep going")
  expect color_at(tab, (200, 260)).r > 150 and color_at(tab, (200, 196)).r < 100
  drag(tab, "E2 E6 L6")
  expect readings(tab)[..2] == ["75 cm", "514 °C"] and says(tab, "Joined!")
  drag(tab, "C2 C1")
  expect readings(tab)[..2] == ["79 cm", "466 °C"]
}

test "a wire that would cross itself stops, and the page says why" {
  tab = open_game()
  drag(tab, "A2 E2 E4 C4 C1")
  expect length(tab) == "40 cm" and says(tab, "can't touch itself")
  drag(tab, "C4 C5")
  expect length(tab) == "45 cm" and says(tab, "Keep going")
}

test "each drag, snip or Clear is one step to undo" {
  tab = open_game()
  drag(tab, "A2")
  expect tab.is_disabled("Undo") and tab.is_disabled("Redo") and tab.is_disabled("Clear")
  drag(tab, "A2 E2 E6 L6")
  drag(tab, "E3")
  tab.click("Clear")
  expect length(tab) == "0 cm"
  for expected in ["25 cm", "75 cm", "0 cm"] {
    tab.click("Undo")
    expect length(tab) == expected
  }

  tab.click("Redo")
  expect length(tab) == "75 cm"
}

test "the wire doesn't follow a pointer that has let go, or a right click" {
  tab = open_game()
  drag(tab, "A2 C2")
  point_at(tab, peg_place("F2"))
  tab.right_click(canvas())
  expect length(tab) == "10 cm"
}

test "a second finger is ignored, and an interrupted touch is taken back" {
  tab = open_game()
  (x, y) = on_canvas(tab, peg_place("A2"))
  (far_x, far_y) = on_canvas(tab, peg_place("D5"))
  tab.finger_down(canvas(), x, y)
  tab.finger_down(canvas(), far_x, far_y, finger: 2)
  tab.finger_move(canvas(), x, far_y, finger: 2)
  tab.finger_up(finger: 2)
  tab.finger_move(canvas(), far_x, y)
  expect length(tab) == "15 cm"
  tab.cancel_touch()
  expect length(tab) == "0 cm" and tab.is_disabled("Undo")
}
