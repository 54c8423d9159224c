import test_tabs { wait }
import ./player {
  canvas, click_at, color_at, drag, has_saved, length, lever, marges_half, on_canvas, open_for,
  open_game, peg_place, place_between, point_at, readings, says, steady_route, toast,
}

with test_tabs

fn degrees(reading: Str) -> Int {
  reading.strip_suffix(" °C")?.to_int() else panic("the reading isn't a temperature")
}

test "a wire is drawn in two drags, and runs cooler once it's bent longer" {
  tab = open_game()
  expect color_at(tab, (328, 196)).r < 100
  drag(tab, "C1 E1")
  expect readings(tab)[..2] == ["10 cm", "Off"] and says(tab, "Keep going")
  expect color_at(tab, (328, 196)).r > 150 and color_at(tab, (200, 260)).r < 100
  drag(tab, "E1 E7 J7 J2")
  expect readings(tab)[..2] == ["90 cm", "450 °C"] and says(tab, "Joined!")
  drag(tab, "J4 K4")
  expect readings(tab)[..2] == ["94 cm", "414 °C"]
}

test "even a short wire runs cooler once it's made longer" {
  tab = open_game()
  drag(tab, "C1 J2")
  shorter = readings(tab)
  drag(tab, "C1 C4 J4 J2")
  longer = readings(tab)
  expect (shorter[0], longer[0]) == ("37 cm", "60 cm")
  expect degrees(longer[1]) < degrees(shorter[1])
}

test "a click between two pegs of a loose wire snips it at the nearer" {
  set_time_limit(120s)
  tab = open_for("Marge")
  tab.resize(1280, 800)
  drag(tab, marges_half)
  (x, y) = on_canvas(tab, place_between("B7", "C6", 0.5))
  for across in [-2.0, 0.0, 2.0] {
    for down in [-2.0, 0.0, 2.0] {
      tab.point_at(canvas(), x + across, y + down)
      tab.pointer_down()
      tab.pointer_up()
      expect length(tab) is "7 cm" | "14 cm" and says(tab, "Keep going")
      tab.click("Undo")
      expect length(tab) == "49 cm"
    }
  }

  for (part, left) in [(0.25, "7 cm"), (0.75, "14 cm")] {
    click_at(tab, place_between("B7", "C6", part))
    expect length(tab) == left
    tab.click("Undo")
  }
}

test "a pinch rings the peg that it would snip at, and not the free one beside it" {
  tab = open_for("Marge")
  tab.resize(1280, 800)
  drag(tab, marges_half)
  point_at(tab, (205, 550))
  tab.pointer_down()

  // The places are just under C6 and just over C7.
  expect color_at(tab, (232, 535)).g > 200 and color_at(tab, (232, 561)).g < 200
}

test "a drag from between two pegs of a loose wire bends it, and a free peg beside them draws" {
  tab = open_for("Marge")
  tab.resize(1280, 800)
  drag(tab, marges_half)
  point_at(tab, place_between("B7", "C6", 0.5))
  tab.pointer_down()
  point_at(tab, peg_place("B5"))
  tab.pointer_up()
  expect length(tab) == "59 cm"

  // The press is as near to B7 as to C6, so it may hold either.
  expect ["A7", "B7"].any(peg => has_saved(tab, "A8 {peg} B6 B5 C6 D6 E6 E5 E4 E3 E2 E1"))
  tab.click("Undo")
  drag(tab, "B6")
  expect length(tab) == "80 cm"
  expect has_saved(tab, "A8 B7 C6 D6 E6 E5 E4 E3 E2 E1 D2 D3 C4 C5 B6")
}

test "a click on the − terminal of an empty toaster makes the wire start there" {
  tab = open_game()
  drag(tab, "J2")
  drag(tab, "J4")
  expect length(tab) == "10 cm"
}

test "the wire doesn't follow a pointer that has let go, or a right click" {
  tab = open_game()
  drag(tab, "C1 C3")
  point_at(tab, peg_place("F2"))
  tab.right_click(canvas())
  expect length(tab) == "10 cm"
}

test "a second finger is ignored, and an interrupted touch is taken back" {
  tab = open_game()
  (x, y) = on_canvas(tab, peg_place("C1"))
  (far_x, far_y) = on_canvas(tab, peg_place("F5"))
  tab.finger_down(canvas(), x, y)
  tab.finger_down(canvas(), far_x, far_y, finger: 2)
  tab.finger_move(canvas(), x, far_y, finger: 2)
  tab.finger_up(finger: 2)
  tab.finger_move(canvas(), far_x, y)
  expect length(tab) == "15 cm"
  tab.cancel_touch()
  expect length(tab) == "0 cm" and tab.is_disabled("Undo")
}

test "a hot spot flares at a square corner, and goes when the corner is rounded off" {
  tab = open_game()
  drag(tab, "C1 C4 A4")
  expect color_at(tab, (242, 398)).r > 180
  drag(tab, "C4 C3")
  expect length(tab) == "22 cm" and color_at(tab, (242, 398)).r < 100
}

test "the thermometer falls as the wire gets longer" {
  tab = open_game()
  drag(tab, "C1 J2")
  expect color_at(tab, (917, 300)).b < 150
  drag(tab, "C1 C4 J4 J2")
  expect color_at(tab, (917, 300)).b > 200 and color_at(tab, (917, 320)).b < 150
  drag(tab, steady_route)
  expect color_at(tab, (917, 320)).b > 200 and color_at(tab, (917, 360)).b < 150
}

test "with reduced motion, the socks are back in the toaster at once" {
  tab = open_game()
  tab.set_reduced_motion(true)
  toast(tab, steady_route)
  tab.click("Rewire")
  wait(250ms)
  drag(tab, "E3")
  expect length(tab) == "20 cm"
}

// The places are the middle of the wire, its first terminal and the lever.
test "a double click on the popped socks only rewires, wherever it is and however quick" {
  set_time_limit(120s)
  tab = open_game()
  tab.set_reduced_motion(each(false, true))
  drag(tab, steady_route)
  for place in [peg_place("E3"), peg_place("C1"), lever] {
    for gap in [0ms, 250ms, 400ms] {
      for _ in 0..2 { tab.press_in(canvas(), "enter") }
      wait(750ms)
      click_at(tab, place)
      wait(gap)
      click_at(tab, place)
      expect says(tab, "Joined!") and length(tab) == "90 cm"
    }
  }

  wait(1s)
  drag(tab, "E3")
  expect length(tab) == "20 cm"
}

test "Dev's wool looks bluer than the silk, which holds less water" {
  tab = open_for("Dev")
  wool = [(256.0, 300.0), (256.0, 332.0)].map(place => color_at(tab, place))
  silk = [(672.0, 428.0), (704.0, 492.0)].map(place => color_at(tab, place))
  for wetter in wool {
    for drier in silk {
      expect wetter.b - wetter.r > drier.b - drier.r and wetter.b - wetter.g > drier.b - drier.g
    }
  }
}

// The places are in two rows of the leg that hold the same water.
test "Dev's wool shows its stripes while it's wet" {
  tab = open_for("Dev")
  (stripe, ground) = (color_at(tab, (260, 300)), color_at(tab, (260, 332)))
  expect ground.g - stripe.g > 20 and (ground.b - ground.r - (stripe.b - stripe.r)).abs() <= 1
}
