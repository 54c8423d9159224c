import test_tabs { BrowserTab, css, wait }
import ./player {
  burning_route, color_at, drag, length, open_game, quick_route, readings, save_key, says, serve,
  stars_won, steady_route, timings, toast,
}

with test_tabs

fn marks(tab: BrowserTab) -> List<Text> { tab.texts(css(".replay .mark")) }

fn water_and_time(tab: BrowserTab) -> Text { readings(tab)[2..].join(" ") }

fn slide_to(tab: BrowserTab, second: Int) { tab.type("Replay", "{second}") }

test "the slider shows any second of a try, while its verdict stays" {
  tab = open_game()
  toast(tab, burning_route)
  expect tab.value("Replay") == "147" and tab.attribute("Replay", "max") == some("147")
  expect marks(tab) == ["First scorch 1:03", "Par 2:10"]
  judgment = css(".report, .advice, .speaker, .queue .sr-only")
  at_pop = (tab.texts(judgment), tab.stored(:local, save_key))
  for (second, shown) in [
    (0, "100% 0:00"), (90, "10% 1:30"), (62, "26% 1:02"), (63, "25% 1:03"), (147, "0% 2:27"),
  ] {
    slide_to(tab, second)
    expect water_and_time(tab) == shown and tab.is_visible("Burnt") and tab.is_visible("Rewire")
    expect (tab.texts(judgment), tab.stored(:local, save_key)) == at_pop
  }
}

// Where the popped sock's worst burn and its tag are, and the dial's hand at 1:30.
const toe = (618.0, 290.0)
const tag = (667.0, 268.0)
const hand = (700.0, 520.0)

test "the sock and the dial go back with the slider, and the tag shows only at the pop" {
  tab = open_game()
  tab.set_reduced_motion(true)
  toast(tab, burning_route)
  expect color_at(tab, toe).b < 80 and color_at(tab, tag).r == 255 and color_at(tab, hand).g > 200
  slide_to(tab, 146)
  expect color_at(tab, toe).b < 80 and color_at(tab, tag).r < 200
  slide_to(tab, 90)
  expect color_at(tab, hand).g < 120
  slide_to(tab, 0)
  expect color_at(tab, toe).b > 230 and color_at(tab, hand).g > 200
  slide_to(tab, 147)
  expect color_at(tab, toe).b < 80 and color_at(tab, tag).r == 255
}

test "rewiring ends the replay with the pop's marks, and the next one starts at its own pop" {
  tab = open_game()
  toast(tab, burning_route)
  slide_to(tab, 30)
  tab.click("Rewire")
  wait(1s)
  expect tab.count(css(".replay")) == 0 and water_and_time(tab) == "100% 0:00"
  expect color_at(tab, (608, 508)).b < 60 and tab.texts(css(".key span")) == ["singed", "burnt"]
  tab.click("Undo")
  drag(tab, steady_route)
  tab.click("Toast!")
  expect tab.count(css(".replay")) == 0
  tab.click("Skip to the pop")
  expect water_and_time(tab) == "0% 2:49" and marks(tab) == ["Par 2:10"]
  slide_to(tab, 30)
  serve(tab, "Dev")
  expect tab.count(css(".replay")) == 0 and water_and_time(tab) == "100% 0:00"
}

test "a perfect try within par has no marks, and replaying it costs no star and no time" {
  tab = open_game()
  toast(tab, quick_route)
  expect timings(tab) == ["Dried last on the cuff at 1:39."] and marks(tab).is_empty()
  slide_to(tab, 60)
  expect water_and_time(tab) == "21% 1:00" and says(tab, "Three stars")
  expect tab.is_visible("Next socks") and color_at(tab, (915, 536)).r == 255
  tab.reload()
  expect stars_won(tab) == 3 and tab.is_visible("Restore my best (1:39)")
}

test "the replay keeps to its own try when another tab changes the wire" {
  set_time_limit(120s)
  (tab, other) = (open_game(), open_game())
  toast(tab, burning_route)
  slide_to(tab, 62)
  drag(other, steady_route)
  expect water_and_time(tab) == "26% 1:02"
  slide_to(tab, 90)
  expect water_and_time(tab) == "10% 1:30" and length(tab) == "77 cm"
  tab.click("Rewire")
  expect length(tab) == "90 cm"
}

test "keys, the mouse and a finger move the slider both ways, and none of them rewires" {
  tab = open_game()
  toast(tab, burning_route)
  for (key, time) in [
    ("left", "2:26"), ("home", "0:00"), ("right", "0:01"), ("enter", "0:01"), ("m", "0:01"),
    ("end", "2:27"),
  ] {
    tab.press_in("Replay", key)
    expect readings(tab)[3] == time
  }

  // A mark's tick is just where the thumb is at that second.
  slider = tab.bounding_box("Replay")
  ticks = tab.bounding_boxes(css(".tick")).map(tick => tick.x + tick.width / 2.0 - slider.x)
  middle = slider.height / 2.0
  tab.point_at("Replay", slider.width - 8.0, middle)
  tab.pointer_down()
  for (x, time) in [(ticks[0], "1:03"), (ticks[1], "2:10"), (-300.0, "0:00")] {
    tab.point_at("Replay", x, middle)
    expect readings(tab)[3] == time
  }

  tab.pointer_up()
  tab.finger_down("Replay", 8, middle)
  for (x, time) in [(ticks[1], "2:10"), (ticks[0], "1:03")] {
    tab.finger_move("Replay", x, middle)
    expect readings(tab)[3] == time
  }

  tab.finger_up()
  expect tab.is_visible("Rewire") and length(tab) == "77 cm"
}
