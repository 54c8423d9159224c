import test_tabs { css, wait }
import ./player {
  biscuits_route, canvas, click_at, color_at, drag, length, lever, open_for, open_game, peg_place,
  says, serve, steady_route, toast,
}

with test_tabs

test "the page opens on a wet sock and a note, which gives way to the verdict" {
  tab = open_game()
  leg = color_at(tab, (384, 380))
  expect leg.b > leg.r and leg.b > 150
  expect tab.is_visible("Dry the socks, and don't scorch them!")
  toast(tab, steady_route)
  expect not tab.is_visible("Dry the socks, and don't scorch them!")
}

test "a load can be dried on a phone's screen" {
  tab = open_game()
  tab.resize(360, 740)
  serve(tab, "Biscuit")
  toast(tab, biscuits_route)
  expect says(tab, "Two stars") and not tab.overflows_horizontally(css("html"))
}

test "with reduced motion, the socks are back in the toaster at once" {
  tab = open_game()
  tab.set_reduced_motion(true)
  toast(tab, steady_route)
  tab.click("Rewire")
  wait(250ms)
  drag(tab, "E3")
  expect length(tab) == "20 cm"
}

test "with reduced motion, a double click on the popped socks doesn't snip the wire" {
  tab = open_game()
  tab.set_reduced_motion(true)
  toast(tab, steady_route)
  drag(tab, "E3")
  wait(250ms)
  drag(tab, "E3")
  expect says(tab, "Joined!") and length(tab) == "90 cm"
}

// The places are the middle of the wire, its first terminal and the lever.
test "a double click on the popped socks only rewires, wherever it is and however quick" {
  set_time_limit(120s)
  tab = open_game()
  tab.set_reduced_motion(each(false, true))
  drag(tab, steady_route)
  for place in [peg_place("E3"), peg_place("C1"), lever] {
    for gap in [0ms, 400ms] {
      for _ in 0..2 { tab.press_in(canvas(), "enter") }
      wait(750ms)
      click_at(tab, place)
      wait(gap)
      click_at(tab, place)
      expect says(tab, "Joined!") and length(tab) == "90 cm"
    }
  }

  wait(1s)
  drag(tab, "E3")
  expect length(tab) == "20 cm"
}

test "clicking about at random breaks nothing" {
  set_time_limit(120s)
  tab = open_game()
  drag(tab, steady_route)
  tab.run_random_steps(40)
}

test "Dev's wool looks bluer than the silk, which holds less water" {
  tab = open_for("Dev")
  wool = [(256.0, 300.0), (256.0, 332.0)].map(place => color_at(tab, place))
  silk = [(672.0, 428.0), (704.0, 492.0)].map(place => color_at(tab, place))
  for wetter in wool {
    for drier in silk {
      expect wetter.b - wetter.r > drier.b - drier.r and wetter.b - wetter.g > drier.b - drier.g
    }
  }
}

// The places are in two rows of the leg that hold the same water.
test "Dev's wool shows its stripes while it's wet" {
  tab = open_for("Dev")
  (stripe, ground) = (color_at(tab, (260, 300)), color_at(tab, (260, 332)))
  expect ground.g - stripe.g > 20 and (ground.b - ground.r - (stripe.b - stripe.r)).abs() <= 1
}
