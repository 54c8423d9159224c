import test_tabs { css, wait }
import ./player {
  drag, open_game, readings, says, stars_won, steady_route, timings, toast, verdicts,
}

with test_tabs

test "a double click on Toast doesn't skip the toasting" {
  tab = open_game()
  drag(tab, "C1 J2")
  tab.double_click("Toast!")
  expect says(tab, "Toasting")
}

test "one star brings neither Restore nor Next socks, and a perfect try brings both" {
  tab = open_game()
  toast(tab, "C1 E1 D2 E3 E7 J7 J2")
  expect readings(tab) == ["94 cm", "414 °C", "1%", "3:00"] and stars_won(tab) == 1
  expect verdicts(tab) == ["Damp", "Only sock: 4 drops in a leg patch"]
  expect timings(tab) == ["4 patches stayed wet."]
  expect not tab.has_text(css(".goal"), "Restore my best") and not tab.is_visible("Next socks")
  tab.click("Rewire")
  wait(1s)
  toast(tab, steady_route)
  expect tab.has_text(css(".goal"), "Restore my best (2:49)") and tab.is_visible("Next socks")
}
