import test_tabs { css, wait }
import ./player {
  drag, hold, length, open_game, place_between, point_at, readings, says, serve, stars_won,
  steady_route, timings, toast, verdicts, warns,
}

with test_tabs

test "a double click on Toast doesn't skip the toasting" {
  tab = open_game()
  drag(tab, "C1 J2")
  tab.double_click("Toast!")
  expect says(tab, "Toasting")
}

test "Hint replaces the warning about a refused move, until another is refused" {
  tab = open_game()
  warning = css(".advice.danger")
  serve(tab, "Noor")
  drag(tab, "A8 D8")
  drag(tab, "B8 B3")
  expect warns(tab) and tab.count(warning) == 1
  tab.click("Hint")
  expect says(tab, "Trace the dashes") and tab.count(warning) == 0
  drag(tab, "B8 B3")
  expect warns(tab) and tab.count(warning) == 1
}

test "the warning outlasts M, but not a click on the loose end, Clear or another colleague" {
  tab = open_game()
  drag(tab, "C1 C5 E5 E3 B3")
  expect length(tab) == "40 cm" and warns(tab)
  tab.press("m")
  expect tab.is_checked("Drying map") and warns(tab)
  way = each("click", "Clear", "colleague")
  match way {
    "click" => drag(tab, "E3")
    "Clear" => tab.click("Clear")
    else => for name in ["Dev", "Pip"] { serve(tab, name) }
  }

  expect not warns(tab) and length(tab) == if way == "Clear" { "0 cm" } else { "40 cm" }
}

test "in the middle of a blocked drag, Hint replaces the warning until the pointer moves or lifts" {
  tab = open_game()
  hold(tab, "C1 C5 E5 E3 B3")
  tab.press_in("Hint", "enter")
  expect says(tab, "Trace the dashes")
  if each(false, true) { tab.pointer_up() } else { point_at(tab, place_between("B3", "A3", 0.5)) }
  expect length(tab) == "40 cm" and warns(tab)
}

test "one star brings neither Restore nor Next socks, and a perfect try brings both" {
  tab = open_game()
  toast(tab, "C1 E1 D2 E3 E7 J7 J2")
  expect readings(tab) == ["94 cm", "414 °C", "1%", "3:00"] and stars_won(tab) == 1
  expect verdicts(tab) == ["Damp", "Only sock: 4 drops in a leg patch"]
  expect timings(tab) == ["4 patches stayed wet."]
  expect not tab.has_text(css(".goal"), "Restore my best") and not tab.is_visible("Next socks")
  tab.click("Rewire")
  wait(1s)
  toast(tab, steady_route)
  expect tab.has_text(css(".goal"), "Restore my best (2:49)") and tab.is_visible("Next socks")
}
