import test_tabs { css }
import ./player { drag, open_game, says, serve }

with test_tabs

test "a double click on Toast doesn't skip the toasting" {
  tab = open_game()
  drag(tab, "C1 J2")
  tab.double_click("Toast!")
  expect says(tab, "Toasting")
}

test "Hint replaces the warning about a refused move, until another is refused" {
  tab = open_game()
  warning = css(".advice.danger")
  serve(tab, "Noor")
  drag(tab, "A8 D8")
  drag(tab, "B8 B3")
  expect says(tab, "can't touch itself") and tab.count(warning) == 1
  tab.click("Hint")
  expect says(tab, "Trace the dashes") and tab.count(warning) == 0
  drag(tab, "B8 B3")
  expect says(tab, "can't touch itself") and tab.count(warning) == 1
}
