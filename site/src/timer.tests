import test_tabs { wait }
import ./player { drag, length, open_game, readings, says, steady_route }

with test_tabs

test "the water only goes down, the wire is locked, and the sock pops up when it's dry" {
  tab = open_game()
  drag(tab, steady_route)
  tab.click("Toast!")
  drag(tab, "E3")
  expect length(tab) == "90 cm" and tab.is_disabled("Undo") and tab.is_disabled("Clear")
  var water = 100
  for _ in 0..5 {
    wait(1s)
    now = readings(tab)[2].strip_suffix("%")?.to_int() else panic("the reading isn't a percentage")
    expect 0 < now <= water
    water = now
  }

  wait(1500ms)
  expect readings(tab) == ["90 cm", "450 °C", "0%", "2:49"] and tab.is_visible("Rewire")
}

test "the toaster waits while its tab is hidden" {
  tab = open_game()
  drag(tab, "C1 J2")
  tab.click("Toast!")
  wait(1s)
  tab.hide()
  wait(10s)
  tab.show()
  wait(1s)
  expect says(tab, "Toasting")
}
