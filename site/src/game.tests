import test_tabs
import ./player {
  click_lever, color_at, drag, length, open_game, readings, says, steady_route, toast,
}

with test_tabs

test "the lever does nothing until the wire is joined" {
  tab = open_game()
  drag(tab, "C1 J1")
  click_lever(tab)
  expect tab.is_disabled("Toast!") and says(tab, "Keep going")
  drag(tab, "J2")
  click_lever(tab)
  expect says(tab, "Toasting")
}

test "a hint or a restored wire puts fresh socks in the toaster" {
  tab = open_game()
  toast(tab, steady_route)
  tab.click(each("Hint", "Restore my best (2:49)"))
  expect readings(tab) == ["90 cm", "450 °C", "100%", "0:00"]
}

test "rewiring keeps the wire, and starts on a fresh load" {
  tab = open_game()
  toast(tab, "C1 J2")
  expect readings(tab)[3] == "3:00"
  tab.click("Rewire")
  expect readings(tab) == ["37 cm", "996 °C", "100%", "0:00"]
}

test "the hint shows a route to trace, for just the load that it was asked for" {
  tab = open_game()
  on_route = (278.0, 196.0)
  expect color_at(tab, on_route).g < 200
  tab.click("Hint")
  expect color_at(tab, on_route).g == 255 and length(tab) == "0 cm"
  expect says(tab, "Trace the dashes")
  player.serve(tab, "Marge")
  expect not says(tab, "Trace the dashes")
}
