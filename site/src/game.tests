import test_tabs { wait }
import ./player {
  click_lever, color_at, drag, length, open_game, readings, says, start_over, steady_route, toast,
}

with test_tabs

test "the lever does nothing until the wire is joined" {
  tab = open_game()
  drag(tab, "C1 J1")
  click_lever(tab)
  expect tab.is_disabled("Toast!") and says(tab, "Keep going")
  drag(tab, "J2")
  click_lever(tab)
  expect says(tab, "Toasting")
}

test "the water only goes down, the wire is locked, and the sock pops up when it's dry" {
  tab = open_game()
  drag(tab, steady_route)
  tab.click("Toast!")
  drag(tab, "E3")
  expect length(tab) == "90 cm" and tab.is_disabled("Undo") and tab.is_disabled("Clear")
  var water = 100
  for _ in 0..5 {
    wait(1s)
    now = readings(tab)[2].strip_suffix("%")?.to_int() else panic("the reading isn't a percentage")
    expect 0 < now <= water
    water = now
  }

  wait(1500ms)
  expect readings(tab) == ["90 cm", "450 °C", "0%", "2:49"] and tab.is_visible("Rewire")
}

test "Redo can't change a wire that's toasting, and the last verdict goes when the lever does" {
  tab = open_game()
  toast(tab, steady_route)
  start_over(tab)
  tab.click("Undo")
  expect tab.is_visible("Toasty") and not tab.is_disabled("Redo")
  tab.click("Toast!")
  tab.press("ctrl+shift+z")
  expect length(tab) == "90 cm" and tab.is_disabled("Redo") and not tab.is_visible("Toasty")
}

test "a hint or a restored wire puts fresh socks in the toaster" {
  tab = open_game()
  toast(tab, steady_route)
  tab.click(each("Hint", "Restore my best (2:49)"))
  expect readings(tab) == ["90 cm", "450 °C", "100%", "0:00"]
}

test "the toaster waits while its tab is hidden" {
  tab = open_game()
  drag(tab, "C1 J2")
  tab.click("Toast!")
  wait(1s)
  tab.hide()
  wait(10s)
  tab.show()
  wait(1s)
  expect says(tab, "Toasting")
}

test "rewiring keeps the wire, and starts on a fresh load" {
  tab = open_game()
  toast(tab, "C1 J2")
  expect readings(tab)[3] == "3:00"
  tab.click("Rewire")
  expect readings(tab) == ["37 cm", "996 °C", "100%", "0:00"]
}

test "the hint shows a route to trace, for just the load that it was asked for" {
  tab = open_game()
  on_route = (278.0, 196.0)
  expect color_at(tab, on_route).g < 200
  tab.click("Hint")
  expect color_at(tab, on_route).g == 255 and length(tab) == "0 cm"
  expect says(tab, "Trace the dashes")
  player.serve(tab, "Marge")
  expect not says(tab, "Trace the dashes")
}
