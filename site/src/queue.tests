import json
import test_tabs { css, wait }
import ./player {
  drag, face, hold, length, open_for, open_game, peg_place, point_at, quick_route, readings,
  save_key, says, says_wire_ends, serve, stars_won, start_over, steady_route, timings, toast,
}
import ./rules/progress { Progress, Score }

with test_tabs

test "Pip reacts to a wet sock, a burnt one and a dry one, and only then makes way" {
  tab = open_game()
  toast(tab, "C1 L1 L2 J2")
  expect tab.is_visible("It still squelches. But thanks for the opportunity.")
  expect not tab.is_visible("Next socks")
  start_over(tab)
  toast(tab, "C1 C3 J3 J2")
  expect tab.is_visible("That was half of all the socks I own!")
  start_over(tab)
  toast(tab, steady_route)
  expect tab.is_visible("One warm foot! This is the best job I've ever had.")
  tab.click("Next socks")
  expect tab.is_visible("Two socks, equally wet. I expect them to balance.")
  expect not tab.is_visible("Toasty")
}

test "changing colleagues in the middle of toasting leaves nothing behind" {
  tab = open_game()
  drag(tab, steady_route)
  tab.click("Toast!")
  wait(1s)
  serve(tab, "Pip")
  expect says(tab, "Toasting")
  serve(tab, "Dev")
  wait(1s)
  expect readings(tab) == ["0 cm", "Off", "100%", "0:00"] and tab.is_disabled("Undo")
}

test "a wire doesn't follow into the next load, by a drag that's still held or by Undo" {
  tab = open_game()
  drag(tab, "C1 C3")
  hold(tab, "C3 C5")
  tab.press_in(face("Marge"), "enter")
  point_at(tab, peg_place("F5"))
  tab.pointer_up()
  tab.press("ctrl+z")
  expect says_wire_ends(tab, "A8", "L8")
  serve(tab, "Pip")
  expect length(tab) == "10 cm"
}

test "resting on a face in the queue shows whose it is" {
  tab = open_game()
  tab.hover(face("Otto"))
  wait(500ms)
  expect tab.is_visible("Otto, the caretaker")
}

test "the office celebrates once the last load is perfectly dry" {
  var so_far = Progress {}
  for owner in Owner.all {
    so_far.record(owner, Score {
      stars: if owner == :pip { 1 } else { 2 },
      seconds: 170,
      route: "",
    })
  }

  tab = open_game()
  tab.store(:local, save_key, json.encode(so_far))
  expect stars_won(tab) == 15 and tab.count(css(".finale")) == 0
  toast(tab, quick_route)
  expect tab.texts(css(".finale")) == ["The whole office has dry feet! You've won 17 of 24 stars."]
}

test "Mr. Frost is the last in the queue, so his dry stocking brings no Next socks" {
  tab = open_for("Frost")
  toast(tab, "A4 D1 D4 B6 C6 C7 D6 E7 E2 H2 H6 G7 I7 I2 L5 L8")
  expect readings(tab) == ["212 cm", "298 °C", "0%", "2:48"] and says(tab, "Two stars")
  expect timings(tab) == ["Dried last on the heel at 2:48."] and not tab.is_visible("Next socks")
}
