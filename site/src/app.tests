import test_tabs { wait }
import ./player {
  color_at, drag, open_game, readings, says, says_wire_ends, steady_route, toast, verdicts,
}

with test_tabs

test "the page opens on a wet sock and a note, which gives way to the verdict" {
  tab = open_game()
  leg = color_at(tab, (384, 380))
  expect leg.b > leg.r and leg.b > 150
  expect tab.is_visible("Dry the socks, and don't scorch them!")
  toast(tab, steady_route)
  expect not tab.is_visible("Dry the socks, and don't scorch them!")
}

test "clicking about at random breaks nothing" {
  set_time_limit(120s)
  tab = open_game()
  drag(tab, steady_route)
  tab.run_random_steps(40)
}

test "the first try in README.md goes as it says" {
  tab = open_game()
  expect says_wire_ends(tab, "C1", "J2") and tab.is_disabled("Toast!")
  drag(tab, "C1 E1 E7 J7 J2")
  expect readings(tab)[..2] == ["90 cm", "450 °C"]
  tab.click("Toast!")
  wait(6s)
  expect readings(tab)[3] == "2:49" and tab.is_visible("Rewire")
  expect says(tab, "Two stars: perfectly dry! Do it within 2:10 for the third.")
  expect verdicts(tab) == ["Toasty", "Only sock: dry, without a mark"]
  tab.click("Next socks")
  expect tab.is_visible("Marge, from Accounts")
}
