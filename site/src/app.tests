import test_tabs
import ./player { color_at, drag, open_game, steady_route, toast }

with test_tabs

test "the page opens on a wet sock and a note, which gives way to the verdict" {
  tab = open_game()
  leg = color_at(tab, (384, 380))
  expect leg.b > leg.r and leg.b > 150
  expect tab.is_visible("Dry the socks, and don't scorch them!")
  toast(tab, steady_route)
  expect not tab.is_visible("Dry the socks, and don't scorch them!")
}

test "clicking about at random breaks nothing" {
  set_time_limit(120s)
  tab = open_game()
  drag(tab, steady_route)
  tab.run_random_steps(40)
}
