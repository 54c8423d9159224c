import test_tabs
import ./player {
  canvas, drag, length, open_game, save_key, says_wire_ends, serve, stars_won, start_over,
  steady_route, toast,
}

with test_tabs

test "each colleague's wire is kept, even after a reload" {
  tab = open_game()
  drag(tab, "J2 J5")
  serve(tab, "Dev")
  drag(tab, "A1 C3")
  drag(tab, "C3 C5")
  tab.click("Undo")
  tab.reload()
  expect length(tab) == "14 cm"
  serve(tab, "Pip")
  expect length(tab) == "15 cm"
  tab.reload()
  expect length(tab) == "15 cm"
}

test "the best result outlasts a worse one, and its wire can be brought back" {
  tab = open_game()
  toast(tab, steady_route)
  start_over(tab)
  toast(tab, "C1 J2")
  tab.reload()
  expect stars_won(tab) == 2 and length(tab) == "37 cm"
  tab.click("Restore my best (2:49)")
  expect length(tab) == "90 cm"
}

test "when nothing can be saved, wires, stars and Undo still last for the visit" {
  tab = open_game()
  drag(tab, "C1 C3")
  tab.set_storage_full(true)
  toast(tab, steady_route)
  tab.click("Rewire")
  expect length(tab) == "90 cm" and not tab.is_disabled("Undo")
  serve(tab, "Dev")
  serve(tab, "Pip")
  expect length(tab) == "90 cm" and stars_won(tab) == 2
}

test "a saved wire that crosses itself is dropped, and so is a save that's nonsense" {
  tab = open_game()
  tab.store(:local, save_key, each(`{"routes":{"pip":"C1 D2 D1 C2"}}`, "[oops"))
  tab.reload()
  expect length(tab) == "0 cm"
}

test "an empty wire still starts at − after a reload, until Clear puts it back at +" {
  tab = open_game()
  drag(tab, "J2")
  tab.reload()
  tab.focus(canvas())
  for _ in 0..2 { tab.press("down") }
  expect length(tab) == "10 cm" and says_wire_ends(tab, "J4", "C1")
  tab.click("Clear")
  expect says_wire_ends(tab, "C1", "J2")
}
