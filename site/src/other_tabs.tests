import json
import test_tabs { BrowserTab, wait }
import ./player {
  biscuits_route, canvas, drag, hold, length, open_for, open_game, quick_route, save_key, serve,
  stars_won, steady_route, toast,
}
import ./rules/progress { Progress }

with test_tabs

test "tabs that toast at the same time keep each other's stars and wires" {
  set_time_limit(120s)
  (first, second) = (open_game(), open_game())
  drag(first, quick_route)
  first.click("Toast!")
  drag(second, "C1 J2")
  second.click("Toast!")
  for tab in [first, second] { tab.click("Skip to the pop") }
  serve(first, "Biscuit")
  wait(1s)
  toast(first, biscuits_route)
  second.click("Rewire")
  second.click("Undo")
  second.click("Redo")
  first.reload()
  expect stars_won(first) == 5 and stars_won(second) == 5 and length(first) == "37 cm"
  serve(second, "Biscuit")
  expect length(second) == "125 cm"
}

test "a tab that was left open doesn't wipe the wire that was drawn in another" {
  set_time_limit(120s)
  (busy, idle) = (open_game(), open_game())
  drag(busy, steady_route)
  idle.press("ctrl+z")
  busy.reload()
  expect length(busy) == "90 cm"
}

// Saves this wire for Pip, as another tab would.
fn draw_elsewhere(tab: BrowserTab, route: Str, is_heard: Bool = true) {
  var progress = Progress {}
  progress.routes["pip"] = route
  tab.store(:local, save_key, json.encode(progress), is_heard: is_heard)
}

test "whatever a tab is doing, it goes on from another tab's wire, and can't undo that" {
  set_time_limit(120s)
  tab = open_game()
  for doing in ["nothing", "dragging", "toasting", "reading the verdict"] {
    drag(tab, "C1 J2")
    if doing == "dragging" { hold(tab, "E1 E3") }
    if doing is "toasting" | "reading the verdict" { tab.click("Toast!") }
    if doing == "reading the verdict" { tab.click("Skip to the pop") }
    draw_elsewhere(tab, steady_route)
    if doing == "dragging" { tab.pointer_up() }
    if doing == "toasting" { tab.click("Skip to the pop") }
    if doing is "toasting" | "reading the verdict" {
      expect length(tab) == "37 cm"
      tab.click("Rewire")
      wait(1s)
    }

    expect length(tab) == "90 cm" and tab.is_disabled("Undo")
  }
}

test "another tab's work on one load leaves Undo alone on the others" {
  tab = open_for("Dev")
  drag(tab, "A1 C3")
  tab.store(:local, save_key, `{"routes":{"pip":"C1 C2","dev":"A1 B2 C3"}}`)
  expect length(tab) == "14 cm" and not tab.is_disabled("Undo")
}

test "another tab's click on the − terminal of an empty toaster leaves Redo alone" {
  set_time_limit(120s)
  (tab, other) = (open_game(), open_game())
  drag(tab, "C1 C3")
  tab.click("Undo")
  drag(other, "J2")
  tab.click("Redo")
  expect length(tab) == "10 cm"
}

test "a tab that slept through a save doesn't overwrite it until its own wire is changed" {
  tab = open_for("Dev")
  draw_elsewhere(tab, "C1 C2", is_heard: false)
  serve(tab, "Pip")
  expect length(tab) == "5 cm"
  draw_elsewhere(tab, steady_route, is_heard: false)
  for key in ["ctrl+z", "ctrl+shift+z", "enter"] { tab.press_in(canvas(), key) }
  drag(tab, "C2")
  tab.reload()
  expect length(tab) == "90 cm"
  draw_elsewhere(tab, "C1 C2", is_heard: false)
  drag(tab, "E3")
  expect length(tab) == "20 cm"
  tab.reload()
  expect length(tab) == "20 cm"
}
