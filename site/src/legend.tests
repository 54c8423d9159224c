import test_tabs { BrowserTab, css }
import ./player {
  band_counts, burning_route, color_at, drag, grades, hold, length, lopsided_route, open_for,
  open_game, peg_place, point_at, readings, save_key, says, serve, slowest_lines, stars_won,
  steady_route,
}

with test_tabs

const asks_to_join = "Join the wire to both terminals to see its map."

test "the map follows a drag, Undo and a snip, and wins no star" {
  tab = open_game()
  drag(tab, steady_route)
  expect not tab.is_checked("Drying map") and band_counts(tab) == ""
  tab.click("Drying map")
  expect tab.texts(css(".bands li"))
    == ["38 Early by 1:05", "208 In time by 2:10", "36 Late by 3:00", "0 Stays wet at 3:00"]
  expect slowest_lines(tab) == ["Only sock: slowest on the cuff, at 2:49"]
  hold(tab, "E4 F4")
  expect length(tab) == "94 cm" and band_counts(tab) == "34 230 18 0"
  expect slowest_lines(tab) == ["Only sock: slowest on the cuff, at 2:40"]
  tab.pointer_up()
  tab.click("Undo")
  expect band_counts(tab) == "38 208 36 0" and not tab.is_visible(asks_to_join)
  drag(tab, "E5")
  expect band_counts(tab) == "– – – –"
    and slowest_lines(tab).is_empty()
    and tab.is_visible(asks_to_join)
  expect stars_won(tab) == 0
}

test "the map doesn't warn of a scorch, and the lever hides it until you rewire" {
  tab = open_game()
  tab.click("Drying map")
  drag(tab, burning_route)
  expect band_counts(tab) == "142 136 4 0"
  expect slowest_lines(tab) == ["Only sock: slowest on the heel, at 2:27"]
  expect not tab.has_text(css(".legend"), "corch") and grades(tab).is_empty()
  for button in ["Toast!", "Skip to the pop"] {
    tab.click(button)
    expect band_counts(tab) == "" and tab.is_visible("The map comes back when you rewire.")
  }

  expect grades(tab) == ["Burnt"]
  tab.click("Rewire")
  expect band_counts(tab) == "142 136 4 0"
}

test "each sock gets a line, and the bands go by its own load's par" {
  tab = open_game()
  tab.click("Drying map")
  serve(tab, "Marge")
  drag(tab, lopsided_route)
  expect band_counts(tab) == "146 188 8 150"
  expect tab.texts(css(".bands small"))[..2] == ["by 1:17", "by 2:35"]
  expect slowest_lines(tab)
    == ["Left sock: slowest on the heel, at 2:15", "Right sock: 150 patches stay wet"]
  serve(tab, "Dev")
  drag(tab, "A1 C1 C6 B6 C7 D6 D2 H2 H4 E7 F7 J3 J8 L8")
  expect band_counts(tab) == "107 382 40 0"
  expect slowest_lines(tab)
    == ["Hiking sock: slowest on the heel, at 3:00", "Dress sock: slowest on the heel, at 2:56"]
  serve(tab, "Pip")
  expect tab.is_visible(asks_to_join)
}

const old_save = `{"serving":"pip","routes":{"pip":"C1 D1 E1"},"scores":{"pip":{"stars":2,"seconds":169,"route":"C1 E1 E7 J7 J2"}}}`

test "an old save opens with the map off, and the switch outlasts a reload" {
  tab = open_game()
  tab.store(:local, save_key, old_save)
  tab.reload()
  expect length(tab) == "10 cm" and stars_won(tab) == 2
  expect not tab.is_checked("Drying map")
  tab.click("Drying map")
  expect tab.stored(:local, save_key) == some(old_save)
  serve(tab, "Noor")
  tab.reload()
  expect tab.is_checked("Drying map") and tab.is_visible(asks_to_join)
}

test "M flips the switch once however long it's held, and leaves a drag and Undo alone" {
  tab = open_game()
  drag(tab, steady_route)
  hold(tab, "E4 G4")
  tab.key_down("m")
  tab.key_repeat("m")
  tab.key_up("m")
  point_at(tab, peg_place("F4"))
  expect tab.is_checked("Drying map") and band_counts(tab) == "34 230 18 0"
  tab.pointer_up()
  tab.click("Undo")
  tab.press_in("Drying map", "m")
  expect not tab.is_checked("Drying map") and length(tab) == "90 cm"
  tab.click("Redo")
  expect length(tab) == "94 cm"
}

test "two tabs share the switch, and the map follows a wire from the other" {
  set_time_limit(120s)
  (first, second) = (open_game(), open_game())
  drag(first, steady_route)
  second.click("Drying map")
  expect band_counts(first) == "38 208 36 0" and not first.is_disabled("Undo")
  drag(first, "E4 F4")
  expect band_counts(second) == "34 230 18 0"
}

// The band whose ground is near a patch's center, and whether a pattern runs through the center.
fn painted(tab: BrowserTab, x: F64, y: F64) -> (Text, Bool) {
  center = (72.0 + 16.0 * x, 164.0 + 16.0 * y)
  ground = color_at(tab, (center.0 + 5.0, center.1 + 6.0))
  band = match (ground.r, ground.g, ground.b) {
    (0xff, 0xfb, 0xe6) => "early"
    (0xa3, 0xd6, 0x9c) => "in time"
    (0xa8, 0x60, 0xc8) => "late"
    (0x1c, 0x3f, 0x9e) => "wet"
    else => "no map"
  }

  (band, (color_at(tab, center).g - ground.g).abs() > 25)
}

fn is_ringed(tab: BrowserTab, x: F64, y: F64) -> Bool {
  [-17.0, 17.0].all(across => {
    color = color_at(tab, (72.0 + 16.0 * x + across, 164.0 + 16.0 * y))
    (color.r, color.g, color.b) == (255, 230, 0)
  })
}

test "the map is painted on the sock in mid-drag, and goes with a snip or the lever" {
  set_time_limit(120s)
  tab = open_game()
  tab.resize(1280, 800)
  drag(tab, steady_route)
  expect painted(tab, 23.5, 14.5).0 == "no map" and not is_ringed(tab, 23.5, 4.5)
  tab.click("Drying map")
  expect painted(tab, 23.5, 14.5) == ("late", true) and is_ringed(tab, 23.5, 4.5)
  expect painted(tab, 28.5, 23.5) == ("in time", true)
  expect painted(tab, 32.5, 21.5) == ("early", false)
  expect color_at(tab, peg_place("F4")).g == 0xae
  hold(tab, "E4 D4")
  expect painted(tab, 23.5, 14.5) == ("wet", true) and not is_ringed(tab, 23.5, 4.5)
  tab.pointer_up()
  drag(tab, "E7")
  expect painted(tab, 23.5, 14.5).0 == "no map"
  for _ in 0..2 { tab.click("Undo") }
  tab.click("Toast!")
  expect painted(tab, 23.5, 14.5).0 == "no map" and not is_ringed(tab, 23.5, 4.5)
}

test "Otto's map foretells the second of the pop, and the replay goes back from there" {
  tab = open_for("Otto")
  tab.click("Drying map")
  drag(tab, "F4 E3 E2 L2 K3 K7 A7 B6 B4 C3 E5 G5")
  expect band_counts(tab) == "162 478 4 0"
  expect slowest_lines(tab)
    == ["Old sock: slowest on the cuff, at 2:46", "Older sock: slowest on the cuff, at 2:30"]
  for button in ["Toast!", "Skip to the pop"] { tab.click(button) }
  expect readings(tab) == ["172 cm", "422 °C", "0%", "2:46"] and says(tab, "Two stars")
  tab.type("Replay", "90")
  expect readings(tab)[2..] == ["22%", "1:30"]
}
