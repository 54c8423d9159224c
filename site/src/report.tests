import test_tabs { BrowserTab, css, wait }
import ./picture/tags
import ./player {
  burning_route, color_at, drag, grades, length, lopsided_route, open_for, open_game, quick_route,
  readings, says, serve, start_over, steady_route, timings, toast, verdicts,
}
import ./rules/helpers { route_within_par, toasted }

with test_tabs

fn painted_stars(tab: BrowserTab) -> List<Bool> {
  [(784.0, 536.0), (849.0, 507.0), (915.0, 536.0)].map(place => color_at(tab, place).r == 255)
}

test "a perfect sock earns two stars, or three within par" {
  tab = open_game()
  expect verdicts(tab).is_empty()
  toast(tab, steady_route)
  expect verdicts(tab) == ["Toasty", "Only sock: dry, without a mark"]
  expect says(tab, "Two stars") and says(tab, "2:10")
  start_over(tab)
  toast(tab, quick_route)
  expect says(tab, "Three stars")
}

// This is too slow for Pip's par of 2:10, and at Pip's rated length it would show 176 °C.
test "a later load goes by its own rated length and par, in words, in the picture and when saved" {
  tab = open_for("Marge")
  expect tab.is_visible("Three stars: perfect by 2:35")
  toast(tab, route_within_par(:marge))
  expect readings(tab) == ["149 cm", "274 °C", "0%", "2:12"]
  expect says(tab, "Three stars: perfectly dry, and within 2:35!")
  expect painted_stars(tab) == [true, true, true]
  expect tab.texts(css(".queue .sr-only"))[..2]
    == ["Pip, the intern: 0 of 3 stars", "Marge, from Accounts: 3 of 3 stars"]
}

test "a wire that cuts the corner leaves the heel wet, which is marked for the next try" {
  tab = open_game()
  heel = (352.0, 574.0)
  expect color_at(tab, heel).r > 100
  toast(tab, "C1 F1 F4 H6 L6 L2 J2")
  expect verdicts(tab) == ["Soggy", "Only sock: 56 drops in a heel patch"]
  expect says(tab, "No stars. Bring the wire nearer the wet")
  tab.click("Rewire")
  wait(1s)
  expect color_at(tab, heel).r < 50 and color_at(tab, heel).b > 220
}

test "a short wire prints its route on the sock" {
  tab = open_game()
  toast(tab, "C1 C3 J3 J2")
  expect verdicts(tab) == ["Burnt", "Only sock: worst on the leg"]

  // Once it has popped up, the leg is near x = 440, and row 3 crossed it near y = 146.
  expect color_at(tab, (440, 146)).r < 130 and color_at(tab, (440, 146)).b < 60
  expect color_at(tab, (440, each(105.0, 190.0))).r > 200
}

test "each sock gets its own verdict" {
  tab = open_for("Dev")

  // This wire runs down the silk sock, and never comes near the wool one's heel.
  toast(tab, "A1 H1 J3 J7 L8")
  expect grades(tab) == ["Soggy", "Burnt"]
  expect verdicts(tab)[1] == "Hiking sock: 72 drops in a heel patch"
  expect verdicts(tab)[3].starts_with("Dress sock: worst on the ")

  // The wire left a black line down the silk leg.
  expect color_at(tab, (674, 245)).b < 60
}

test "the picture shows the stars that were won, and the timer where it stopped" {
  tab = open_game()
  toast(tab, steady_route)
  expect painted_stars(tab) == [true, true, false]

  // At 2:49 the red hand is 22 degrees short of the top.
  expect color_at(tab, (696.5, 501)).g < 120 and color_at(tab, (704.5, 501)).g > 200
}

// Where a place on the socks is once they've popped up, and aren't bobbing.
fn popped(x: F64, y: F64) -> (F64, F64) {
  (500.0 + 0.7776 * (x - 456.0), 219.2 + 0.7776 * (y - 420.0))
}

test "each of Biscuit's four tags is painted from end to end, in its verdict's color" {
  set_time_limit(120s)
  (route, figures, advice) = each(
    (
      "F8 C8 C6 D6 C5 C2 F2 F3 G3 G2 J2 J5 I6 J6 J8 G8",
      "149 cm 3:00 Damp Damp Singed Singed",
      "One star",
    ),
    ("F8 E8 E2 H2 H8 G8", "85 cm 3:00 Soggy Soggy Burnt Burnt", "No stars"),
  )
  tab = open_game()
  tab.set_reduced_motion(true)
  serve(tab, "Biscuit")
  toast(tab, route)
  labels = grades(tab).join(" ")
  expect "{length(tab)} {readings(tab)[3]} {labels}" == figures and says(tab, advice)
  for i, tag in tags.tags_for(toasted(:biscuit, route).cloths) {
    middle = tag.box.center()
    for (across, down) in [(-51.0, -10.0), (51.0, 10.0)] {
      paint = color_at(tab, popped(middle.x + across, middle.y + down))
      expect (paint.r, paint.g, paint.b)
        == if i < 2 { (0xc4, 0xe0, 0xff) } else { (0xff, 0xc7, 0x9a) }
    }
  }
}

test "a singed sock earns one star, and the advice is to cool the wire" {
  tab = open_game()
  toast(tab, "C1 D1 E2 F2 F3 E4 E7 F7 G6 I6 J5 J2")
  expect verdicts(tab)[0] == "Singed" and says(tab, "One star. Lengthen the wire")
}

test "a damp sock is called Damp, unless it also has a scorch" {
  tab = open_game()
  toast(tab, "C1 E1 D2 E3 E7 J7 J2")
  expect verdicts(tab)[0] == "Damp" and says(tab, "One star. Bring the wire nearer the wet")
  start_over(tab)
  toast(tab, "C1 E1 E7 F7 G6 H7 J7 J2")
  expect verdicts(tab)[0] == "Singed" and says(tab, "One star. Move the wire away from the scorch")
}

test "the last few drops still show as water" {
  tab = open_game()
  toast(tab, "C1 D1 E2 E7 G7 H6 F6 F2 J2")
  expect readings(tab)[2] == "1%" and says(tab, "away from the scorch, and toward the wet")
}

test "crosses show where the last try scorched, even once its wire has gone" {
  tab = open_game()
  toast(tab, "C1 C3 J3 J2")
  start_over(tab)
  expect color_at(tab, (384, 316)).b < 60 and color_at(tab, (384, 380)).b > 200
}

// The wire runs right through the first two of these patches, and the hint runs over burnt ones.
test "a singe and a burn have unlike crosses, over the wire and under the hint" {
  tab = open_game()
  tab.resize(1280, 800)
  serve(tab, "Dev")
  toast(tab, "A1 C1 C3 F6 F7 H4 J2 J7 L8")
  tab.click("Hint")
  wait(1s)
  (singe, burn) = (color_at(tab, (288, 380)), color_at(tab, (256, 348)))
  expect singe.r > 240 and singe.b > 240 and burn.r < 40 and burn.b < 40
  expect tab.texts(css(".key span")) == ["damp", "singed", "soggy", "burnt"]
  expect [0.0, 5.0, 10.0].any(along => color_at(tab, (656.0 - along, 348.0 + along)).g == 255)

  // The hint begins along row 1 too, where the wire takes its place.
  expect [0.0, 7.0, 14.0].all(along => color_at(tab, (160.0 + along, 196)).g < 230)
}

test "a verdict tells when and where the sock dried last and first scorched, until the next try" {
  tab = open_game()
  toast(tab, burning_route)
  burnt = "Dried last on the heel at 2:27. First scorched on the toe at 1:03."
  expect timings(tab) == [burnt]
  start_over(tab)
  drag(tab, steady_route)
  expect timings(tab) == [burnt]
  tab.click("Toast!")
  expect timings(tab).is_empty()
  tab.click("Skip to the pop")
  expect timings(tab) == ["Dried last on the cuff at 2:49."]
}

test "a sock that didn't dry gets a count of its wet patches" {
  tab = open_for("Marge")
  toast(tab, lopsided_route)
  expect grades(tab) == ["Burnt", "Soggy"]
  expect timings(tab) == [
    "Dried last on the heel at 2:15. First scorched on the heel at 2:21.",
    "150 patches stayed wet.",
  ]
}
