import ./heat { Radiance }
import ./helpers { toasted, toasted_plain_sock }
import ./point { point }

expect grade_of(Patch(point(0, 0), :leg, 0)) == :toasty
expect grade_of(Patch(point(0, 0), :leg, each(1, 9))) == :damp
expect grade_of(Patch(point(0, 0), :leg, 10)) == :soggy

// A dry patch that one second's blaze has left with just this much scorch.
fn scorched(scorch: Int) -> Patch {
  var patch = Patch(point(0, 0), :leg, 0)
  patch.warm(Radiance { warmth: 36_500 + 1000 * scorch, glare: 150 }, 0, 1)
  if patch.scorch != scorch { panic("the blaze left a scorch of {patch.scorch}") }
  patch
}

expect grade_of(scorched(each(1, 99))) == :singed
expect grade_of(scorched(100)) == :burnt

test "a sock with a dry toe is still soggy if its heel is" {
  cloth = toasted_plain_sock(70).cloths[0]
  expect verdict_on(cloth) == :soggy and worst_patch(cloth)?.part == some(:heel)
}

test "a burn is worse than a wet heel" {
  cloth = toasted_plain_sock(115).cloths[0]
  expect cloth.patches.any(patch => grade_of(patch) == :soggy)
  expect verdict_on(cloth) == :burnt
}

// The kinds of flaw that a route leaves in Pip's sock, from A to Z, and then its verdict and stars.
fn judged(route: Str) -> (Text, Text, Int) {
  this_try = toasted(:pip, route)
  found = Grade.all.filter(grade => flaws_in(this_try).any(patch => grade_of(patch) == grade))
  names = found.map(grade => "{grade.name}").sorted()
  (names.join(" "), verdict_on(this_try.cloths[0]).label, stars_for(this_try, 130))
}

test judged {
  "C1 E1 E7 J7 J2"                   => ("", "Toasty", 2)
  "C1 E1 D2 E3 E7 J7 J2"             => ("damp", "Damp", 1)
  "C1 E1 E7 F7 G6 H7 J7 J2"          => ("damp singed", "Singed", 1)
  "C1 E1 E2 D2 D3 E4 E7 J7 J2"       => ("singed soggy", "Soggy", 0)
  "C1 E1 E7 F7 G6 G5 H6 I6 J7 J2"    => ("burnt soggy", "Burnt", 0)
  // The deepest scorch is 99 on the first of these, and 103 on the second.
  "C1 D2 E2 F3 G3 F4 E4 E7 H7 J5 J2" => ("singed", "Singed", 1)
  "C1 E1 E3 F3 F5 E6 E7 H7 J5 J2"    => ("burnt singed", "Burnt", 0)
}

test "a sock that pops up on the very second of par has met it" {
  this_try = toasted(:pip, "C1 E1 E7 J7 J2")
  expect (this_try.seconds, stars_for(this_try, 169), stars_for(this_try, 168)) == (169, 3, 2)
}
