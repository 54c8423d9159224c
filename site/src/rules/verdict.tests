import ./helpers { plain_sock, wire_along }
import ./point { point }
import ./toasting

fn toasted(rated_cm: Int) -> Cloth {
  var go =
    toasting.start(wire_along("H4 H7 I7 L4"), rated_cm, [plain_sock()]) else panic("no circuit")
  go.finish()
  go.cloths[0]
}

expect grade_of(Patch(point(0, 0), :leg, 0)) == :toasty
expect grade_of(Patch(point(0, 0), :leg, each(1, 9))) == :damp
expect grade_of(Patch(point(0, 0), :leg, 10)) == :soggy

test "a sock with a dry toe is still soggy if its heel is" {
  cloth = toasted(70)
  expect verdict_on(cloth) == :soggy and worst_patch(cloth)?.part == some(:heel)
}

test "a burn is worse than a wet heel" {
  cloth = toasted(115)
  expect cloth.patches.any(patch => grade_of(patch) == :soggy)
  expect verdict_on(cloth) == :burnt
}
