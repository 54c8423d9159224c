import ./helpers { begun, route_within_par, run_to_pop, toasted, wire_for }
import ./point { point }

test "Pip's hint dries the cuff's top right corner last, and scorches nothing" {
  cloth = toasted(:pip, "C1 E1 E7 J7 J2").cloths[0]
  slowest = slowest_patch(cloth) else panic("no patches")
  expect (slowest.center, slowest.part, slowest.dried_at) == (point(23.5, 4.5), :cuff, some(169))
  expect first_scorched(cloth) is none and count_wet(cloth) == 0
}

test "of four patches that dry last together, the top one is named" {
  cloth = toasted(:pip, route_within_par(:pip)).cloths[0]
  last = cloth.patches.filter(patch => patch.dried_at == some(99))
  expect last.size == 4 and last.any(patch => patch.part != :cuff)
  expect slowest_patch(cloth)?.part == some(:cuff)
}

// This wire is too far away to take a drop from the hiking sock's heel.
test "of the wettest patches, the leftmost in the top row is named" {
  cloth = toasted(:dev, "A1 H1 J3 J7 L8").cloths[0]
  wettest = cloth.patches.filter(patch => patch.moisture == 72).map(patch => patch.center)
  corner = wettest.min_by(center => (center.y, center.x)) else panic("the heel has dried")
  expect wettest.count(center => center.y == corner.y) > 1
  expect slowest_patch(cloth)?.center == some(corner)
}

test "the first scorch needn't be the last patch to dry" {
  cloth = toasted(:pip, "C1 E1 E6 I6 J2").cloths[0]
  expect first_scorched(cloth).map(it => (it.part, it.scorched_at)) == some((:toe, some(63)))
  expect slowest_patch(cloth).map(it => (it.part, it.dried_at)) == some((:heel, some(147)))
}

test "a load's first scorch is the earliest on any of its socks" {
  var this_try = begun(:dev, wire_for(:dev, "A1 C1 C5 G2 J2 J7 L8"))
  while not this_try.has_scorch() {
    expect first_scorch_in(this_try) is none
    this_try.tick()
  }

  (second, popped) = (this_try.seconds, run_to_pop(this_try))
  expect first_scorch_in(popped) == some(second)
  expect first_scorched(popped.cloths[0])?.scorched_at is some(later) and later > second
}
