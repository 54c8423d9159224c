import ./point { point }

const blaze = Radiance { warmth: 40_000, glare: 100 }

test "a patch doesn't scorch in the second that it dries, however hot it gets" {
  var patch = Patch(point(0, 0), :toe, 3)
  patch.warm(blaze, 0, 1)
  expect (patch.moisture, patch.scorch, patch.heat) == (0, 0, 37_000)
  patch.warm(blaze, 0, 2)
  expect patch.scorch > 0
  patch.warm(blaze, 0, 3)
  expect patch.dried_at == some(1) and patch.scorched_at == some(2)
}

test "water leaves only above the boiling point, and takes its heat along" {
  var patch = Patch(point(0, 0), :heel, 50)
  patch.warm(Radiance { warmth: 4000, glare: 0 }, 0, 1)
  expect patch.moisture == 50
  patch.warm(Radiance { warmth: 2000, glare: 0 }, 600, 2)
  expect (patch.moisture, patch.heat) == (48, 4550)
}
