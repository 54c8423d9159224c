import ../rules/point { point }
import ../rules/sock { Part }

// How far blue stands above both red and green, in every yarn, part and place in a pattern.
fn bluenesses(drops: Size) -> List<F64> {
  var found = List<F64>()
  for yarn in Yarn.all {
    for part in Part.all {
      for x in 0..6 {
        tint = tint_of(Patch(point(F64(x), F64(x / 2)), part, drops), yarn)
        found.push(tint.blue - max(tint.red, tint.green))
      }
    }
  }

  found
}

// A darn in wool would hold the most water, which is 78 drops.
test "one more drop makes any cloth bluer than all the cloth that's drier" {
  for drops in 0..78 {
    expect (bluenesses(drops + 1).min() else 0.0) > (bluenesses(drops).max() else 255.0)
  }
}

// Which stitches in a square of cloth are plainly darker than its lightest.
fn dark_stitches(yarn: Yarn, part: Part, drops: Size) -> List<Bool> {
  lights = List.filled_by(144, i => {
    tint = tint_of(Patch(point(F64(i % 12), F64(i / 12)), part, drops), yarn)
    tint.red + tint.green + tint.blue
  })

  lightest = lights.max() else panic("there's no cloth")
  lights.map(light => light < lightest - 60.0)
}

test "wet cloth shows the same stripes or dots as dry cloth" {
  (yarn, part, drops) = (each(Yarn.all), each(Part.leg, Part.foot), each(1, 19, 41))
  expect dark_stitches(yarn, part, drops).has(true)
  expect dark_stitches(yarn, part, drops) == dark_stitches(yarn, part, 0)
}
