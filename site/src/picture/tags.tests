import ../rules/helpers { begun, wire_for }

fn are_apart(a: Area, b: Area) -> Bool {
  a.x + a.width < b.x or b.x + b.width < a.x or a.y + a.height < b.y or b.y + b.height < a.y
}

// A tag's outline is painted 2 units outside its box, and a ring reaches 18 from its spot. The
// socks bob about, but the picture above the toaster always shows all of `sky`.
const sky = Area(-180, 145, 1270, 530)

fn expect_legible(tags: [Tag]) {
  for i, tag in tags {
    painted = tag.box.grown(2)
    expect sky.has(point(painted.x, painted.y))
    expect sky.has(point(painted.x + painted.width, painted.y + painted.height))
    for other in tags[..i] { expect are_apart(painted, other.box.grown(2)) }
    for other in tags {
      expect are_apart(painted, Area(other.spot.x, other.spot.y, 0, 0).grown(18))
    }
  }
}

const booties_toasted: List<(Text, Text)> = [
  ("F8 C8 C6 D6 C5 C2 F2 F3 G3 G2 J2 J5 I6 J6 J8 G8", "Damp Damp Singed Singed"),
  ("F8 G8", "Soggy Soggy Soggy Soggy"),
  ("F8 E8 E2 H2 H8 G8", "Soggy Soggy Burnt Burnt"),
]

test "Biscuit's four tags can all be read" {
  (route, labels) = each(booties_toasted)
  var batch = begun(:biscuit, wire_for(:biscuit, route))
  batch.finish()
  tags = tags_for(batch.cloths)
  expect tags.map(tag => tag.grade.label).join(" ") == labels
  expect_legible(tags)
}
