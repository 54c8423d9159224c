import random
import ../rules/helpers { toasted }
import ../rules/loads { Owner, load_of }
import ../rules/sock { Piece, Sock, disc }

fn are_apart(a: Area, b: Area) -> Bool {
  a.x + a.width < b.x or b.x + b.width < a.x or a.y + a.height < b.y or b.y + b.height < a.y
}

// A tag's outline is painted 2 units outside its box, and a ring reaches 18 from its target. The
// socks bob about, but the picture above the toaster always shows all of `sky`.
const sky = Area(-180, 145, 1270, 530)

fn expect_legible(tags: [Tag]) {
  for i, tag in tags {
    painted = tag.box.grown(2)
    expect sky.has(point(painted.x, painted.y))
    expect sky.has(point(painted.x + painted.width, painted.y + painted.height))
    for other in tags[..i] { expect are_apart(painted, other.box.grown(2)) }
    for other in tags {
      expect are_apart(painted, Area(other.target.x, other.target.y, 0, 0).grown(18))
    }
  }
}

const booties_toasted: List<(Text, Text)> = [
  ("F8 C8 C6 D6 C5 C2 F2 F3 G3 G2 J2 J5 I6 J6 J8 G8", "Damp Damp Singed Singed"),
  ("F8 G8", "Soggy Soggy Soggy Soggy"),
  ("F8 E8 E2 H2 H8 G8", "Soggy Soggy Burnt Burnt"),
]

test "Biscuit's four tags can all be read" {
  (route, labels) = each(booties_toasted)
  tags = tags_for(toasted(:biscuit, route).cloths)
  expect tags.map(tag => tag.grade.label).join(" ") == labels
  expect_legible(tags)
}

// A soaked sock of this shape whose worst patch is at `place`, since a darn holds the most water.
fn worst_at(place: Point, shape: [Piece]) -> Cloth {
  pieces = shape.map(piece => Piece { ..piece, part: :leg }) + [disc(:darn, place, 0.1)]
  Cloth(Sock { name: "Sock", fabric: :cotton, yarn: :mint, pieces }, [])
}

test "a load's tags can all be read, wherever its worst patches are" (owner: Owner, seed: u32) {
  var rng = random.new(seed), cloths = List<Cloth>()
  for sock in load_of(owner).socks {
    patches = Cloth(sock, []).patches
    cloths.push(worst_at(patches[rng.below(patches.size)].center, sock.pieces))
  }

  tags = tags_for(cloths)
  expect tags.size == cloths.size
  expect_legible(tags)
}

// This is for loads that are yet to be made. Tags have the least room at the board's edges.
test "four tags can be read, however their patches are crowded together" (seed: u32) {
  var rng = random.new(seed), cloths = List<Cloth>()
  (left, top) = (rng.below(3) * 18, rng.below(3) * 14)
  for _ in 0..4 {
    place = point(F64(left + rng.below(12)) + 0.5, F64(top + rng.below(4)) + 0.5)
    cloths.push(worst_at(place, []))
  }

  tags = tags_for(cloths)
  expect tags.size == 4
  expect_legible(tags)
}
