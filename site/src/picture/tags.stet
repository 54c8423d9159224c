// Where the tags on popped socks go.
import ../rules/cloth { Cloth }
import ../rules/point { Point, point }
import ../rules/verdict { Grade, grade_of, worst_patch }
import ./layout { Area, board, from_board }

pub const ring_radius = 14.0

// A label in a box, which points to a ring around a sock's worst patch.
pub data Tag { grade: Grade, spot: Point, box: Area }

// A perfect sock has no tag.
pub fn tags_for(cloths: [Cloth]) -> List<Tag> {
  var tags = List<Tag>()
  for cloth in cloths {
    worst = worst_patch(cloth) else continue
    if grade_of(worst) == :toasty { continue }
    spot = from_board(worst.center)
    tags.push(Tag { grade: grade_of(worst), spot, box: box_at(place_for_tag(spot, cloth)) })
  }

  tags
}

fn box_at(center: Point) -> Area { Area(center.x - 58.0, center.y - 21.0, 116, 42) }

// Of some places around a spot, this is the one where a tag hides the least cloth.
fn place_for_tag(spot: Point, cloth: Cloth) -> Point {
  var places = List<Point>()
  for across in [-110.0, 110.0, -160.0, 160.0] {
    for down in [-30.0, 60.0, -90.0] {
      y = (spot.y + down).clamp(board.y + 30.0, board.y + board.height - 30.0)
      places.push(point(spot.x + across, y))
    }
  }

  best = places.min_by(place => cloth.patches.count(patch => {
    gap = (from_board(patch.center) - place).abs()
    gap.x < 66.0 and gap.y < 29.0
  }))

  best else spot
}
