// Where the tags on popped socks go.
import ../rules/cloth { Cloth }
import ../rules/peg { Peg, rows }
import ../rules/point { Point, distance, point }
import ../rules/verdict { Grade, grade_of, worst_patch }
import ./layout { Area, board, from_board }

pub const ring_radius = 14.0

// A tag keeps this far from a ring or another tag, which leaves a gap between their outlines.
const clearance = 8.0

// A label in a box, which points to a ring around a sock's worst patch.
pub data Tag { grade: Grade, target: Point, box: Area }

// A perfect sock has no tag.
pub fn tags_for(cloths: [Cloth]) -> List<Tag> {
  var flaws = List<(Int, Grade, Point)>()
  for i, cloth in cloths {
    worst = worst_patch(cloth) else continue
    if grade_of(worst) != :toasty { flaws.push((i, grade_of(worst), from_board(worst.center))) }
  }

  var taken = flaws.map(((_, _, target)) => Area(target.x, target.y, 0, 0).grown(ring_radius))
  var tags = List<Tag>()
  for (i, grade, target) in flaws {
    box = box_beside(target, cloths[i], taken) else box_further_off(target, taken)
    taken.push(box)
    tags.push(Tag { grade, target, box })
  }

  tags
}

fn box_at(x: F64, y: F64) -> Area { Area(x - 58.0, y - 21.0, 116, 42) }

fn is_free(box: Area, taken: [Area]) -> Bool {
  not taken.any(other => other.overlaps(box.grown(clearance)))
}

// Of some places around a target, this is the free one where a tag hides the least cloth.
fn box_beside(target: Point, cloth: Cloth, taken: [Area]) -> Area? {
  var boxes = List<Area>()
  for across in [-110.0, 110.0, -160.0, 160.0] {
    for down in [-30.0, 60.0, -90.0] {
      y = (target.y + down).clamp(board.y + 30.0, board.y + board.height - 30.0)
      boxes.push(box_at(target.x + across, y))
    }
  }

  boxes.filter(box => is_free(box, taken)).min_by(box => cloth.patches.count(patch => {
    gap = (from_board(patch.center) - box.center()).abs()
    gap.x < 66.0 and gap.y < 29.0
  }))
}

// The nearest free place on either side that's level with a row of pegs. Of those sixteen, each
// other sock's ring can take two, and so can its tag.
fn box_further_off(target: Point, taken: [Area]) -> Area {
  var boxes = List<Area>()
  for across in [-160.0, 160.0] {
    for row in 0..rows {
      boxes.push(box_at(target.x + across, from_board(Peg(0, row).center()).y))
    }
  }

  boxes.filter(box => is_free(box, taken)).min_by(box => distance(box.center(), target))
    else panic("there's always room for the tags of four socks")
}
