// The tags on popped socks: where they go, and how they're painted.
import browser
import ../rules/cloth { Cloth }
import ../rules/peg { Peg, rows }
import ../rules/point { Point, distance, heading, point }
import ../rules/verdict { Grade, grade_of, worst_patch }
import ./layout { Area, board, from_board, patch_size }
import ./strokes { Pen, cream, ink, inked, stroke, trace_box, trace_circle, write }

const tag_width = 116.0
const tag_height = 42.0
const ring_radius = 14.0

// A tag keeps this far from a ring or another tag, which leaves a gap between their outlines.
const clearance = 8.0

// A tag's middle is one of these distances to the left or right of its target.
const near_offset = 110.0
const far_offset = 160.0

// It's also one of these distances lower, but stays `board_margin` inside the board's top and
// bottom.
const offsets_down: List<F64> = [-30.0, 60.0, -90.0]
const board_margin = 30.0

// A label in a box, which points to a ring around a sock's worst patch.
pub data Tag { grade: Grade, target: Point, box: Area }

// A sock that needs a tag, with the grade and the place of its worst patch.
data FlawedSock { cloth: read Cloth, grade: Grade, target: Point }

// A perfect sock has no tag.
pub fn tags_for(cloths: [Cloth]) -> List<Tag> {
  var socks = List<FlawedSock>()
  for cloth in cloths {
    worst = worst_patch(cloth) else continue
    grade = grade_of(worst)
    if grade != :toasty {
      socks.push(FlawedSock { cloth, grade, target: from_board(worst.center) })
    }
  }

  var taken = socks.map(sock => Area(sock.target.x, sock.target.y, 0, 0).grown(ring_radius))
  var tags = List<Tag>()
  for sock in socks {
    box = box_beside(sock, taken) else box_further_off(sock.target, taken)
    taken.push(box)
    tags.push(Tag { grade: sock.grade, target: sock.target, box })
  }

  tags
}

fn box_at(x: F64, y: F64) -> Area {
  Area(x - tag_width / 2.0, y - tag_height / 2.0, tag_width, tag_height)
}

fn is_free(box: Area, taken: [Area]) -> Bool {
  not taken.any(other => other.overlaps(box.grown(clearance)))
}

// How many patches lie wholly or partly under a box.
fn patches_hidden(cloth: Cloth, box: Area) -> Int {
  cloth.patches.count(patch => {
    gap = (from_board(patch.center) - box.center()).abs()
    2.0 * gap.x < box.width + patch_size and 2.0 * gap.y < box.height + patch_size
  })
}

// Of some places around a sock's target, this is the free one where a tag hides the least cloth.
fn box_beside(sock: FlawedSock, taken: [Area]) -> Area? {
  (top, bottom) = (board.y + board_margin, board.y + board.height - board_margin)
  var boxes = List<Area>()
  for across in [-near_offset, near_offset, -far_offset, far_offset] {
    for down in offsets_down {
      boxes.push(box_at(sock.target.x + across, (sock.target.y + down).clamp(top, bottom)))
    }
  }

  boxes.filter(box => is_free(box, taken)).min_by(box => patches_hidden(sock.cloth, box))
}

// The nearest free place on either side that's level with a row of pegs. Of those sixteen, each
// other sock's ring can take two, and so can its tag.
fn box_further_off(target: Point, taken: [Area]) -> Area {
  var boxes = List<Area>()
  for across in [-far_offset, far_offset] {
    for row in 0..rows {
      boxes.push(box_at(target.x + across, from_board(Peg(0, row).center()).y))
    }
  }

  boxes.filter(box => is_free(box, taken)).min_by(box => distance(box.center(), target))
    else panic("there's always room for the tags of four socks")
}

// The labels go last, so that no ring's line is drawn across one.
pub fn draw(pen: Pen, cloths: [Cloth]) {
  tags = tags_for(cloths)
  for tag in tags { draw_ring(pen, tag) }
  for tag in tags { draw_label(pen, tag) }
}

fn draw_ring(pen: Pen, tag: Tag) {
  end = tag.box.center()
  trace_circle(pen, tag.target, ring_radius)
  edge = tag.target + heading(tag.target, end) * ring_radius
  pen.move_to(edge.x, edge.y)
  pen.line_to(end.x, end.y)
  stroke(pen, ink, 8)
  stroke(pen, cream, 3.5)
}

fn draw_label(pen: Pen, tag: Tag) {
  trace_box(pen, tag.box, 12)
  inked(pen, if tag.grade is :singed | :burnt { "#ffc79a" } else { "#c4e0ff" }, width: 4)
  write(pen, tag.grade.label, tag.box.center(), 24, ink)
}
