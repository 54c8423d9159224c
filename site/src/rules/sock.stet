// The shape of a sock, and how much water each part of it holds.
import ./point { Point, distance, heading }

// A patch of this part holds so many drops, if the sock is made of cotton.
pub table Part | label: Str | drops: Size {
  cuff         | "cuff"     | 38
  leg          | "leg"      | 32
  heel         | "heel"     | 56
  foot         | "foot"     | 32
  toe          | "toe"      | 16
  darn         | "darn"     | 60
  bobble       | "bobble"   | 54
}

pub table Fabric | percent: Size {
  silk           | 60
  cotton         | 100
  wool           | 130
}

// A rectangle reaches `radius` to each side of a line.
pub type Shape = disc(center: Point, radius: F64) | rectangle(from: Point, to: Point, radius: F64)
pub data Piece { part: Part, shape: Shape }

// Where pieces overlap, the later one is on top.
pub data Sock { name: Text, fabric: Fabric, yarn: Yarn, pieces: List<Piece> }
pub type Yarn = candy | lemon | mint | lilac | peach | snow

fn Shape.covers(self, place: Point) -> Bool {
  match self {
    :disc(center, radius) => distance(center, place) <= radius
    :rectangle(from, to, radius) => {
      direction = heading(from, to)
      0.0 <= direction.dot(place - from) <= distance(from, to)
        and direction.cross(place - from).abs() <= radius
    }
  }
}

pub fn Sock.part_at(self, place: Point) -> Part? {
  @pieces.last_where(piece => piece.shape.covers(place))?.part
}

pub fn Sock.drops_in(self, part: Part) -> Size { part.drops * @fabric.percent / 100 }

pub proof fn a_heel_holds_more_than_a_toe(sock: Sock) {
  claim sock.drops_in(:heel) > sock.drops_in(:toe)
  claim every part: Part { sock.drops_in(part) > 0 }
}

pub fn disc(part: Part, center: Point, radius: F64) -> Piece {
  Piece { part, shape: :disc(center, radius) }
}

pub fn rectangle(part: Part, from: Point, to: Point, radius: F64) -> Piece {
  Piece { part, shape: :rectangle(from, to, radius) }
}

// The pieces of a plain sock. Its leg winds through some points, from the cuff to the ankle.
pub fn knit(leg: [Point], toe: Point, radius: F64) -> List<Piece> {
  require leg.size >= 2

  (top, ankle) = (leg[0], leg[leg.size - 1])
  forward = heading(ankle, toe)
  outward = (heading(leg[leg.size - 2], ankle) - forward).normalize_or_zero()
  var pieces: List<Piece> = digit(ankle, toe, radius)
  pieces.push(rectangle(:foot, ankle, toe - forward, radius))
  for i in 1..leg.size {
    pieces.push(rectangle(:leg, leg[i - 1], leg[i], radius))
    pieces.push(disc(:leg, leg[i], radius))
  }

  pieces.push(disc(:heel, ankle + outward * (radius * 0.36), radius * 0.8))
  pieces.push(rectangle(:cuff, top, top + heading(top, leg[1]) * (radius * 0.7), radius + 0.4))
  pieces
}

// A toe with a round end.
pub fn digit(from: Point, to: Point, radius: F64) -> List<Piece> {
  [rectangle(:toe, from, to, radius), disc(:toe, to, radius)]
}
