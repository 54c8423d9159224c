import vectors { Vec2 }

// A place on the board, measured in patches from its top left corner, or a place in a picture.
pub type Point = Vec2<F64>

pub fn point(x: F64, y: F64) -> Point { Vec2 { x, y } }

pub fn distance(a: Point, b: Point) -> F64 { (a - b).length() }

// How far a place is from the nearest point on the line between two others, which must differ.
pub fn distance_to_line(place: Point, from: Point, to: Point) -> F64 {
  part = (place - from).dot(to - from) / (to - from).length_squared()
  distance(place, from.mix(to, part.clamp(0.0, 1.0)))
}

// A step of length 1 from one point toward another.
pub fn heading(from: Point, to: Point) -> Point { (to - from).normalize_or_zero() }
