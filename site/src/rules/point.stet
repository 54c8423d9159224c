import vectors { Vec2 }

// A place on the board, measured in patches from its top left corner, or a place in a picture.
pub type Point = Vec2<F64>

pub fn point(x: F64, y: F64) -> Point { Vec2 { x, y } }

pub fn distance(a: Point, b: Point) -> F64 { (a - b).length() }

// A step of length 1 from one point toward another.
pub fn heading(from: Point, to: Point) -> Point { (to - from).normalize_or_zero() }
