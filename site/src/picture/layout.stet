// Where things are in the picture. It has units of its own, and is scaled to fit the canvas.
import ../rules/peg { patches_across, patches_down }
import ../rules/point { Point, point }

pub const width = 1000.0
pub const height = 800.0
pub const desk_top = 720.0

pub data Area { x: F64, y: F64, width: F64, height: F64 }

pub fn Area.new(x: F64, y: F64, across: F64, down: F64) -> Area {
  Area { x, y, width: across, height: down }
}

pub fn Area.grown(self, by: F64) -> Area {
  Area(@x - by, @y - by, @width + 2.0 * by, @height + 2.0 * by)
}

pub fn Area.center(self) -> Point { point(@x + @width / 2.0, @y + @height / 2.0) }

pub fn Area.has(self, place: Point) -> Bool {
  @x <= place.x <= @x + @width and @y <= place.y <= @y + @height
}

pub fn Area.overlaps(self, other: Area) -> Bool {
  gap = (@center() - other.center()).abs()
  2.0 * gap.x < @width + other.width and 2.0 * gap.y < @height + other.height
}

pub const patch_size = 16.0
pub const toaster = Area(26, 36, 948, 708)
pub const lever = Area(872, 474, 90, 216)
pub const board = Area(72, 164, patch_size * F64(patches_across), patch_size * F64(patches_down))

// Where a place on the board is in the picture.
pub fn from_board(place: Point) -> Point { point(board.x, board.y) + place * patch_size }

pub fn to_board(place: Point) -> Point { (place - point(board.x, board.y)) / patch_size }
