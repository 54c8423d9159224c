// The board of pegs inside the toaster, which the wire is bent around.
import ./point { Point, point }

pub const columns = 12
pub const rows = 8

// This many patches of cloth lie between one peg and the next.
pub const pitch = 4
pub const patches_across = columns * pitch
pub const patches_down = rows * pitch

pub type Column = Int where 0 <= it < columns
pub type Row = Int where 0 <= it < rows
pub data Peg { column: Column, row: Row }

pub fn Peg.new(column: Column, row: Row) -> Peg { Peg { column, row } }

// This is none if it would be off the board.
pub fn Peg.moved(self, across: Int, down: Int) -> Peg? {
  Peg(try Column.of(@column + across), try Row.of(@row + down))
}

// How many steps it takes to reach another peg, where a step may be diagonal.
pub fn Peg.steps_to(self, other: Peg) -> Int {
  claim every steps: Int {
    (result <= steps)
      == (-steps <= @column - other.column <= steps and -steps <= @row - other.row <= steps)
  }

  max((@column - other.column).abs(), (@row - other.row).abs())
}

pub fn Peg.center(self) -> Point { point(F64(@column) + 0.5, F64(@row) + 0.5) * F64(pitch) }

// This is none for a place that's off the board.
pub fn nearest_peg(place: Point) -> Peg? {
  cell = place / F64(pitch)
  Peg(0, 0).moved(try cell.x.floor().to_int(), try cell.y.floor().to_int())
}

// Pegs are named like the cells of a spreadsheet, from A1 at the top left to L8.
pub fn Peg.name(self) -> Text { "{Char(u8(Int('A') + @column))}{@row + 1}" }

pub fn Peg.from_name(name: Str) -> Peg? {
  [letter, digit] = name.bytes else return none
  Peg(0, 0).moved(Int(letter) - Int('A'), Int(digit) - Int('1'))
}
