// A color that can be mixed with another.
pub data Tint { red: F64, green: F64, blue: F64 }
Tint is vector

pub fn Tint.new(hex: Int) -> Tint {
  Tint { red: F64(hex >> 16), green: F64((hex >> 8) & 0xff), blue: F64(hex & 0xff) }
}

// An amount of 0 or less gives this tint, and 1 or more gives the other.
pub fn Tint.mix(self, other: Tint, amount: F64) -> Tint {
  self + (other - self) * amount.clamp(0.0, 1.0)
}

// This takes as much from red, green and blue, so the differences between them stay.
pub fn Tint.darker(self, amount: F64) -> Tint { self - amount }

pub fn Tint.css(self) -> Text {
  "rgb({@red.to_int_clamped()} {@green.to_int_clamped()} {@blue.to_int_clamped()})"
}
