// The color of a patch: blue while it's wet, and then its yarn's, turned brown by scorch.
import ../rules/patch { Patch }
import ../rules/sock { Yarn }
import ../rules/verdict { burnt_scorch }
import ./tint { Tint }

table tints_of(yarn: Yarn) -> (Tint, Tint) {
  :candy => (Tint(0xfff3e8), Tint(0xff8896))
  :lemon => (Tint(0xfff1b0), Tint(0xffc233))
  :mint  => (Tint(0xf0ffe3), Tint(0x84dc8a))
  :lilac => (Tint(0xffeaff), Tint(0xe7a0f2))
  :peach => (Tint(0xffeedd), Tint(0xffab85))
  :snow  => (Tint(0xfffdf5), Tint(0xd9d3c0))
}

const darning = Tint(0xff6f7d)
const damp = Tint(0xc8e0fc)
const sodden = Tint(0x2456eb)
const toast = Tint(0xa85a1c)
const charcoal = Tint(0x26130c)

// How much darker a stripe or a dot is on wet cloth, out of 255.
const pattern_shade = 28.0

fn dry_tint(patch: Patch, yarn: Yarn) -> Tint {
  (ground, accent) = tints_of(yarn)
  match patch.part {
    :leg | :foot => if is_in_pattern(patch, yarn) { ground.mix(accent, 0.7) } else { ground }
    :cuff | :heel | :toe => accent
    :darn | :bobble => darning
  }
}

// A wet patch shows none of its yarn's hue, which would make some socks look wetter than they are.
// Its pattern is only shaded, which leaves it just as blue.
fn wet_tint(patch: Patch, yarn: Yarn) -> Tint {
  blue = damp.mix(sodden, F64(patch.moisture) / 100.0)
  if is_in_pattern(patch, yarn) { blue.darker(pattern_shade) } else { blue }
}

fn is_in_pattern(patch: Patch, yarn: Yarn) -> Bool {
  if patch.part is not (:leg | :foot) { return false }
  (x, y) = (patch.center.x.to_int_clamped(), patch.center.y.to_int_clamped())
  match yarn {
    :candy => (x + y) % 6 < 2
    :lemon => y % 4 < 2
    :mint => (y + (x % 4 - 2).abs()) % 4 == 0
    :lilac => (x + y) % 6 == 0 or (x - y).floor_mod(6) == 0
    :peach => x % 2 == 0 and y % 2 == 0
    :snow => x % 3 == 0
  }
}

// The first drop and the first bit of scorch each make a visible step, since either spoils a sock.
pub fn tint_of(patch: Patch, yarn: Yarn) -> Tint {
  if patch.moisture > 0 { return wet_tint(patch, yarn) }
  dry = dry_tint(patch, yarn)
  if patch.scorch == 0 { return dry }
  burn = (F64(patch.scorch) / F64(burnt_scorch)).sqrt()
  dry.mix(toast, 0.3 + 0.7 * burn).mix(charcoal, (burn - 0.8) / 2.0)
}
