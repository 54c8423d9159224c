// One go in the toaster, from when the lever goes down until the socks pop up.
import ./cloth { Cloth, keeps_patch_rules }
import ./heat
import ./sock { Sock }
import ./wire { Wire }

pub const timer_seconds = 180

pub type Phase = wiring | toasting | popped

pub type Toasting {
  pub readonly wire: Wire,
  pub readonly cloths: List<Cloth>,
  pub readonly seconds: Int = 0,
}
  // Nothing is ever toasted by a wire that doesn't join both terminals.
  claim @wire.is_joined()
  claim 0 <= @seconds <= timer_seconds

pub fn start(wire: Wire, rated_cm: Int, socks: [Sock]) -> Toasting? {
  claim (result is not none) == wire.is_joined()
  claim if result is some(begun) {
    begun.wire == wire and begun.seconds == 0 and begun.cloths.size == socks.size
  }

  claim if result is some(begun) {
    every i, cloth in begun.cloths {
      cloth.is_freshly_soaked(socks[i]) and cloth.is_heated_by(heat.embers_of(wire, rated_cm))
    }
  }

  if not wire.is_joined() { return none }
  embers = heat.embers_of(wire, rated_cm)
  Toasting { wire, cloths: socks.map(sock => Cloth(sock, embers)) }
}

// The socks pop up as soon as the last drop has gone, or else when the timer runs out.
pub fn Toasting.has_popped(self) -> Bool {
  spec is_dry = every cloth in @cloths {
    every patch in cloth.patches { patch.moisture == 0 }
  }

  claim result == (is_dry or @seconds == 180)

  @seconds == timer_seconds or @cloths.all(cloth => cloth.moisture() == 0)
}

pub fn Toasting.has_scorch(self) -> Bool {
  @cloths.any(cloth => cloth.patches.any(patch => patch.scorch > 0))
}

pub fn Toasting.tick(edit self) {
  claim @wire == old @wire and @cloths.size == old @cloths.size
  claim every i in 0..@cloths.size { keeps_patch_rules((old @cloths)[i], @cloths[i]) }
  claim if old @has_popped() { identical(self, old self) } else { @seconds == old @seconds + 1 }

  if @has_popped() { return }
  second = @seconds + 1
  for edit cloth in @cloths { cloth.warm(second) }
  @seconds = second
}

// Toasts on until the timer reads `second`, or the socks pop up.
pub fn Toasting.run_to(edit self, second: Int) {
  claim @has_popped() or @seconds >= second

  while not @has_popped() and @seconds < second { @tick() }
}

pub fn Toasting.finish(edit self) {
  claim @has_popped()

  @run_to(timer_seconds)
}

// How a try with this wire stands when the timer reads `second`, or at its pop if that's sooner.
// There's no chance in toasting, so this serves to foretell a try and to replay one.
pub fn at_second(wire: Wire, rated_cm: Int, socks: [Sock], second: Int) -> Toasting? {
  var toasting = try start(wire, rated_cm, socks)
  toasting.run_to(second)
  toasting
}
