// A try, which lasts from when the lever goes down until the socks pop up.
import ./cloth { Cloth, keeps_patch_rules }
import ./heat
import ./patch { Patch }
import ./sock { Sock }
import ./wire { Wire }

part proofs/toasting

pub const timer_seconds = 180

pub type Phase = wiring | toasting | popped

pub type Try {
  pub readonly wire: Wire,
  pub readonly cloths: List<Cloth>,
  pub readonly seconds: Int = 0,
}
  // Nothing is ever toasted by a wire that doesn't join both terminals.
  claim @wire.is_joined()
  claim 0 <= @seconds <= timer_seconds
  // No patch has noted a second that's still to come.
  claim every cloth in @cloths {
    every patch in cloth.patches {
      (patch.dried_at else 0) <= @seconds and (patch.scorched_at else 0) <= @seconds
    }
  }

pub fn start(wire: Wire, rated_cm: Int, socks: [Sock]) -> Try? {
  claim (result is not none) == wire.is_joined()
  claim if result is some(begun) {
    begun.wire == wire and begun.seconds == 0 and begun.cloths.size == socks.size
  }

  claim if result is some(begun) {
    every i, cloth in begun.cloths {
      cloth.is_freshly_soaked(socks[i]) and cloth.is_heated_by(heat.embers_of(wire, rated_cm))
    }
  }

  if not wire.is_joined() { return none }
  embers = heat.embers_of(wire, rated_cm)
  Try { wire, cloths: socks.map(sock => Cloth(sock, embers)) }
}

// The socks pop up as soon as the last drop has gone, or else when the timer runs out.
pub fn Try.has_popped(self) -> Bool {
  spec is_dry = every cloth in @cloths {
    every patch in cloth.patches { patch.moisture == 0 }
  }

  claim result == (is_dry or @seconds == 180)

  @seconds == timer_seconds or @cloths.all(cloth => cloth.moisture() == 0)
}

pub fn Try.has_scorch(self) -> Bool {
  @cloths.any(cloth => cloth.patches.any(patch => patch.scorch > 0))
}

pub fn Try.tick(edit self) {
  claim @wire == old @wire and @cloths.size == old @cloths.size
  claim every i in 0..@cloths.size { keeps_patch_rules((old @cloths)[i], @cloths[i]) }
  claim if old @has_popped() { identical(self, old self) } else { @seconds == old @seconds + 1 }
  claim recalls(self, old self)

  if @has_popped() { return }
  second = @seconds + 1
  for edit cloth in @cloths { cloth.warm(second) }
  @seconds = second
}

// The seconds that a try's patches have noted say just which of them were dry, and which scorched,
// at an earlier moment of it.
pub spec fn recalls(later: Try, earlier: Try) -> Bool {
  later.seconds >= earlier.seconds
    and later.cloths.size == earlier.cloths.size
    and every i, cloth in later.cloths {
      cloth.patches.size == earlier.cloths[i].patches.size and every j, patch in cloth.patches {
        patch_recalls(patch, earlier.cloths[i].patches[j], earlier.seconds)
      }
    }
}

spec fn patch_recalls(patch: Patch, then: Patch, second: Int) -> Bool {
  identical((patch.center, patch.part), (then.center, then.part))
    and then.dried_at == noted_by(second, patch.dried_at)
    and then.scorched_at == noted_by(second, patch.scorched_at)
}

spec fn noted_by(second: Int, note: Int?) -> Int? {
  if note is some(noted) and noted <= second { note } else { none }
}

// This is a tick in a form that claims can call. It's optional so that they needn't assume it
// returns.
fn ticked(take this_try: Try) -> Try? {
  this_try.tick()
  this_try
}

// What a try really comes to, one second at a time. The map and the replay are held to this.
pub spec fn after_ticks(begun: Try, ticks: Int) -> Try? {
  if ticks <= 0 { begun } else { ticked(try after_ticks(begun, ticks - 1)) }
}

// Toasts on until the timer reads `second`, or the socks pop up.
pub fn Try.run_to(edit self, second: Int) {
  claim @has_popped() or @seconds >= second
  claim if second >= timer_seconds { @has_popped() }
  claim old @seconds <= @seconds <= max(second, old @seconds)
  claim identical(after_ticks(old self, @seconds - old @seconds), some(self))

  while not @has_popped() and @seconds < second {
    invariant identical(after_ticks(old self, @seconds - old @seconds), some(self))

    @tick()
  }
}

// How a try with this wire stands when the timer reads `second`, or at its pop if that's sooner.
// There's no chance in toasting, so this serves to foretell a try and to replay one.
pub fn at_second(wire: Wire, rated_cm: Int, socks: [Sock], second: Int) -> Try? {
  claim (result is not none) == wire.is_joined()
  claim if result is some(shown) and start(wire, rated_cm, socks) is some(begun) {
    identical(after_ticks(begun, shown.seconds), result)
      and shown.seconds <= max(second, 0)
      and (shown.seconds >= second or shown.has_popped())
  }

  var this_try = try start(wire, rated_cm, socks)
  this_try.run_to(second)
  this_try
}
