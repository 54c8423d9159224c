// The try that's in the toaster, and the last one that popped up.
import ./rules/loads { Load }
import ./rules/toasting { Phase, Try }
import ./rules/wire { Wire }

// This is none while the player is working on the wire.
pub var current_try: Try? = none

// This is kept until the lever goes down again.
pub var last_try: Try? = none

pub live phase = match @current_try {
  none => Phase.wiring
  some(this_try) => if this_try.has_popped() { Phase.popped } else { Phase.toasting }
}

// Returns false, and does nothing, if the wire isn't joined.
pub fn start(wire: Wire, load: Load) -> Bool {
  @current_try = toasting.start(wire, load.rated_cm, load.socks) else return false
  @last_try = none
  true
}

// Toasts on until the timer reads `second`. Returns the try once it has popped up.
pub fn run_to(second: Int) -> Try? {
  if edit @current_try is some(this_try) { this_try.run_to(second) }
  if @current_try is some(this_try) and this_try.has_popped() {
    @last_try = this_try
    return this_try
  }

  none
}

pub fn drop_current() { @current_try = none }

pub fn forget_both() {
  @current_try = none
  @last_try = none
}
