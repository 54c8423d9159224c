// A try comes out the same however its seconds are split up, and its patches recall all of it.
part of toasting

pub proof fn ticks_add_up(begun: Try, midway: Try, first: Int, more: Int) {
  require first >= 0 and more >= 0 and identical(after_ticks(begun, first), some(midway))
  claim identical(after_ticks(begun, first + more), after_ticks(midway, more))

  if more > 0 { ticks_add_up(begun, midway, first, more - 1) }
}

pub proof fn a_try_recalls_its_past(earlier: Try, ticks: Int) {
  claim if after_ticks(earlier, ticks) is some(later) { recalls(later, earlier) }

  if ticks > 0 { a_try_recalls_its_past(earlier, ticks - 1) }
}

pub proof fn the_pop_is_final(popped: Try, ticks: Int) {
  require popped.has_popped()
  claim if after_ticks(popped, ticks) is some(later) { identical(later, popped) }

  if ticks > 0 { the_pop_is_final(popped, ticks - 1) }
}

// A try that has run for some seconds, in frames of any length, is still where ticks alone take it.
pub fn frames_make_no_difference(begun: Try, frames: [Int]) -> Try {
  claim identical(after_ticks(begun, result.seconds - begun.seconds), some(result))

  var this_try = begun
  for second in frames {
    spec before = this_try
    this_try.run_to(second)
    proof ticks_add_up(
      begun,
      before,
      before.seconds - begun.seconds,
      this_try.seconds - before.seconds,
    )
  }

  this_try
}

// The replay of a second is the very try that was on show at that second, in every patch.
pub proof fn the_replay_is_exact(
  wire: Wire,
  rated_cm: Int,
  socks: [Sock],
  then: Try,
  replayed: Try,
) {
  require start(wire, rated_cm, socks) is some(begun)
    and identical(after_ticks(begun, then.seconds), some(then))
  require identical(at_second(wire, rated_cm, socks, then.seconds), some(replayed))
  claim identical(replayed, then)

  if start(wire, rated_cm, socks) is some(begun) and replayed.has_popped() {
    ticks_add_up(begun, replayed, replayed.seconds, then.seconds - replayed.seconds)
    the_pop_is_final(replayed, then.seconds - replayed.seconds)
  }
}

// Whichever second of a try you take, its pop recalls it.
pub proof fn the_pop_recalls_every_second(begun: Try, then: Try, popped: Try) {
  require identical(after_ticks(begun, then.seconds), some(then))
  require identical(after_ticks(begun, popped.seconds), some(popped)) and popped.has_popped()
  claim recalls(popped, then)

  if then.seconds <= popped.seconds {
    ticks_add_up(begun, then, then.seconds, popped.seconds - then.seconds)
    a_try_recalls_its_past(then, popped.seconds - then.seconds)
  } else {
    ticks_add_up(begun, popped, popped.seconds, then.seconds - popped.seconds)
    the_pop_is_final(popped, then.seconds - popped.seconds)
  }
}
