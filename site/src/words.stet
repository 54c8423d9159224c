// How the page words things.
import ./rules/cloth { Cloth }
import ./rules/drying_map { SockMap }
import ./rules/patch { Patch }
import ./rules/timing
import ./rules/toasting { Try }
import ./rules/verdict { stars_for }

pub fn clock(seconds: Int) -> Text { "{seconds / 60}:{(seconds % 60).zero_pad(2)}" }

expect clock(125) == "2:05"

// What a sock's worst patch shows.
pub fn finding(worst: Patch) -> Text {
  if worst.scorch > 0 { return "worst on the {worst.part.label}" }
  if worst.moisture == 0 { return "dry, without a mark" }
  "{worst.moisture.with_noun("drop", "drops")} in a {worst.part.label} patch"
}

// When and where a sock dried last, and first scorched.
pub fn timings(cloth: Cloth) -> Text {
  slowest = timing.slowest_patch(cloth) else return ""
  drying = match slowest.dried_at {
    some(second) => "Dried last on the {slowest.part.label} at {clock(second)}."
    none => "{timing.count_wet(cloth).with_noun("patch", "patches")} stayed wet."
  }

  if timing.first_scorched(cloth) is some(first) and first.scorched_at is some(second) {
    return "{drying} First scorched on the {first.part.label} at {clock(second)}."
  }

  drying
}

// What the map foretells of a sock's ringed patch.
pub fn outlook(sock: SockMap) -> Text {
  slowest = sock.slowest else return ""
  match slowest.dries_at {
    some(second) => "slowest on the {slowest.part.label}, at {clock(second)}"
    none => "{sock.count(:wet).with_noun("patch stays", "patches stay")} wet"
  }
}

pub fn outcome(this_try: Try, par_seconds: Int) -> Text {
  is_wet = this_try.cloths.any(cloth => cloth.moisture() > 0)
  match stars_for(this_try, par_seconds) {
    0 => "No stars. {remedy(is_wet, this_try.has_scorch())}"
    1 => "One star. {remedy(is_wet, this_try.has_scorch())}"
    2 => "Two stars: perfectly dry! Do it within {clock(par_seconds)} for the third."
    else => "Three stars: perfectly dry, and within {clock(par_seconds)}!"
  }
}

table remedy(is_wet: Bool, is_scorched: Bool) -> Str {
  true  | true  => "Move the wire away from the scorch, and toward the wet."
  true  | false => "Bring the wire nearer the wet, or shorten it to run hotter."
  false | _     => "Lengthen the wire, or ease it away from the scorch."
}
