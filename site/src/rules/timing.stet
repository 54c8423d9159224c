// Finds where a toasted sock was slowest to dry, and where it scorched first.
import ./cloth { Cloth, wins_tie }
import ./patch { Patch }
import ./toasting { Try }

spec fn is_slower(patch: Patch, other: Patch) -> Bool {
  patch.moisture > other.moisture
    or (patch.dried_at is some(later) and other.dried_at is some(sooner) and later > sooner)
}

// The wettest patch, or if they're all dry, the one that dried last.
pub fn slowest_patch(cloth: Cloth) -> Patch? {
  claim (result is none) == cloth.patches.is_empty()
  claim if result is some(slowest) {
    cloth.patches.any(patch => identical(patch, slowest)) and every patch in cloth.patches {
      is_slower(slowest, patch)
        or (not is_slower(patch, slowest) and wins_tie(slowest.center, patch.center))
    }
  }

  cloth.patches.max_by(patch => (patch.moisture, patch.dried_at else 0))
}

pub fn count_wet(cloth: Cloth) -> Int { cloth.patches.count(patch => patch.moisture > 0) }

pub fn first_scorched(cloth: Cloth) -> Patch? {
  claim (result is none) == every patch in cloth.patches { patch.scorch == 0 }
  claim if result is some(first) {
    cloth.patches.any(patch => identical(patch, first))
      and first.scorched_at is some(soonest)
      and every patch in cloth.patches {
        if patch.scorched_at is some(second) {
          soonest < second or (soonest == second and wins_tie(first.center, patch.center))
        }
      }
  }

  first = try cloth.patches.min_by(patch => (patch.scorch == 0, patch.scorched_at else 0))
  if first.scorch > 0 { first } else { none }
}

// The second in which any of a load's socks first scorched.
pub fn first_scorch_in(this_try: Try) -> Int? {
  claim every cloth in this_try.cloths {
    every patch in cloth.patches {
      if patch.scorched_at is some(second) { result is some(first) and first <= second }
    }
  }

  claim result is none or any cloth in this_try.cloths {
    any patch in cloth.patches { patch.scorched_at == result }
  }

  this_try.cloths.filter_map(cloth => first_scorched(cloth)?.scorched_at).min()
}
