// Judges each sock by its worst patch, and awards stars to the load.
import ./cloth { Cloth }
import ./patch { Patch }
import ./toasting { Try }

const soggy_drops = 10
pub const burnt_scorch = 100

// These run from the best to the worst.
pub table Grade | label: Str | is_wearable: Bool {
  toasty        | "Toasty"   | true
  damp          | "Damp"     | true
  singed        | "Singed"   | true
  soggy         | "Soggy"    | false
  burnt         | "Burnt"    | false
}

pub type Stars = Int where 0 <= it <= 3

// The claims in this file spell out README.md's table of verdicts, with its own numbers and order,
// so that a slip in a constant or in the rows of Grade can't change them too.
spec fn rank(grade: Grade) -> Int {
  match grade {
    :toasty => 0
    :damp => 1
    :singed => 2
    :soggy => 3
    :burnt => 4
  }
}

pub fn grade_of(patch: Patch) -> Grade {
  claim (result == :toasty) == (patch.moisture == 0 and patch.scorch == 0)
  claim (result == :damp) == (1 <= patch.moisture <= 9)
  claim (result == :singed) == (1 <= patch.scorch <= 99)
  claim (result == :soggy) == (patch.moisture >= 10)
  claim (result == :burnt) == (patch.scorch >= 100)

  if patch.scorch >= burnt_scorch { return :burnt }
  if patch.moisture >= soggy_drops { return :soggy }
  if patch.scorch > 0 { return :singed }
  if patch.moisture > 0 { :damp } else { :toasty }
}

// Within a grade, the patch with more water or more scorch is the worse.
fn badness(patch: Patch) -> (Int, Int) { (Int(grade_of(patch)), patch.moisture + patch.scorch) }

spec fn is_no_worse(patch: Patch, other: Patch) -> Bool {
  if grade_of(patch) == grade_of(other) {
    patch.moisture <= other.moisture and patch.scorch <= other.scorch
  } else {
    rank(grade_of(patch)) < rank(grade_of(other))
  }
}

pub fn worst_patch(cloth: Cloth) -> Patch? {
  claim (result is none) == cloth.patches.is_empty()
  claim if result is some(worst) {
    cloth.patches.any(patch => identical(patch, worst))
      and every patch in cloth.patches { is_no_worse(patch, worst) }
  }

  cloth.patches.max_by(badness)
}

pub fn verdict_on(cloth: Cloth) -> Grade {
  // No patch is worse than the verdict, and some patch is as bad.
  claim every patch in cloth.patches { rank(grade_of(patch)) <= rank(result) }
  claim cloth.patches.is_empty() or any patch in cloth.patches { grade_of(patch) == result }

  grade_of(worst_patch(cloth) else return :toasty)
}

pub fn flaws_in(this_try: Try) -> List<Patch> {
  this_try.cloths.flat_map(cloth => cloth.patches.filter(patch => grade_of(patch) != :toasty))
}

spec fn is_flawless(this_try: Try) -> Bool {
  every cloth in this_try.cloths {
    every patch in cloth.patches { patch.moisture == 0 and patch.scorch == 0 }
  }
}

// Whether these stars are for a load that came out dry and without a mark.
pub fn is_perfect(stars: Stars) -> Bool { stars >= 2 }

// One star is for socks that can be worn, two for perfect ones, and three for meeting par as well.
pub fn stars_for(this_try: Try, par_seconds: Int) -> Stars {
  // One wet or marked patch always costs the second star, and nothing else does.
  claim (result >= 2) == is_flawless(this_try)
  claim is_perfect(result) == is_flawless(this_try)
  claim (result == 3) == (is_flawless(this_try) and this_try.seconds <= par_seconds)
  claim (result == 0) == any cloth in this_try.cloths {
    any patch in cloth.patches { patch.moisture >= 10 or patch.scorch >= 100 }
  }

  if this_try.cloths.any(cloth => not verdict_on(cloth).is_wearable) { return 0 }
  if this_try.cloths.any(cloth => verdict_on(cloth) != :toasty) { return 1 }
  if this_try.seconds <= par_seconds { 3 } else { 2 }
}
