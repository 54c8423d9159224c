// One small square of cloth. Only this file can change a patch's water or its scorch.
import ./heat { Radiance }
import ./point { Point }
import ./sock { Part }

// A patch that's as cool as the room has a heat of 0.
pub const boiling_heat = 4000
const scorching_heat = 44_000
const heat_per_drop = 1000

// Glare makes the surface hotter than the cloth beneath it.
const heat_per_glare = 50
const exposure_per_scorch = 150_000

// Each second, a patch loses one part in this many of its heat to the air.
const cooling_seconds = 80

// `dried_at` and `scorched_at` are the seconds in which it lost its last drop, and got its first
// mark.
pub type Patch {
  pub readonly center: Point,
  pub readonly part: Part,
  pub readonly moisture: Size,
  pub readonly scorch: Size = 0,
  pub readonly heat: Int = 0,
  pub readonly dried_at: Int?,
  pub readonly scorched_at: Int? = none,
}
  // No wet patch ever has a mark on it.
  claim @moisture == 0 or @scorch == 0
  claim (@dried_at is none) == (@moisture > 0) and (@scorched_at is none) == (@scorch == 0)

pub fn Patch.new(center: Point, part: Part, moisture: Size) -> Patch {
  Patch { center, part, moisture, dried_at: if moisture == 0 { some(0) } else { none } }
}

// This is all that a second in the toaster may do to a patch. It stays put, it gains no water, it
// loses no scorch, and it scorches only if its moisture was already zero when the second began.
pub spec fn may_become(before: Patch, after: Patch) -> Bool {
  identical((after.center, after.part), (before.center, before.part))
    and after.moisture <= before.moisture
    and after.scorch >= before.scorch
    and (after.scorch == before.scorch or before.moisture == 0)
}

// A patch notes this second if it has just dried or first scorched, and keeps what it noted before.
pub spec fn keeps_time(before: Patch, after: Patch, second: Int) -> Bool {
  has_just_dried = before.moisture > 0 and after.moisture == 0
  has_just_scorched = before.scorch == 0 and after.scorch > 0
  after.dried_at == (if has_just_dried { some(second) } else { before.dried_at })
    and after.scorched_at == (if has_just_scorched { some(second) } else { before.scorched_at })
}

// Heats the patch for a second, at the end of which the timer reads `second`. `conducted` is the
// heat that it gains from the patches around it.
pub fn Patch.warm(edit self, radiance: Radiance, conducted: Int, second: Int) {
  claim may_become(old self, self) and keeps_time(old self, self, second)

  @heat += radiance.warmth + conducted - @heat / cooling_seconds
  if @moisture > 0 {
    // Steam carries heat away, which holds wet cloth near the boiling point.
    drops = ((@heat - boiling_heat) / heat_per_drop).clamp(0, @moisture)
    @moisture -= drops
    @heat -= drops * heat_per_drop
    if @moisture == 0 { @dried_at = second }
  } else {
    surface_heat = @heat + heat_per_glare * radiance.glare
    exposure = max(surface_heat - scorching_heat, 0) * radiance.glare
    if exposure > 0 { @scorch += exposure / exposure_per_scorch }
    if @scorch > 0 and @scorched_at is none { @scorched_at = second }
  }
}
