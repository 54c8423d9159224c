// One small square of cloth. Only this file can change a patch's water or its scorch.
import ./heat { Radiance }
import ./point { Point }
import ./sock { Part }

// A patch that's as cool as the room has a heat of 0.
pub const boiling_heat = 4000
const scorching_heat = 44_000
const heat_per_drop = 1000

// Glare makes the surface hotter than the cloth beneath it.
const heat_per_glare = 50
const exposure_per_scorch = 150_000

// Each second, a patch loses one part in this many of its heat to the air.
const cooling_seconds = 80

pub type Patch {
  pub readonly center: Point,
  pub readonly part: Part,
  pub readonly moisture: Size,
  pub readonly scorch: Size = 0,
  pub readonly heat: Int = 0,
}
  // No wet patch ever has a mark on it.
  claim @moisture == 0 or @scorch == 0

pub fn Patch.new(center: Point, part: Part, moisture: Size) -> Patch {
  Patch { center, part, moisture }
}

// This is all that a second in the toaster may do to a patch. It stays put, it gains no water, it
// loses no scorch, and it scorches only if its moisture was already zero when the second began.
pub spec fn may_become(before: Patch, after: Patch) -> Bool {
  identical((after.center, after.part), (before.center, before.part))
    and after.moisture <= before.moisture
    and after.scorch >= before.scorch
    and (after.scorch == before.scorch or before.moisture == 0)
}

// Heats the patch for a second. `conducted` is the heat that it gains from the patches around it.
pub fn Patch.warm(edit self, radiance: Radiance, conducted: Int) {
  claim may_become(old self, self)

  @heat += radiance.warmth + conducted - @heat / cooling_seconds
  if @moisture > 0 {
    // Steam carries heat away, which holds wet cloth near the boiling point.
    drops = ((@heat - boiling_heat) / heat_per_drop).clamp(0, @moisture)
    @moisture -= drops
    @heat -= drops * heat_per_drop
  } else {
    surface_heat = @heat + heat_per_glare * radiance.glare
    exposure = max(surface_heat - scorching_heat, 0) * radiance.glare
    if exposure > 0 { @scorch += exposure / exposure_per_scorch }
  }
}
