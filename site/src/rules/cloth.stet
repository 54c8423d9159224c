// A sock as a grid of patches, which pass heat to one another.
import ./heat { Ember, Radiance, radiance_at }
import ./patch { Patch, keeps_time, may_become }
import ./peg { patches_across, patches_down }
import ./point { Point, point }
import ./sock { Sock }

// Each second, neighbors even out one part in this many of the difference in their heat.
const conduction_seconds = 5

// A stitch holds the positions of two patches that are side by side.
pub type Cloth {
  pub readonly patches: List<Patch> = [],
  radiances: List<Radiance> = [],
  stitches: List<(Int, Int)> = [],
}
  // So of several patches that tie, the first in the list is the one to name.
  claim is_in_order(@patches)

spec fn is_in_order(patches: [Patch]) -> Bool {
  every later in 0..patches.size {
    every earlier in 0..=later { wins_tie(patches[earlier].center, patches[later].center) }
  }
}

// Ties go to the top patch, and then to the leftmost.
pub spec fn wins_tie(place: Point, other: Point) -> Bool {
  place.y < other.y or (place.y == other.y and place.x <= other.x)
}

pub spec fn Cloth.is_heated_by(self, embers: [Ember]) -> Bool {
  @radiances.size == @patches.size
    and every i, patch in @patches { @radiances[i] == radiance_at(patch.center, embers) }
}

pub spec fn Cloth.is_freshly_soaked(self, sock: Sock) -> Bool {
  every patch in @patches {
    patch.moisture == sock.drops_in(patch.part)
      and patch.scorch == 0
      and patch.heat == 0
      and (patch.dried_at else 0) == 0
  }
}

// A soaked, cold sock that hangs in front of these embers.
pub fn Cloth.new(sock: Sock, embers: [Ember]) -> Cloth {
  claim result.is_freshly_soaked(sock) and result.is_heated_by(embers)

  var cloth = Cloth {}, positions = Map<(Int, Int), Int>()
  for y in 0..patches_down {
    invariant is_in_order(cloth.patches)
    invariant every patch in cloth.patches { patch.center.y < F64(y) + 0.5 }

    for x in 0..patches_across {
      invariant is_in_order(cloth.patches)
      invariant every patch in cloth.patches {
        wins_tie(patch.center, point(F64(x) + 0.5, F64(y) + 0.5))
      }

      center = point(F64(x) + 0.5, F64(y) + 0.5)
      part = sock.part_at(center) else continue
      position = cloth.patches.size
      positions[(x, y)] = position
      cloth.patches.push(Patch(center, part, sock.drops_in(part)))
      cloth.radiances.push(radiance_at(center, embers))
      for neighbor in [(x - 1, y), (x, y - 1)] {
        if positions.get(neighbor) is some(other) { cloth.stitches.push((other, position)) }
      }
    }
  }

  cloth
}

pub fn Cloth.moisture(self) -> Int { @patches.sum(patch => patch.moisture) }

// The heat that each patch is about to gain from its neighbors, or lose to them.
fn Cloth.conduction(self) -> List<Int> {
  var gains = List.filled(@patches.size, 0)
  for (a, b) in @stitches {
    flow = (@patches[a].heat - @patches[b].heat) / conduction_seconds
    gains[a] -= flow
    gains[b] += flow
  }

  gains
}

pub spec fn keeps_patch_rules(before: Cloth, after: Cloth) -> Bool {
  after.patches.size == before.patches.size
    and after.radiances == before.radiances
    and every i in 0..after.patches.size { may_become(before.patches[i], after.patches[i]) }
}

// Heats every patch for a second.
pub fn Cloth.warm(edit self, second: Int) {
  claim keeps_patch_rules(old self, self)
  claim every i, patch in @patches { keeps_time((old @patches)[i], patch, second) }

  gains = @conduction()
  for i in 0..@patches.size { @patches[i].warm(@radiances[i], gains[i], second) }
}
