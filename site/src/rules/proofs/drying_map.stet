// The map, held against a real try with the same wire.
part of drying_map

import ../toasting { Try, after_ticks }

// The map has the patch in its place, and the patch is dry just if the second foretold has come.
spec fn foretells(mapped: MapPatch, patch: Patch, second: Int) -> Bool {
  identical((mapped.center, mapped.part), (patch.center, patch.part))
    and (patch.moisture == 0) == (mapped.dries_at is some(foretold) and foretold <= second)
}

// `then` is the try at any second, up to its pop.
pub proof fn the_map_never_lies(wire: Wire, load: Load, map: DryingMap, then: Try) {
  require identical(map_of(wire, load), some(map))
  require toasting.start(wire, load.rated_cm, load.socks) is some(begun)
    and identical(after_ticks(begun, then.seconds), some(then))
  claim map.socks.size == then.cloths.size and every i, sock in map.socks {
    sock.patches.size == then.cloths[i].patches.size and every j, mapped in sock.patches {
      foretells(mapped, then.cloths[i].patches[j], then.seconds)
    }
  }

  if toasting.start(wire, load.rated_cm, load.socks) is some(begun)
      and toasting.at_second(wire, load.rated_cm, load.socks, timer_seconds) is some(popped) {
    toasting.the_pop_recalls_every_second(begun, then, popped)
  }
}
