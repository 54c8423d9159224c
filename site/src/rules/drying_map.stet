// Foretells when each patch would dry, by toasting a spare load out of sight.
import ./cloth { Cloth }
import ./loads { Load }
import ./patch { Patch }
import ./point { Point }
import ./sock { Part }
import ./timing
import ./toasting { timer_seconds }
import ./wire { Wire }

part proofs/drying_map

pub table Band | label: Str {
  early        | "Early"
  in_time      | "In time"
  late         | "Late"
  wet          | "Stays wet"
}

// All that the map knows of a patch. It has no scorch, so the map can't give one away.
pub data MapPatch { center: Point, part: Part, dries_at: Int?, band: Band }
pub data SockMap { patches: List<MapPatch>, slowest: MapPatch? }
pub data DryingMap { socks: List<SockMap> }

// The last second at which a patch can dry and be in this band.
pub table Band.deadline(self, par_seconds: Int) -> Int? {
  :early   | _ => par_seconds / 2
  :in_time | _ => par_seconds
  :late    | _ => timer_seconds
  :wet     | _ => none
}

fn band_of(dries_at: Int?, par_seconds: Int) -> Band {
  claim (result == :wet) == (dries_at is none)
  claim if dries_at is some(second) and par_seconds >= 0 {
    (result == :early) == (2 * second <= par_seconds)
      and (result == :in_time) == (par_seconds < 2 * second and second <= par_seconds)
      and (result == :late) == (second > par_seconds)
  }

  second = dries_at else return :wet
  if second <= par_seconds / 2 { :early } else if second <= par_seconds { :in_time } else { :late }
}

fn map_patch_of(patch: Patch, par_seconds: Int) -> MapPatch {
  MapPatch {
    center: patch.center,
    part: patch.part,
    dries_at: patch.dried_at,
    band: band_of(patch.dried_at, par_seconds),
  }
}

fn sock_map_of(popped: Cloth, par_seconds: Int) -> SockMap {
  SockMap {
    patches: popped.patches.map(patch => map_patch_of(patch, par_seconds)),
    slowest: timing.slowest_patch(popped).map(patch => map_patch_of(patch, par_seconds)),
  }
}

pub fn map_of(wire: Wire, load: Load) -> DryingMap? {
  claim (result is not none) == wire.is_joined()
  claim if result is some(map) {
    every sock in map.socks {
      every mapped in sock.patches { mapped.band == band_of(mapped.dries_at, load.par_seconds) }
    }
  }

  popped = try toasting.at_second(wire, load.rated_cm, load.socks, timer_seconds)
  DryingMap { socks: popped.cloths.map(cloth => sock_map_of(cloth, load.par_seconds)) }
}

pub fn SockMap.count(self, band: Band) -> Int { @patches.count(mapped => mapped.band == band) }

pub fn DryingMap.count(self, band: Band) -> Int { @socks.sum(sock => sock.count(band)) }
