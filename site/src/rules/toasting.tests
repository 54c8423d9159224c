import ./helpers {
  Pulls, begun, bent_hint, plain_sock, run_to_pop, toasted_plain_sock, wire_along, wire_for,
}
import ./loads { Owner, load_of }
import ./point { point }

expect start(wire_along("K4"), 55, [plain_sock()]) is none

test "a cool wire runs out the timer, with a dry toe and a wet heel" {
  this_try = toasted_plain_sock(70)
  patches = this_try.cloths[0].patches
  expect this_try.seconds == 180
  expect patches.any(patch => patch.part == :toe and patch.moisture == 0)
  expect patches.all(patch => patch.part != :heel or patch.moisture > 0)
}

test "a hot wire pops the sock up early, with the route printed on it" {
  this_try = toasted_plain_sock(165)
  expect this_try.seconds < 180 and this_try.cloths[0].moisture() == 0
  for patch in this_try.cloths[0].patches {
    // Along the leg, the wire is 14 patches from the top.
    if patch.center.x < 28.0 { expect (patch.scorch > 0) == (13.0 < patch.center.y < 15.0) }
  }
}

// A plain model of the cloth, as a grid with no stitches. It has its own copy of each number, so
// retuning the game means changing both. It borrows only the sock's shape and the wire's radiance.
data Cell {
  water: Int,
  scorch: Int = 0,
  heat: Int = 0,
  radiance: heat.Radiance,
  seconds_wet: Int = 0,
  seconds_unmarked: Int = 0,
}

type Grid = Map<(Int, Int), Cell>

fn grid_of(sock: Sock, embers: [heat.Ember]) -> Grid {
  var grid = Map<(Int, Int), Cell>()
  for y in 0..32 {
    for x in 0..48 {
      place = point(F64(x) + 0.5, F64(y) + 0.5)
      part = sock.part_at(place) else continue
      grid[(x, y)] = Cell { water: sock.drops_in(part), radiance: heat.radiance_at(place, embers) }
    }
  }

  grid
}

fn a_second_later(grid: Grid) -> Grid {
  var next = Map<(Int, Int), Cell>()
  for (x, y), before in grid {
    var cell = before
    if before.water > 0 { cell.seconds_wet += 1 }
    if before.scorch == 0 { cell.seconds_unmarked += 1 }
    cell.heat += cell.radiance.warmth - before.heat / 80
    for side in [(x - 1, y), (x + 1, y), (x, y - 1), (x, y + 1)] {
      if grid.get(side) is some(neighbor) { cell.heat += (neighbor.heat - before.heat) / 5 }
    }

    while cell.water > 0 and cell.heat >= 5000 {
      cell.water -= 1
      cell.heat -= 1000
    }

    excess = cell.heat + 50 * cell.radiance.glare - 44_000
    if before.water == 0 and excess > 0 { cell.scorch += excess * cell.radiance.glare / 150_000 }
    next[(x, y)] = cell
  }

  next
}

test "any load toasts just as a plain grid would" (owner: Owner, pulls: Pulls) {
  set_time_limit(120s)
  load = load_of(owner)
  wire = bent_hint(owner, pulls)
  embers = heat.embers_of(wire, load.rated_cm)
  var grids = load.socks.map(sock => grid_of(sock, embers)), seconds = 0
  while seconds < 180 and grids.any(grid => grid.any((_, cell) => cell.water > 0)) {
    grids = grids.map(a_second_later)
    seconds += 1
  }

  this_try = run_to_pop(begun(owner, wire))
  expect this_try.seconds == seconds
  expect this_try.has_scorch() == grids.any(grid => grid.any((_, cell) => cell.scorch > 0))
  for i, grid in grids {
    expect this_try.cloths[i].patches.map(it => (Int(it.moisture), Int(it.scorch), it.heat))
      == grid.map((_, cell) => (cell.water, cell.scorch, cell.heat))
    expect this_try.cloths[i].patches.map(it => it.dried_at)
      == grid.map((_, cell) => if cell.water == 0 { some(cell.seconds_wet) } else { none })
    expect this_try.cloths[i].patches.map(it => it.scorched_at)
      == grid.map((_, cell) => if cell.scorch > 0 { some(cell.seconds_unmarked) } else { none })
  }
}

test "a replay goes back and forth over a burning try" {
  load = load_of(:pip)
  wire = wire_for(:pip, "C1 E1 E6 I6 J2")
  for (second, scorched) in [(0, 0), (90, 2), (62, 0), (63, 1), (147, 40)] {
    shown = at_second(wire, load.rated_cm, load.socks, second) else panic("no circuit")
    expect shown.seconds == second
      and shown.cloths[0].patches.count(it => it.scorch > 0) == scorched
  }
}
