import ./cloth { Cloth }
import ./gesture
import ./helpers { route_within_par, toasted, wire_for }
import ./routing
import ./verdict { stars_for }

test "every hint earns two stars, and every par can be met" {
  owner = each(Owner.all)
  load = load_of(owner)
  expect stars_for(toasted(owner, load.hint), load.par_seconds) == 2
  expect stars_for(toasted(owner, route_within_par(owner)), load.par_seconds) == 3
}

// Heat is added up in the wire's order, and Dev's hint has no second to spare.
test "a hand that traces a hint from either terminal lays just that wire, and earns two stars" {
  owner = each(Owner.all)
  load = load_of(owner)
  hint = wire_for(owner, load.hint)
  pegs = if each(false, true) { hint.pegs.reversed() } else { hint.pegs }
  var hand = gesture.press(load.bare_wire(), pegs[0].center()) else panic("nothing to press")
  for i in 1..pegs.size {
    for step in 1..=20 {
      hand.drag(pegs[i - 1].center().mix(pegs[i].center(), F64(step) / 20.0))
    }
  }

  expect hand.released().pegs == pegs
  expect stars_for(toasted(owner, routing.route_of(hand.released())), load.par_seconds) == 2
}

test "no load can be dried by going straight from one terminal to the other" {
  owner = each(Owner.all)
  load = load_of(owner)
  straight = "{load.start.name()} {load.finish.name()}"
  expect stars_for(toasted(owner, straight), load.par_seconds) == 0
}

test "every sock has a heel and a toe, and no two socks overlap" {
  socks = load_of(each(Owner.all)).socks
  for sock in socks {
    patches = Cloth(sock, []).patches
    expect patches.any(patch => patch.part == :heel) and patches.any(patch => patch.part == :toe)
    for patch in patches {
      expect socks.count(other => other.part_at(patch.center) is not none) == 1
    }
  }
}
