import ./cloth { Cloth }
import ./gesture
import ./routing
import ./toasting
import ./verdict { stars_for }

table route_within_par(owner: Owner) -> Str {
  :pip     => "C1 D1 E2 F2 E3 F3 E4 E6 D6 E7 F6 F7 G6 H7 H6 I6 I5 J4 J2"
  :marge   => "A8 C6 D7 D6 E6 E4 D3 E3 E2 F3 G3 H2 H3 I3 F6 H6 I7 I6 J7 K7 L8"
  :biscuit => "F8 E8 D7 C8 C7 B6 C6 C3 D3 D2 E3 H3 I2 I3 J3 J7 K6 K7 J8 G8"
  :dev     => "A1 C1 C2 D2 E3 C3 D4 B6 C6 C7 D6 D7 F7 G6 F6 G5 G3 H3 I2 J3 I3 I4 J5 J7 K7 K8 L8"
  :noor    => "A8 C6 B6 B5 A4 B3 C3 C2 D2 D3 H3 H1 I2 I3 K3 I5 I6 H6 G7 G6 F6 E5 E7 D8"
  :sunny   => "A1 B2 B3 C2 D2 C3 G3 H4 H3 I2 K4 K5 I7 I6 G6 F5 F6 E6 D5 C6 C5 B6 C7 B7 A8"
  :otto    => "F4 E3 E1 F2 H2 H1 I1 J2 K1 K5 J5 I6 I7 H6 G7 C7 B8 B3 D5 D6 F6 G5"
  :boss    => "A4 B5 B6 C6 C8 D7 E7 D6 D3 C2 D2 D1 E1 F2 F5 G6 G7 I5 I3 H2 I1 I2 K4 K7 L8"
}

fn stars_along(owner: Owner, route: Str) -> Int? {
  load = load_of(owner)
  wire = try routing.led_along(load.bare_wire(), route)
  var go = try toasting.start(wire, load.rated_cm, load.socks)
  go.finish()
  stars_for(go, load.par_seconds)
}

test "every hint earns two stars, and every par can be met" {
  owner = each(Owner.all)
  expect stars_along(owner, load_of(owner).hint) == some(2)
  expect stars_along(owner, route_within_par(owner)) == some(3)
}

// Heat is added up in the wire's order, and Dev's hint has no second to spare.
test "a hand that traces a hint from either terminal lays just that wire, and earns two stars" {
  owner = each(Owner.all)
  bare = load_of(owner).bare_wire()
  hint = routing.led_along(bare, load_of(owner).hint) else panic("the hint is blocked")
  pegs = if each(false, true) { hint.pegs.reversed() } else { hint.pegs }
  var hand = gesture.press(bare, pegs[0].center()) else panic("nothing to press")
  for i in 1..pegs.size {
    for step in 1..=20 {
      hand.drag(pegs[i - 1].center().mix(pegs[i].center(), F64(step) / 20.0))
    }
  }

  expect hand.released().pegs == pegs
  expect stars_along(owner, routing.route_of(hand.released())) == some(2)
}

test "no load can be dried by going straight from one terminal to the other" {
  owner = each(Owner.all)
  load = load_of(owner)
  expect stars_along(owner, "{load.start.name()} {load.finish.name()}") == some(0)
}

test "every sock has a heel and a toe, and no two socks overlap" {
  socks = load_of(each(Owner.all)).socks
  for sock in socks {
    patches = Cloth(sock, []).patches
    expect patches.any(patch => patch.part == :heel) and patches.any(patch => patch.part == :toe)
    for patch in patches {
      expect socks.count(other => other.part_at(patch.center) is not none) == 1
    }
  }
}
