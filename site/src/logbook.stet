// Keeps the player's progress in the browser.
import storage
import ./rules/loads { Owner, load_of }
import ./rules/progress { Progress, Score }
import ./rules/routing
import ./rules/toasting { Try }
import ./rules/verdict { stars_for }
import ./rules/wire { Wire }
import ./rules/wiring { Wiring }

live slot = storage.slot("sock-dryer", Progress {})

pub live saved = @slot.value
pub live last_served = Owner.from_name(@saved.serving) else Owner.pip

pub fn wiring_for(owner: Owner) -> Wiring { Wiring(owner, @saved.routes.get(owner.name) else "") }

pub fn note_serving(owner: Owner) { @slot.change(it => it.serving = owner.name) }

pub fn note_wire(owner: Owner, wire: Wire) {
  route = routing.route_of(wire)
  @slot.change(it => {
    it.serving = owner.name
    it.routes[owner.name] = copy route
  })
}

pub fn note_result(owner: Owner, this_try: Try) {
  proved require this_try.has_popped()

  score = Score {
    stars: stars_for(this_try, load_of(owner).par_seconds),
    seconds: this_try.seconds,
    route: routing.route_of(this_try.wire),
  }

  @slot.change(it => it.record(owner, score))
}
