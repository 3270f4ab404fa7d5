// Finds the route by which a radio's sound loses least. A corner's loss depends on where the sound
// came from, so the search keeps a best route for each leg, and not for each stop.
import ./soundscape { Leg, Soundscape, Stop, carries_as_well, step_loses_no_more }

// `route` has the stops that the sound passes after the radio, and `loss` is all that it has lost.
pub data Path { route: List<Int>, loss: Int }

spec fn last_leg(route: [Int]) -> Leg {
  Leg { start: route.get(route.size - 2) else 0, end: route.last() else 0 }
}

// What a route loses up to its last stop, or none if sound can't go that way.
spec fn loss_along(scape: Soundscape, route: [Int]) -> Int? {
  last = route.last() else return 0
  earlier = route[..route.size - 1]
  (try loss_along(scape, earlier))
    + (try scape.step_loss(last_leg(earlier), try scape.stops.get(last)))
}

spec fn loss_to_phone(scape: Soundscape, route: [Int], phone: Stop) -> Int? {
  (try loss_along(scape, route)) + (try scape.step_loss(last_leg(route), phone))
}

// The path is a real one, and no route of any length loses less. It's none only if there's no
// route.
pub spec fn loses_least(found: Path?, scape: Soundscape, phone: Stop) -> Bool {
  is_real = if found is some(path) {
    loss_to_phone(scape, path.route, phone) == path.loss
  } else {
    true
  }

  is_real and every route: List<Int> {
    if loss_to_phone(scape, route, phone) is some(loss) { is_within(found, loss) }
  }
}

spec fn is_within(found: Path?, loss: Int) -> Bool { found is some(path) and path.loss <= loss }

// Going on from this leg wouldn't improve on any path that's known.
spec fn is_settled(
  scape: Soundscape,
  best: Map<Leg, Path>,
  leg: Leg,
  loss: Int,
  stops: Int,
) -> Bool {
  every next in 0..min(stops, scape.stops.size) {
    if scape.step_loss(leg, scape.stops[next]) is some(step) {
      is_within(best.get(Leg { start: leg.end, end: next }), loss + step)
    }
  }
}

const at_radio = Leg { start: 0, end: 0 }

// The search has begun at the radio, and each of its paths loses what it says.
spec fn are_real(scape: Soundscape, best: Map<Leg, Path>) -> Bool {
  is_within(best.get(at_radio), 0) and every leg, path in best {
    last_leg(path.route) == leg and loss_along(scape, path.route) == path.loss
  }
}

// One radio's sound, followed to every doorway that it reaches.
pub type Spread { pub readonly scape: Soundscape, best: Map<Leg, Path> }
  claim are_real(@scape, @best)
  claim every leg, path in @best { is_settled(@scape, @best, leg, path.loss, @scape.stops.size) }

pub fn Spread.new(take scape: Soundscape) -> Spread {
  claim identical(result.scape, scape)

  var best = Map<Leg, Path>()
  best[at_radio] = Path { route: [], loss: 0 }
  var pending: List<Leg> = [at_radio]
  while pending.pop() is some(leg) {
    invariant are_real(scape, best)
    invariant every other, held in best {
      pending.has(other) or is_settled(scape, best, other, held.loss, scape.stops.size)
    }

    path = copy best.get(leg) else panic("a pending leg has a path")
    for next, stop in scape.stops {
      invariant are_real(scape, best) and best.get(leg) == path
      invariant is_settled(scape, best, leg, path.loss, next)
      invariant every other, held in best {
        other == leg
          or pending.has(other)
          or is_settled(scape, best, other, held.loss, scape.stops.size)
      }

      step = scape.step_loss(leg, stop) else continue
      onward = Leg { start: leg.end, end: next }
      if best.get(onward) is some(known) and known.loss <= path.loss + step { continue }
      best[onward] = Path { route: path.route + [next], loss: path.loss + step }
      pending.push(onward)
    }
  }

  Spread { scape, best }
}

pub fn Spread.path_to(self, phone: Stop) -> Path? {
  claim loses_least(result, @scape, phone)

  var found: Path? = none
  for leg, path in @best {
    invariant if found is some(held) { loss_to_phone(@scape, held.route, phone) == held.loss }
    invariant every other, held in @best {
      if not _rest.has(other) and @scape.step_loss(other, phone) is some(last) {
        is_within(found, held.loss + last)
      }
    }

    step = @scape.step_loss(leg, phone) else continue
    if found is some(known) and known.loss <= path.loss + step { continue }
    found = Path { route: path.route, loss: path.loss + step }
  }

  // Every leg is settled, so by induction on its length, no route beats the best for its last leg.
  prove every route: List<Int> {
    if loss_along(@scape, route) is some(loss) { is_within(@best.get(last_leg(route)), loss) }
  }

  found
}

// Any route that sound took before is still there, and loses no more, so nor does the best one.
pub proof fn best_path_loses_no_more(
  scape: Soundscape,
  other: Soundscape,
  phone: Stop,
  found: Path?,
  other_path: Path,
) {
  require carries_as_well(scape, other), phone.loss == 0.0
  require loses_least(found, scape, phone), loses_least(other_path, other, phone)
  claim found is some(path) and path.loss <= other_path.loss

  route_loses_no_more(scape, other, other_path.route)

  // The same goes for its last step, to the phone.
  step_loses_no_more(scape, other, last_leg(other_path.route), phone, phone)
}

proof fn route_loses_no_more(scape: Soundscape, other: Soundscape, route: [Int]) {
  require carries_as_well(scape, other)
  claim if loss_along(other, route) is some(more) {
    loss_along(scape, route) is some(less) and less <= more
  }

  if route.last() is some(last) and 0 <= last < scape.stops.size {
    earlier = route[..route.size - 1]
    route_loses_no_more(scape, other, earlier)
    step_loses_no_more(scape, other, last_leg(earlier), scape.stops[last], other.stops[last])
  }
}
