// A sack in the air, from the hands that swing it to wherever it comes down.
import ./decks { Decks, Vessel }
import ./launch
import ./motion { Body, Vector, step }

const gravity = 9.81

// A sack leaves the thrower's hands this far above the deck.
const hand_height = 1.0

// How fast a sack comes back off the ship's plating, in meters a second.
const rebound = 0.6

pub type Landing = aboard(Vessel) | water

// Returns the sack as it leaves the thrower's hands.
//
// The thrower aims at where the other deck is now, with a swing that would be perfect if both
// vessels stood still. But the sack also takes the velocity of the deck that it leaves, and the
// other deck moves on. Allowing for those two is the player's job.
pub fn release(from: Vessel, now: Decks) -> Body {
  // It starts a meter above the thrower's deck.
  spec deck = if from is :launch { now.launch } else { now.hatch }
  claim if is_ordinary(deck) {
    result.at.along == deck.at.along
      and result.at.out == deck.at.out
      and result.at.up == deck.at.up + 1.0
  }

  thrower = now.of(from)
  hands = thrower.at.plus(Vector { up: hand_height })
  target = match from {
    :launch => now.hatch.at.plus(Vector { up: decks.hatch_height / 2.0 })
    :ship => now.launch.at
  }

  Body { at: hands, velocity: thrower.velocity.plus(swing(target.minus(hands))) }
}

// A sack takes all of the motion of the deck that it leaves, and none of the other's.
pub proof fn sack_takes_the_throwers_motion(from: Vessel, now: Decks) {
  require is_ordinary(now.launch), is_ordinary(now.hatch)

  spec still = Decks { launch: Body { at: now.launch.at }, hatch: Body { at: now.hatch.at } }
  spec from_rest = release(from, still).velocity
  spec deck = if from is :launch { now.launch.velocity } else { now.hatch.velocity }
  spec sack = release(from, now).velocity
  claim (sack.along - from_rest.along - deck.along).abs() < 1e-9
  claim (sack.out - from_rest.out - deck.out).abs() < 1e-9
  claim (sack.up - from_rest.up - deck.up).abs() < 1e-9

  // The swing is a number of modest size, so adding to it loses almost nothing to rounding.
  prove from_rest.up.abs() <= 1001.0
}

// Returns the velocity that carries a sack this far. A longer throw stays up for longer.
fn swing(distance: Vector) -> Vector {
  claim if distance.out.abs() <= 300.0 and distance.up.abs() <= 300.0 { result.up.abs() <= 1000.0 }

  seconds = 0.7 + 0.07 * distance.out.abs()
  distance.times(1.0 / seconds).plus(Vector { up: gravity * seconds / 2.0 })
}

// Returns the sack after it has fallen freely for this long.
pub fn coast(sack: Body, seconds: F64) -> Body {
  // Nothing but gravity acts on it.
  claim if is_ordinary(sack) and 0.0 <= seconds <= 2.0 {
    Body { at, velocity } = sack
    (result.at.along - (at.along + velocity.along * seconds)).abs() < 1e-9
      and (result.at.out - (at.out + velocity.out * seconds)).abs() < 1e-9
      and (result.at.up - (at.up + velocity.up * seconds - 4.905 * seconds * seconds)).abs() < 1e-9
      and result.velocity.along == velocity.along
      and result.velocity.out == velocity.out
      and result.velocity.up == velocity.up - 9.81 * seconds
  }

  velocity = sack.velocity.minus(Vector { up: gravity * seconds })
  Body { at: sack.at.plus(sack.velocity.plus(velocity).times(seconds / 2.0)), velocity }
}

// Moves the sack on by one step, and returns where it has landed, or none if it's still in the air.
// `before` and `now` are the decks at the start and the end of that step.
pub fn advance(edit sack: Body, before: Decks, now: Decks) -> Landing? {
  claim result == landing_of(old sack, before, now)
  claim if result != some(:aboard(:ship)) { identical(sack, flown(old sack)) }

  // It gets into the launch only from above the deck.
  claim if result == some(:aboard(:launch)) { (old sack).at.up > before.launch.at.up }

  // A sack is soaked only in the sea, and doesn't fly on under it.
  claim if result == some(:water) { sack.at.up <= now.sea() }
  claim if sack.at.up <= now.sea() { result is not none }

  start = sack.at
  sack = coast(sack, step)
  if sack.at.out < 0.0 {
    if enters_hatch(start.minus(before.hatch.at), sack.at.minus(now.hatch.at)) {
      return :aboard(:ship)
    }

    sack.at.out = 0.0
    sack.velocity.out = rebound
  }

  if meets_deck(start.minus(before.launch.at), sack.at.minus(now.launch.at)) {
    return :aboard(:launch)
  }

  if sack.at.up <= now.sea() { :water } else { none }
}

// Says whether a sack that moves between these points, which are measured from the sill, passes
// through the hatch.
fn enters_hatch(from: Vector, to: Vector) -> Bool {
  // The hatch is 5 m wide and 1.9 m high.
  claim if result { from.out >= 0.0 > to.out }
  claim if from.out >= 0.0 > to.out {
    at = crossing(from, to, from.out, -to.out)
    result == (at.along.abs() <= 2.5 and 0.0 <= at.up <= 1.9)
  }

  if not (from.out >= 0.0 > to.out) { return false }
  spot = crossing(from, to, from.out, -to.out)
  spot.along.abs() <= decks.hatch_half_width and 0.0 <= spot.up <= decks.hatch_height
}

// Says whether a sack that moves between these points, which are measured from the middle of the
// launch's deck, comes down on it.
fn meets_deck(from: Vector, to: Vector) -> Bool {
  // The deck is 8 m long and 1.5 m wide, and no sack falls too fast for it.
  claim if result { from.up > 0.0 >= to.up }
  claim if from.up > 0.0 >= to.up {
    at = crossing(from, to, from.up, -to.up)
    result == (at.along.abs() <= 4.0 and at.out.abs() <= 0.75)
  }

  if not (from.up > 0.0 >= to.up) { return false }
  spot = crossing(from, to, from.up, -to.up)
  spot.along.abs() <= launch.half_length and spot.out.abs() <= launch.half_beam
}

// Returns where the line between two points crosses a plane, which has the first one `ahead` meters
// in front of it, and the second `behind` meters behind it.
fn crossing(from: Vector, to: Vector, ahead: F64, behind: F64) -> Vector {
  // It divides the line in the same proportion as the plane does.
  claim if is_small(from)
      and is_small(to)
      and 0.0 <= ahead <= 100.0
      and 0.0 <= behind <= 100.0
      and ahead + behind >= 1e-6 {
    ((result.along - from.along) * behind - (to.along - result.along) * ahead).abs() < 1e-9
      and ((result.out - from.out) * behind - (to.out - result.out) * ahead).abs() < 1e-9
      and ((result.up - from.up) * behind - (to.up - result.up) * ahead).abs() < 1e-9
  }

  from.plus(to.minus(from).times(ahead / (ahead + behind)))
}

// Where the next step brings this sack down, if it does.
pub spec fn landing_of(sack: Body, before: Decks, now: Decks) -> Landing? {
  free = coast(sack, step).at
  if free.out < 0.0 and enters_hatch(sack.at.minus(before.hatch.at), free.minus(now.hatch.at)) {
    return :aboard(:ship)
  }

  end = flown(sack).at
  if meets_deck(sack.at.minus(before.launch.at), end.minus(now.launch.at)) {
    return :aboard(:launch)
  }

  if end.up <= now.launch.at.up - 0.6 { :water } else { none }
}

// The sack a step later, unless the hatch takes it. It falls freely, or comes back off the plating.
pub spec fn flown(sack: Body) -> Body {
  free = coast(sack, step)
  if not (free.at.out < 0.0) { return free }
  Body { at: Vector { ..free.at, out: 0.0 }, velocity: Vector { ..free.velocity, out: 0.6 } }
}

// Says that a body is within 100 m of midships and 100 m/s of the ship's motion, in each direction.
// That's all that a toss comes near, and it keeps rounding small.
spec fn is_ordinary(body: Body) -> Bool { is_small(body.at) and is_small(body.velocity) }

spec fn is_small(vector: Vector) -> Bool {
  vector.along.abs() <= 100.0 and vector.out.abs() <= 100.0 and vector.up.abs() <= 100.0
}
