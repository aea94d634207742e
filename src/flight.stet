// A sack in the air, from the hands that swing it to wherever it comes down.
import ./decks { Decks, Vessel }
import ./launch
import ./motion { Body, Vector, step }

const gravity = 9.81

// A sack leaves the thrower's hands this far above the deck.
const hand_height = 1.0

// A sack that's further than this below the launch's deck has gone down beside it, and not onto it.
const deck_depth = 0.35

// How fast a sack comes back off the ship's plating, in meters a second.
const rebound = 0.6

pub type Landing = aboard(Vessel) | water

// Returns the sack as it leaves the thrower's hands.
//
// The thrower aims at where the other deck is now, with a swing that would be perfect if both
// vessels stood still. But the sack also takes the velocity of the deck that it leaves, and the
// other deck moves on. Allowing for those two is the player's job.
pub fn release(from: Vessel, now: Decks) -> Body {
  // It starts a meter above the thrower's deck.
  spec deck = if from is :launch { now.launch } else { now.hatch }
  claim if is_ordinary(deck) {
    result.at.along == deck.at.along
      and result.at.out == deck.at.out
      and result.at.up == deck.at.up + 1.0
  }

  claim if decks.is_afloat(now) and is_in_reach(now) { is_tossed(result) }

  thrower = now.of(from)
  hands = thrower.at.plus(Vector { up: hand_height })
  target = match from {
    :launch => now.hatch.at.plus(Vector { up: decks.hatch_height / 2.0 })
    :ship => now.launch.at
  }

  Body { at: hands, velocity: thrower.velocity.plus(swing(target.minus(hands))) }
}

// A sack takes all of the motion of the deck that it leaves, and none of the other's.
pub proof fn sack_takes_the_throwers_motion(from: Vessel, now: Decks) {
  require is_ordinary(now.launch), is_ordinary(now.hatch)

  spec still = Decks { launch: Body { at: now.launch.at }, hatch: Body { at: now.hatch.at } }
  spec from_rest = release(from, still).velocity
  spec deck = if from is :launch { now.launch.velocity } else { now.hatch.velocity }
  spec sack = release(from, now).velocity
  claim (sack.along - from_rest.along - deck.along).abs() < 1e-9
  claim (sack.out - from_rest.out - deck.out).abs() < 1e-9
  claim (sack.up - from_rest.up - deck.up).abs() < 1e-9

  // The swing is a number of modest size, so adding to it loses almost nothing to rounding.
  prove from_rest.up.abs() <= 1001.0
}

// Returns the velocity that carries a sack this far. A longer throw stays up for longer.
fn swing(distance: Vector) -> Vector {
  claim if distance.out.abs() <= 300.0 and distance.up.abs() <= 300.0 { result.up.abs() <= 1000.0 }

  // These are the steepest swings up to the hatch and down from it.
  spec is_near = 0.75 <= distance.out.abs() <= 6.76
  claim if is_near and -5.4 <= distance.up <= 4.33 { -4.0 <= result.up <= 9.47 }
  claim if is_near and -5.4 <= distance.up <= 0.0 { result.up <= 5.8 }

  seconds = 0.7 + 0.07 * distance.out.abs()
  distance.times(1.0 / seconds).plus(Vector { up: gravity * seconds / 2.0 })
}

// Returns the sack after it has fallen freely for this long.
pub fn coast(sack: Body, seconds: F64) -> Body {
  // Nothing but gravity acts on it.
  claim if is_ordinary(sack) and 0.0 <= seconds <= 2.0 {
    Body { at, velocity } = sack
    (result.at.along - (at.along + velocity.along * seconds)).abs() < 1e-9
      and (result.at.out - (at.out + velocity.out * seconds)).abs() < 1e-9
      and (result.at.up - (at.up + velocity.up * seconds - 4.905 * seconds * seconds)).abs() < 1e-9
      and result.velocity.along == velocity.along
      and result.velocity.out == velocity.out
      and result.velocity.up == velocity.up - 9.81 * seconds
  }

  velocity = sack.velocity.minus(Vector { up: gravity * seconds })
  Body { at: sack.at.plus(sack.velocity.plus(velocity).times(seconds / 2.0)), velocity }
}

// Moves the sack on by one step, and returns where it has landed, or none if it's still in the air.
// `now` is the decks at the end of that step.
pub fn advance(edit sack: Body, now: Decks) -> Landing? {
  // A sack is taken aboard only where the deck is at that moment, and is soaked only in the sea.
  claim (result == some(:aboard(:ship))) == is_in_hatch(coast(old sack, step).at, now.hatch.at)
  claim if result == some(:aboard(:launch)) { is_on_deck(sack.at, now.launch.at) }
  claim if result == some(:water) { sack.at.up <= now.sea() }

  // It doesn't fall through the launch's deck, or fly on under the water.
  claim if is_on_deck(sack.at, now.launch.at) { result is some(:aboard(_)) }
  claim if sack.at.up <= now.sea() { result is not none }

  claim result == landing_of(old sack, now)
  claim if result != some(:aboard(:ship)) { identical(sack, flown(old sack)) }
  claim if result is none and is_tossed(old sack) and decks.is_afloat(now) { is_tossed(sack) }

  sack = coast(sack, step)
  if sack.at.out < 0.0 {
    from_sill = sack.at.minus(now.hatch.at)
    is_level = from_sill.along.abs() <= decks.hatch_half_width
    if is_level and 0.0 <= from_sill.up <= decks.hatch_height { return :aboard(:ship) }
    sack.at.out = 0.0
    sack.velocity.out = rebound
  }

  from_deck = sack.at.minus(now.launch.at)
  is_over_deck =
    from_deck.along.abs() <= launch.half_length and from_deck.out.abs() <= launch.half_beam
  if is_over_deck and -deck_depth <= from_deck.up <= 0.0 { return :aboard(:launch) }
  if sack.at.up <= now.sea() { :water } else { none }
}

// Where the next step brings this sack down, if it does.
pub spec fn landing_of(sack: Body, now: Decks) -> Landing? {
  if is_in_hatch(coast(sack, step).at, now.hatch.at) { return :aboard(:ship) }
  if is_on_deck(flown(sack).at, now.launch.at) { return :aboard(:launch) }
  if flown(sack).at.up <= now.launch.at.up - 0.6 { :water } else { none }
}

// The sack a step later, unless the hatch takes it. It falls freely, or comes back off the plating.
pub spec fn flown(sack: Body) -> Body {
  free = coast(sack, step)
  if not (free.at.out < 0.0) { return free }
  Body { at: Vector { ..free.at, out: 0.0 }, velocity: Vector { ..free.velocity, out: 0.6 } }
}

// Says that a sack is above the deepest trough, and has no more energy in its rise and fall than
// the hardest toss gives it. The middle term shrinks at each step by more than rounding can add.
pub spec fn is_tossed(sack: Body) -> Bool {
  height = sack.at.up
  rate = sack.velocity.up
  -1.5 <= height <= 11.0
    and rate.abs() <= 15.5
    and rate * rate + 0.01 * rate + 19.62 * height <= 202.0
}

spec fn is_in_reach(now: Decks) -> Bool {
  0.75 <= now.launch.at.out <= 6.76 and now.hatch.at.out == 0.0
}

// Says that a sack was above the launch's deck, and a step later is straight under it or on it,
// however far down.
pub spec fn reaches_deck(sack: Body, before: Decks, now: Decks) -> Bool {
  at = flown(sack).at
  deck = now.launch.at
  sack.at.up > before.launch.at.up
    and at.up <= deck.up
    and (at.along - deck.along).abs() <= 4.0
    and (at.out - deck.out).abs() <= 0.75
}

// A sack is only looked at once a step, but it never falls far enough in one to miss the deck. How
// far the deck rises to meet it depends on `sin`, so the 5 cm is only tested.
pub proof fn never_skips_the_deck(sack: Body, before: Decks, now: Decks) {
  require is_tossed(sack), decks.is_afloat(before), decks.is_afloat(now)

  claim if reaches_deck(sack, before, now) and now.launch.at.up <= before.launch.at.up + 0.05 {
    landing_of(sack, now) is some(:aboard(_))
  }

  prove if sack.at.up >= -0.81 { flown(sack).at.up >= sack.at.up - 0.299 }
}

// The hatch is 5 m wide and 1.9 m high.
spec fn is_in_hatch(sack: Vector, sill: Vector) -> Bool {
  sack.out < 0.0 and (sack.along - sill.along).abs() <= 2.5 and 0.0 <= sack.up - sill.up <= 1.9
}

// The launch's deck is 8 m long and 1.5 m wide.
spec fn is_on_deck(sack: Vector, deck: Vector) -> Bool {
  (sack.along - deck.along).abs() <= 4.0
    and (sack.out - deck.out).abs() <= 0.75
    and -0.35 <= sack.up - deck.up <= 0.0
}

// Says that a body is within 100 m of midships and 100 m/s of the ship's motion, in each direction.
// That's all that a toss comes near, and it keeps rounding small.
spec fn is_ordinary(body: Body) -> Bool { is_small(body.at) and is_small(body.velocity) }

spec fn is_small(vector: Vector) -> Bool {
  vector.along.abs() <= 100.0 and vector.out.abs() <= 100.0 and vector.up.abs() <= 100.0
}
