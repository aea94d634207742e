// The player's boat, and how it answers its engine, its rudder and the ship's wash.
import ./motion { step }
import ./ship { Ship, Speed }
import ./wash { Gap }

pub const half_length = 4.0
pub const half_beam = 0.75

// The height of the deck above the water.
pub const freeboard = 0.6

pub const full_ahead = 20
pub const full_rudder = 6

// In meters a second, at full ahead.
const top_speed = 11.5

// How many seconds the hull takes to settle to a new speed, or to lose a sideways drift.
const surge_lag = 2.5
const drift_lag = 1.5

// The sideways acceleration for each notch of rudder and each meter a second of speed.
const rudder_bite = 0.038

// The wash runs on a slant, so the bow also shoves the launch ahead, and the stern drags it aft.
const wash_slant = 0.2

// How fast the fenders throw the launch off the hull, in meters a second.
const rebound = 1.5

const notches_a_second = 3.0

pub type Notch = Int where -full_ahead <= it <= full_ahead

// The engine or the rudder: what the player has ordered, and how far the machinery has got.
pub type Control { pub readonly order: Notch, pub readonly actual: F64 }
  claim @actual.abs() <= 21.0

fn Control.at(notch: Notch) -> Control { Control { order: notch, actual: F64(notch) } }

fn Control.shift(edit self, notches: Int, lowest: Notch, highest: Notch) {
  @order = (@order + notches).clamp(lowest, highest)
}

fn Control.follow(edit self) {
  claim crept(old self, self)

  @actual += (F64(@order) - @actual).clamp(-notches_a_second * step, notches_a_second * step)
}

// Says that one step took a control toward its order, and by no more than a sixteenth of a notch.
spec fn crept(before: Control, after: Control) -> Bool {
  lag = (F64(before.order) - before.actual).abs()
  after.order == before.order
    and (after.actual - before.actual).abs() <= 0.0625
    and (F64(after.order) - after.actual).abs() <= max(lag - 0.05, 0.000001)
}

pub type Launch {
  pub readonly along: F64,
  pub readonly gap: Gap,
  // Through the water, and not relative to the ship.
  pub readonly speed: F64,
  // Sideways, and positive away from the ship, as the rudder is.
  pub readonly drift: F64 = 0.0,
  pub readonly engine: Control,
  pub readonly rudder: Control = Control.at(0),
}
  // The motion never runs away or stops being a number, which would take the gap with it.
  claim @speed.abs() <= 14.0 and @drift.abs() <= 25.0

// Returns a launch that's running straight and steady at this notch of the engine.
pub fn Launch.new(along: F64, gap: Gap, notch: Notch) -> Launch {
  Launch { along, gap, speed: steady_speed(F64(notch)), engine: Control.at(notch) }
}

// The speed that the launch settles to in open water.
pub fn steady_speed(notch: F64) -> F64 { top_speed * notch / F64(full_ahead) }

pub fn Launch.order_engine(edit self, notches: Int) {
  claim identical(@engine.actual, old @engine.actual)

  @engine.shift(notches, 0, full_ahead)
}

pub fn Launch.order_rudder(edit self, notches: Int) {
  claim identical(@rudder.actual, old @rudder.actual)

  @rudder.shift(notches, -full_rudder, full_rudder)
}

// Moves on by one step, and returns true if the launch struck the ship.
pub fn Launch.advance(edit self, ship_speed: Speed) -> Bool {
  claim crept(old @engine, @engine) and crept(old @rudder, @rudder)
  claim moved(old self, self, ship_speed)
  claim result == struck(old self, self, ship_speed)

  // The launch is never inside the hull, and it doesn't take a Gap's check to keep it out.
  claim never panics
  claim @gap >= 0.0

  @engine.follow()
  @rudder.follow()

  push = wash.push(@along, @gap, ship_speed)
  @speed += ((steady_speed(@engine.actual) - @speed) / surge_lag + wash_slant * push) * step
  prove @speed.abs() <= 14.0
  prove rudder_push(@rudder.actual, @speed).abs() <= 11.2
  @drift += (rudder_push(@rudder.actual, @speed) + push - @drift / drift_lag) * step
  prove @drift.abs() <= 25.0
  @along += (@speed - ship_speed) * step

  // The launch stops at the shoals on one side. On the other is the hull, or else the ship's track,
  // which the coxswain won't cross.
  gap = @gap + @drift * step
  @gap = gap.clamp(0.0, wash.widest_gap)
  has_struck = gap < 0.0 and @is_beside_hull()
  if gap != @gap {
    @drift = if has_struck { rebound } else { 0.0 }
  }

  has_struck
}

// Says that one step moved the launch by its own controls, and by the wash at the place where it
// was beside a ship of this speed.
pub spec fn moved(before: Launch, after: Launch, ship_speed: Speed) -> Bool {
  push = wash.push(before.along, before.gap, ship_speed)
  ahead = (11.5 * after.engine.actual / 20.0 - before.speed) / 2.5 + 0.2 * push
  drift = free_drift(before, after, ship_speed)
  gap = before.gap + drift * 0.02
  crept(before.engine, after.engine)
    and crept(before.rudder, after.rudder)
    and after.speed == before.speed + ahead * 0.02
    and identical(after.along, before.along + (after.speed - ship_speed) * 0.02)
    and if struck(before, after, ship_speed) {
      after.gap == 0.0 and after.drift == 1.5
    } else if gap < 0.0 {
      after.gap == 0.0 and after.drift == 0.0
    } else if gap > 13.0 {
      after.gap == 13.0 and after.drift == 0.0
    } else {
      after.gap == gap and after.drift == drift
    }
}

// Says that this step would have taken some of the launch into the ship's side.
pub spec fn struck(before: Launch, after: Launch, ship_speed: Speed) -> Bool {
  before.gap + free_drift(before, after, ship_speed) * 0.02 < 0.0 and -49.0 < after.along < 39.0
}

// The drift that a step would end with if nothing were in the way.
spec fn free_drift(before: Launch, after: Launch, ship_speed: Speed) -> F64 {
  push = wash.push(before.along, before.gap, ship_speed)
  before.drift + (0.038 * after.rudder.actual * after.speed + push - before.drift / 1.5) * 0.02
}

pub fn Launch.is_beside_hull(self) -> Bool {
  ship.stern - half_length < @along < ship.shoulder + half_length
}

// Says that the launch and its machinery are just as they were, whatever its orders are now.
pub spec fn stayed(before: Launch, after: Launch) -> Bool {
  identical(
    (after.along, after.gap, after.speed, after.drift, after.engine.actual, after.rudder.actual),
    (
      before.along,
      before.gap,
      before.speed,
      before.drift,
      before.engine.actual,
      before.rudder.actual,
    ),
  )
}

// A rudder only bites on water that's flowing past it.
fn rudder_push(notch: F64, speed: F64) -> F64 { rudder_bite * notch * speed }

// A launch that keeps up with the ship is never trapped against it.
pub proof fn full_rudder_beats_the_suction(mail_ship: Ship, along: F64, gap: Gap) {
  claim rudder_push(F64(full_rudder), mail_ship.speed()) + wash.push(along, gap, mail_ship.speed())
    > 0.1
}

// A launch that's running straight starts away from the bow, and toward the stern.
pub proof fn wash_moves_the_launch(before: Launch, after: Launch, mail_ship: Ship) {
  require moved(before, after, mail_ship.speed())
  require before.drift == 0.0, after.rudder.actual == 0.0, 0.1 <= before.gap <= 12.9

  claim if 10.0 <= before.along <= 45.0 { after.drift > 0.0 }
  claim if -45.0 <= before.along <= -10.0 { after.drift < 0.0 }
}
