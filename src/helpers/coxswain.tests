// A coxswain for tests, who holds the launch level with the hatch at a chosen gap.
import ../launch
import ../passage { Order, Passage }
import ../ship { Ship }

// He looks at the gauges every 0.4 seconds.
const steps_between_looks = 20

// A passage that's 40 seconds old, by when the launch has settled by the hatch.
pub fn on_station(mail_ship: Ship, seed: u64, gap: F64 = 2.0) -> Passage {
  var trip = Passage.new(mail_ship, seed)
  while trip.steps < 2000 { hold_station(edit trip, gap) }
  trip
}

// Steers, and moves the passage on by one step.
pub fn hold_station(edit trip: Passage, gap: F64) {
  steer(edit trip, gap)
  trip.advance()
}

pub fn steer(edit trip: Passage, gap: F64) {
  for order in orders(trip, gap) { trip.give(order) }
}

// At each look he presses at most one key for the engine and one for the rudder, and none between.
pub fn orders(trip: Passage, gap: F64) -> List<Order> {
  if trip.steps % steps_between_looks != 0 { return [] }
  boat = trip.launch
  speed = trip.ship.speed() + (0.3 * trip.distance_to_hatch()).clamp(-3.5, 3.5) - 0.7 * trip.pace()
  engine = speed / launch.steady_speed(1.0) - F64(boat.engine.order)
  rudder = (gap - boat.gap) - 2.0 * boat.drift - 3.3 * trip.push() - F64(boat.rudder.order)
  var pressed = List<Order>()
  if engine.abs() > 0.6 {
    pressed.push(if engine > 0.0 { :faster } else { :slower })
  }

  if rudder.abs() > 0.6 {
    pressed.push(if rudder > 0.0 { :steer_out } else { :steer_in })
  }

  pressed
}
