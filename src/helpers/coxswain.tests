// A coxswain for tests, who holds the launch level with the hatch at a chosen gap.
import ../launch
import ../passage { Order, Passage }

pub fn steer(edit trip: Passage, gap: F64) {
  for order in orders(trip, gap) { trip.give(order) }
}

// Presses at most one key for the engine and one for the rudder.
pub fn orders(trip: Passage, gap: F64) -> List<Order> {
  boat = trip.launch
  speed = trip.ship.speed() + (0.3 * trip.distance_to_hatch()).clamp(-3.5, 3.5) - 0.7 * trip.pace()
  engine = speed / launch.steady_speed(1.0) - F64(boat.engine.order)
  rudder = (gap - boat.gap) - 2.0 * boat.drift - 3.3 * trip.push() - F64(boat.rudder.order)
  var pressed = List<Order>()
  if engine.abs() > 0.6 {
    pressed.push(if engine > 0.0 { :faster } else { :slower })
  }

  if rudder.abs() > 0.6 {
    pressed.push(if rudder > 0.0 { :steer_out } else { :steer_in })
  }

  pressed
}
