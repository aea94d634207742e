// Returns how many times the launch struck the ship.
fn Launch.run(edit self, ship_speed: Speed, seconds: Int) -> Int {
  var strikes = 0
  for _ in 0..seconds * 50 {
    if @advance(ship_speed) { strikes += 1 }
  }

  strikes
}

fn keeping_pace(mail_ship: Ship, along: F64, gap: Gap) -> Launch {
  notch = (mail_ship.speed() / steady_speed(1.0)).round().to_int() else panic("it's a number")
  Launch.new(along, gap, notch)
}

test "the engine takes many seconds to bring the launch up to speed" {
  var boat = Launch.new(500.0, 6.0, 0)
  boat.order_engine(full_ahead)
  _ = boat.run(0.0, 2)
  expect 0.5 < boat.speed < 1.5
  _ = boat.run(0.0, 20)
  expect 11.4 < boat.speed <= 11.5
}

test "the rudder takes two seconds to go hard over, and the launch follows it" {
  var boat = Launch.new(500.0, 2.0, 12)
  boat.order_rudder(full_rudder)
  _ = boat.run(0.0, 1)
  expect (boat.rudder.actual - 3.0).abs() < 1e-9 and 2.0 < boat.gap < 2.2
  _ = boat.run(0.0, 3)
  expect boat.rudder.actual == 6.0 and boat.gap > 5.0
}

test "the rudder does nothing for a launch that has stopped" {
  var boat = Launch.new(500.0, 6.0, 0)
  boat.order_rudder(-full_rudder)
  _ = boat.run(0.0, 10)
  expect boat.gap == 6.0
}

test "orders stop at the ends of the controls" {
  var boat = Launch.new(0.0, 6.0, 10)
  boat.order_engine(99)
  boat.order_rudder(-99)
  expect boat.engine.order == 20 and boat.rudder.order == -6
  boat.order_engine(-99)
  boat.order_rudder(99)
  expect boat.engine.order == 0 and boat.rudder.order == 6
}

test "left alone, a launch is pushed off the bow and sucked onto the stern" {
  mail_ship = each(Ship.all)
  var forward = keeping_pace(mail_ship, 30.0, 3.0), aft = keeping_pace(mail_ship, -25.0, 3.0)
  expect forward.run(mail_ship.speed(), 8) == 0 and forward.gap > 6.0
  expect aft.run(mail_ship.speed(), 8) > 0
}

test "full rudder gets clear from anywhere along the hull" {
  mail_ship = each(Ship.all)
  for along in -45..=45 by 5 {
    var boat = keeping_pace(mail_ship, F64(along), 0.0)
    boat.order_rudder(full_rudder)
    _ = boat.run(mail_ship.speed(), 15)
    expect boat.gap > 6.0
  }
}

type Along = Int where -45 <= it <= 45
type Turn = Int where -12 <= it <= 12
type Seconds = Int where 1 <= it <= 5

test "full rudder gets clear, however the launch was steered before" (
  mail_ship: Ship,
  along: Along,
  gap: Gap,
  turns: List<(Turn, Seconds)>,
) {
  var boat = keeping_pace(mail_ship, F64(along), gap)
  for (notches, seconds) in turns {
    boat.order_rudder(notches)
    _ = boat.run(mail_ship.speed(), seconds)
  }

  // The rudder may have to come all the way over, and until it has, the launch can still strike.
  boat.order_rudder(2 * full_rudder)
  _ = boat.run(mail_ship.speed(), 6)
  expect boat.run(mail_ship.speed(), 12) == 0 and boat.gap > 6.0
}

test "steering into the hull is a strike, and the launch rebounds" {
  var boat = Launch.new(0.0, 1.0, 11)
  boat.order_rudder(-full_rudder)
  while not boat.advance(6.4) {}
  expect boat.gap == 0.0 and boat.drift == 1.5
}

test "the shoals and the ship's track stop the launch without a strike" {
  var boat = Launch.new(100.0, 6.0, 20)
  (notches, gap) = each((-6, 0.0), (6, 13.0))
  boat.order_rudder(notches)
  expect boat.run(6.4, 10) == 0 and boat.gap == gap
}
