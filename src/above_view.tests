// How far out the launch's near side is drawn, at this distance forward of its middle.
fn drawn_side(boat: Launch, forward: F64) -> F64 {
  var out = -5.0
  while launch_ink(boat, boat.along + forward, out) is none { out += 0.01 }
  out
}

test "the launch points the way that it's sheering, in open water and against the hull" {
  var boat = Launch.new(0.0, 6.0, 11), slants = Set<(Bool, Bool)>()
  boat.order_rudder(-6)
  for _ in 0..500 {
    _ = boat.advance(Ship.petrel.speed())
    if boat.drift.abs() < 0.2 { continue }
    slant = drawn_side(boat, 3.9) - drawn_side(boat, -3.9)
    expect slant / boat.drift > 0.25
    slants.add((slant > 0.0, boat.gap < 0.1))
  }

  expect slants.size == 4
}
