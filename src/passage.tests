test "the ship reaches the headland on time, whatever the launch does" (orders: List<Order>) {
  var trip = Passage.new(:corinna, 0)
  for order in orders { trip.give(order) }
  while not trip.is_over() { trip.advance() }

  // A kilometer at 15 knots.
  expect (trip.seconds() - 129.6).abs() < 0.1
}

test "a launch that's left alone is pushed off by the bow, and then left astern" {
  var trip = Passage.new(each(Ship.all), 0)
  while trip.launch.along > 10.0 { trip.advance() }
  expect trip.launch.gap > 9.0
  while not trip.is_over() { trip.advance() }
  expect trip.launch.along < ship.stern
}

test "each deck really moves at the velocity that it reports" (mail_ship: Ship, seed: u64) {
  var trip = Passage.new(mail_ship, seed)
  for _ in 0..300 {
    before = trip.decks()
    trip.advance()
    for vessel in decks.Vessel.all {
      now = trip.decks().of(vessel)
      error = now.at.minus(before.of(vessel).at).times(1.0 / motion.step).minus(now.velocity)
      expect error.along.abs() + error.out.abs() + error.up.abs() < 0.04
    }
  }
}

test "both decks rise and fall, and the sea never reaches the hatch" (mail_ship: Ship, seed: u64) {
  var trip = Passage.new(mail_ship, seed), bobs = List<F64>(), rolls = List<F64>()
  for _ in 0..700 {
    trip.advance()
    now = trip.decks()
    expect now.sea() < now.hatch.at.up
    bobs.push(now.sea())
    rolls.push(now.hatch.at.up - decks.sill)
  }

  for heights in [bobs, rolls] {
    expect heights.any(h => h > 0.4) and heights.any(h => h < -0.4)
  }
}
