test "the ship reaches the headland on time, whatever the launch does" (orders: List<Order>) {
  var trip = Passage.new(:corinna)
  for order in orders { trip.give(order) }
  while not trip.is_over() { trip.advance() }

  // A kilometer at 15 knots.
  expect (trip.seconds() - 129.6).abs() < 0.1
}

test "a launch that's left alone is pushed off by the bow, and then left astern" {
  var trip = Passage.new(each(Ship.all))
  while trip.launch.along > 10.0 { trip.advance() }
  expect trip.launch.gap > 9.0
  while not trip.is_over() { trip.advance() }
  expect trip.launch.along < ship.stern
}
