import ./helpers/coxswain

// Lets the Petrel come up until its hatch is level with a launch that has steered in.
fn level_with_hatch() -> Passage {
  var trip = Passage.new(:petrel, 1)
  trip.give(:steer_in)
  trip.give(:steer_in)
  while trip.refusal() is not none and not trip.is_over() { trip.advance() }
  trip
}

test "the hatch and the launch are drawn at their real heights" {
  trip = level_with_hatch()
  scene = Scene.new(trip, 0.1)
  Decks { launch: boat, hatch } = trip.decks()
  expect scene.ink_at(-1.0, hatch.at.up + 0.05) == :lamp
  expect scene.ink_at(-1.0, hatch.at.up - 0.05) == :plating
  expect scene.ink_at(boat.at.out, boat.at.up - 0.05) == :launch
  expect scene.ink_at(boat.at.out, boat.at.up + 0.05) == :sky
}

test "there's no hull to see from ahead of the ship" {
  expect Scene.new(Passage.new(:petrel, 1), 0.1).ink_at(-1.0, 3.5) == :sky
}

test "the dotted path is the one that the sack then flies" {
  var trip = level_with_hatch()
  promised = Scene.new(trip, 0.1).path[1]
  trip.give(:toss)
  for _ in 0..13 { trip.advance() }
  scene = Scene.new(trip, 0.1)
  expect scene.sack is some(at) and is_near(at, promised.out, promised.up, 1e-6)
  expect scene.path.is_empty() and scene.ink_at(promised.out, promised.up) == :sack
}

test "a spilled sack still makes its splash when another lands in the same step" {
  var trip = coxswain.on_station(:petrel, 0)
  for _ in 0..6 { trip.give(:steer_in) }
  for step in 0..140 {
    if step == 105 { trip.give(:toss) }
    trip.advance()
  }

  expect trip.mail.sacks[0].is_exchanged() and trip.mail.sacks[10].place is :water
  expect Scene.new(trip, 0.1).splashes.size == 1
}
