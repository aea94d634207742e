fn calm(gap: F64, boat: Vector = Vector {}, hatch: Vector = Vector {}) -> Decks {
  Decks {
    launch: Body {
      at: Vector { out: gap + launch.half_beam, up: launch.freeboard },
      velocity: boat,
    },
    hatch: Body { at: Vector { up: decks.sill }, velocity: hatch },
  }
}

// Each deck keeps the velocity that it starts with.
fn toss(from: Vessel, start: Decks) -> Landing {
  var sack = release(from, start), now = copy start
  for _ in 0..500 {
    before = copy now
    now.launch.at = now.launch.at.plus(now.launch.velocity.times(step))
    now.hatch.at = now.hatch.at.plus(now.hatch.velocity.times(step))
    if advance(edit sack, before, now) is some(landing) { return landing }
  }

  panic("the sack never came down")
}

test "between two still decks, every toss is caught" {
  gap = each(0.0, 1.0, 3.0, 7.0)
  expect toss(:launch, calm(gap)) == :aboard(:ship)
  expect toss(:ship, calm(gap)) == :aboard(:launch)
}

test "a toss is spoiled by the motion of either deck" {
  moving = Vector { up: each(-1.8, 1.8) }
  from = each(Vessel.all)
  expect toss(from, calm(5.0, boat: moving)) == :water
  expect toss(from, calm(5.0, hatch: moving)) == :water
}

test "the same motion spoils nothing if both decks share it" {
  moving = Vector { along: each(-3.0, 0.0, 3.0), up: each(-1.8, 1.8) }
  expect toss(:launch, calm(5.0, moving, moving)) == :aboard(:ship)
  expect toss(:ship, calm(5.0, moving, moving)) == :aboard(:launch)
}

test "a launch that's sheering off or racing past loses the sack" {
  moving = each(Vector { out: 2.5 }, Vector { along: 5.0 }, Vector { along: -5.0 })
  expect toss(each(Vessel.all), calm(5.0, boat: moving)) == :water
}

// Across 5 m of water a sack flies for 1.1 seconds, and the other deck moves on for that long.
test "a sack that comes down 3 cm inside the far edge of the deck is caught" {
  expect toss(:ship, calm(5.0, boat: Vector { out: -0.65 })) == :aboard(:launch)
}

test "a sack that falls 13 cm short of the deck doesn't get in through the launch's side" {
  expect toss(:ship, calm(5.0, boat: Vector { out: 0.8 })) == :water
}

test "a sack that clears the sill by 1 cm goes into the hatch" {
  expect toss(:launch, calm(5.0, hatch: Vector { up: 0.85 })) == :aboard(:ship)
}

test "a sack that hits the plating 2 cm above the hatch stays out" {
  expect toss(:launch, calm(5.0, hatch: Vector { up: -0.88 })) == :water
}

test "a sack that hits the plating can drop back into a launch that's close in" {
  expect toss(:launch, calm(0.1, boat: Vector { up: 2.0 })) == :aboard(:launch)
}

test "a sack follows a parabola" {
  var sack = Body { at: Vector { out: 20.0, up: 9.0 }, velocity: Vector { out: -3.0, up: 2.0 } }
  for _ in 0..50 { expect advance(edit sack, calm(1.0), calm(1.0)) is none }
  expect (sack.at.out - 17.0).abs() < 1e-9 and (sack.at.up - 6.095).abs() < 1e-9
}
