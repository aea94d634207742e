import ./helpers/tosses { let_land, toss_and_land }

test "the ship reaches the headland on time, whatever the launch does" (orders: List<Order>) {
  var trip = Passage.new(:corinna, 0)
  for order in orders { trip.give(order) }
  while not trip.is_over() { trip.advance() }

  // A kilometer at 15 knots.
  expect (trip.seconds() - 129.6).abs() < 0.1
}

test "a launch that's left alone is pushed off by the bow, and then left astern" {
  var trip = Passage.new(each(Ship.all), 0)
  while trip.launch.along > 10.0 { trip.advance() }
  expect trip.launch.gap > 9.0
  while not trip.is_over() { trip.advance() }
  expect trip.launch.along < ship.stern
}

test "each deck really moves at the velocity that it reports" (mail_ship: Ship, seed: u64) {
  var trip = Passage.new(mail_ship, seed)
  for _ in 0..300 {
    before = trip.decks()
    trip.advance()
    for vessel in decks.Vessel.all {
      now = trip.decks().of(vessel)
      was = before.of(vessel)
      moved = now.at.minus(was.at).times(1.0 / motion.step)
      expect (moved.along - now.velocity.along).abs() + (moved.out - now.velocity.out).abs() < 1e-9
      expect (moved.up - (was.velocity.up + now.velocity.up) / 2.0).abs() < 0.001
    }
  }
}

test "both decks rise and fall, and the sea never reaches the hatch" (mail_ship: Ship, seed: u64) {
  var trip = Passage.new(mail_ship, seed), bobs = List<F64>(), rolls = List<F64>()
  for _ in 0..700 {
    trip.advance()
    now = trip.decks()
    expect now.sea() < now.hatch.at.up
    bobs.push(now.sea())
    rolls.push(now.hatch.at.up - decks.sill)
  }

  for heights in [bobs, rolls] {
    expect heights.any(h => h > 0.4) and heights.any(h => h < -0.4)
  }
}

// A launch that's keeping pace with the Petrel, this far ahead of its hatch.
fn alongside(ahead: F64 = 0.0, gap: wash.Gap = 4.0, seed: u64 = 0) -> Passage {
  Passage { ..Passage.new(:petrel, seed), launch: Launch.new(Ship.petrel.hatch + ahead, gap, 11) }
}

fn Passage.run(edit self, steps: Int) {
  for _ in 0..steps { @advance() }
}

fn Passage.soaked(self) -> Int { @mail.sacks.count(sack => sack.place is :water) }

test "a toss is refused unless the launch is level with the hatch, and close" {
  expect alongside(ahead: each(-4.0, 4.0), gap: 6.0).refusal() is none
  expect alongside(ahead: each(-4.1, 4.1)).refusal() == :not_level

  var trip = alongside(gap: 6.1)
  trip.give(:toss)
  expect trip.refusal() == :too_far and trip.mail == Mail.new()
}

test "one sack flies at a time, and the next takes two seconds to bring up" {
  var trip = alongside()
  trip.give(:toss)
  trip.give(:toss)
  expect trip.refusal() == :sack_in_air and trip.mail.next()?.label == "Newspapers"
  let_land(edit trip)
  trip.run(99)
  expect trip.refusal() == :fetching
  trip.run(1)
  expect trip.refusal() is none
}

test "a strike spills one sack, and no more for five seconds" {
  var trip = alongside(gap: 1.0)
  for _ in 0..6 { trip.give(:steer_in) }
  while trip.news().is_empty() { trip.advance() }
  expect trip.soaked() == 1
  trip.run(249)
  expect trip.soaked() == 1
  trip.run(150)
  expect trip.soaked() == 2
}

test "a sack that's in the air at the headland lands before the receipt is written" {
  var trip = Passage { ..alongside(), steps: 7775 }
  trip.give(:toss)
  trip.run(5)
  expect trip.refusal() == :past_headland and trip.receipt() is none
  trip.run(100)
  expect trip.receipt() is some(paper) and paper.missed.size == 11
}

test "both decks ride the same swell through the end of a passage" (mail_ship: Ship, seed: u64) {
  var trip = Passage.new(mail_ship, seed), steps = 0
  while not trip.is_over() {
    trip.advance()
    steps += 1
  }

  for later in 1..=75 {
    trip.advance()
    seconds = F64(steps + later) * 0.02
    expect trip.decks().launch.at.up == 0.6 + trip.swell.of_launch(seconds).height
    expect trip.decks().hatch.at.up == 2.8 + trip.swell.of_hatch(seconds).height
  }
}

test "any passage ends, with every sack on the receipt" (
  mail_ship: Ship,
  seed: u64,
  plays: List<(Order, u8)>,
) {
  var trip = Passage {
    ..Passage.new(mail_ship, seed),
    launch: Launch.new(mail_ship.hatch, 3.0, 13),
  }

  for (order, wait) in plays {
    trip.give(order)
    trip.run(Int(wait))
  }

  trip.run(7900)
  paper = trip.receipt() else panic("it never ended")
  listed = (paper.exchanged + paper.soaked + paper.missed).map(sack => sack.label)
  expect listed.sorted() == Mail.new().sacks.map(sack => sack.label).sorted()
}

// Where a sack that's tossed now will be after this long, measured from the deck that it's meant
// for. It follows the true parabola and the true swell, and not the game's steps.
fn Passage.true_offset(self, from: decks.Vessel, seconds: F64) -> Vector {
  Body { at, velocity } = flight.release(from, @decks())
  sack = at.plus(velocity.times(seconds)).minus(Vector { up: 4.905 * seconds * seconds })
  then = @seconds() + seconds
  if from is :launch {
    return sack.minus(Vector { along: @ship.hatch, up: 2.8 + @swell.of_hatch(then).height })
  }

  // The launch goes in a straight line from one step to the next.
  var boat = copy @launch, earlier = copy @launch, overshoot = -seconds
  while overshoot < 0.0 {
    earlier = boat
    _ = boat.advance(@ship.speed())
    overshoot += 0.02
  }

  sack.minus(Vector {
    along: boat.along - (boat.along - earlier.along) * overshoot / 0.02,
    out: boat.gap - (boat.gap - earlier.gap) * overshoot / 0.02 + 0.75,
    up: 0.6 + @swell.of_launch(then).height,
  })
}

// How far inside the nearest edge of the hatch or the deck that sack will be, at the instant that
// it reaches the ship's side or the deck's level. It's negative for a miss.
fn Passage.true_margin(self, from: decks.Vessel) -> F64 {
  var early = 0.0, late = 3.0
  while late - early > 1e-5 {
    middle = (early + late) / 2.0
    offset = @true_offset(from, middle)
    is_on_its_way = if from is :launch { offset.out > 0.0 } else { offset.up > 0.0 }
    if is_on_its_way { early = middle } else { late = middle }
  }

  spot = @true_offset(from, late)
  match from {
    :launch => min(2.5 - spot.along.abs(), min(spot.up, 1.9 - spot.up))
    :ship => min(4.0 - spot.along.abs(), 0.75 - spot.out.abs())
  }
}

type Decimeters = Int where 0 <= it <= 60
type Engine = Int where 0 <= it <= 20
type Rudder = Int where -6 <= it <= 6

test "a toss crosses exactly when its true path meets the other deck, to within 2 mm" (
  mail_ship: Ship,
  seed: u64,
  from: decks.Vessel,
  gap: Decimeters,
  engine: Engine,
  rudder: Rudder,
) {
  var boat = Launch.new(mail_ship.hatch, F64(gap) / 10.0, engine), sacks = Mail.new()
  boat.order_rudder(rudder)
  while sacks.next()?.from != from { _ = sacks.spill() }

  // It tries a toss at every step of a wave.
  var trip = Passage { ..Passage.new(mail_ship, seed), launch: boat, mail: sacks }
  while trip.steps < 200 and trip.refusal() is none and trip.mail.next()?.from == from {
    var tossed = copy trip
    sack = toss_and_land(edit tossed)
    margin = trip.true_margin(from)
    if margin.abs() > 0.002 { expect sack.is_exchanged() == (margin > 0.0) }
    trip.advance()
  }
}

test "ending a passage lands a sack just where the headland would" (seed: u64, flown: u8) {
  var trip = Passage { ..alongside(seed: seed), steps: 7776 }
  trip.give(:toss)
  trip.run(Int(flown))
  ended = trip.mail_if_ended().receipt()
  trip.run(200)
  expect trip.receipt() == ended and ended.missed.size == 11
}

test "a strike after a passage was ended spills nothing" {
  var trip = alongside(gap: 1.0)
  for _ in 0..6 { trip.give(:steer_in) }
  while trip.launch.gap > 0.2 { trip.advance() }
  trip.give(:toss)
  expect trip.mail_if_ended().sacks[1..] == trip.mail.sacks[1..]

  // Had it gone on, the strike would have come before the landing.
  let_land(edit trip)
  expect trip.mail.sacks[10].place is :water
}
