import ./decks { Vessel }
import ./helpers/above { Above }
import ./helpers/astern { Astern }
import ./helpers/coxswain { on_station }
import ./helpers/screens { gauges, sea_screen }
import ./mail
import ./month { Month }
import ./passage { Order }
import ./ship { Ship }

type Columns = Int where 80 <= it <= 160
type Rows = Int where 24 <= it <= 120

// Edges in from out of reach to the hull, with a sack ready on this vessel. Looks at the screen as
// soon as a toss is allowed, and then every five seconds.
fn watch_approach(size: (Int, Int), mail_ship: Ship, seed: u64, from: Vessel) {
  var trip = Passage.new(mail_ship, seed), next_look = 0
  var gaps = List<F64>(), hatch_edges = Set<Int>()
  while trip.seconds() < 90.0 {
    coxswain.hold_station(edit trip, 10.0 - trip.seconds() / 9.0)
    if trip.refusal() is not none { continue }
    if trip.mail.next()?.from != from {
      trip.give(:toss)
    } else if trip.steps >= next_look {
      seen = Astern.on(sea_screen(trip, size))
      expect seen.fault(trip) is none
      gaps.push(trip.launch.gap)
      hatch_edges.add(seen.find(:lamp)?.left else panic("the hatch was seen"))
      next_look = trip.steps + 250
    }
  }

  // The launch came all the way in, and the ship's side stayed where it was.
  expect gaps.any(gap => gap > 5.0) and gaps.any(gap => gap < 1.5)
  expect hatch_edges.size == 1
}

test "whenever a toss is allowed, both decks are seen in a window of any shape" (
  columns: Columns,
  rows: Rows,
  mail_ship: Ship,
  seed: u64,
  from: Vessel,
) {
  watch_approach((columns, rows), mail_ship, seed, from)
}

test "both decks are seen in windows that are slightly tall, very tall and very wide" {
  watch_approach(each((80, 38), (80, 400), (600, 24)), :northern_star, 0, each(Vessel.all))
}

// Holds station until the passage is over, and either tosses every sack as it comes, or none.
fn played_out(mail_ship: Ship, seed: u64, tosses: Bool) -> Passage {
  var trip = Passage.new(mail_ship, seed)
  while not trip.is_over() {
    coxswain.steer(edit trip, 3.5)
    if tosses { trip.give(:toss) }
    trip.advance()
  }

  trip
}

// The parts of a screen of 80 by 24 that show the sea, and those that are readings.
type Parts { above: List<List<tui.Run>>, astern: Astern, heading: Text, gauges: List<List<Char>> }

fn Parts.of(trip: Passage) -> Parts {
  screen = sea_screen(trip)
  text = screen.text()
  Parts {
    above: screen.runs()[1..11],
    astern: Astern.on(screen),
    heading: text.lines()[0],
    gauges: gauges(text),
  }
}

// Gives an order and looks at the screen every 0.3 seconds, from the end until the receipt.
fn watch_ending(take trip: Passage, orders: [Order; 5]) {
  var before = Parts.of(trip), still_looks = 0
  for order in orders {
    was_at = trip.decks().sea()
    trip.give(order)
    for _ in 0..15 { trip.advance() }
    now = Parts.of(trip)
    expect now.above != before.above
    expect now.heading == before.heading and now.gauges == before.gauges
    if now.astern == before.astern {
      // The launch is turning in a trough, and has moved by less than a pixel.
      expect was_at < 0.0 and (trip.decks().sea() - was_at).abs() < 0.355
      still_looks += 1
    }

    before = now
  }

  expect still_looks < orders.size
}

test "however a passage ends, both pictures go on moving, and no reading changes" (
  mail_ship: Ship,
  seed: u64,
  tosses: Bool,
  orders: [Order; 5],
) {
  watch_ending(played_out(mail_ship, seed, tosses), orders)
}

test "the sea goes on after an ending where two looks fall on either side of a trough" {
  watch_ending(played_out(:corinna, 160, false), [:faster; 5])
}

type Notches = Int where -6 <= it <= 6

// Steers for the hull from far out, and looks at the screen just before, at and after each strike.
fn watch_strikes(size: (Int, Int), mail_ship: Ship, engine: Int) {
  var trip = on_station(mail_ship, 0, gap: 8.0), strikes = 0, struck_at = -99
  for _ in 0..engine.abs() {
    trip.give(if engine > 0 { :faster } else { :slower })
  }

  for _ in 0..12 { trip.give(:steer_in) }
  while trip.steps < 2400 {
    trip.advance()
    boat = trip.launch
    has_struck = boat.gap == 0.0 and boat.drift > 0.0
    if has_struck { struck_at = trip.steps }
    is_about_to_strike = boat.gap + 0.06 * boat.drift < 0.0
    if not (is_about_to_strike or trip.steps - struck_at is 0 | 10 | 25) { continue }

    screen = sea_screen(trip, size)
    seen = Above.on(screen)
    expect seen.fault(trip) is none
    astern = Astern.on(screen)
    expect astern.find(:launch) is some(hull) and hull.left >= (astern.find(:plating)?.right else 0)
    if has_struck {
      strikes += 1
      if -44.0 < boat.along < 35.0 { expect seen.is_touching() }
    }
  }

  expect strikes > 0
}

test "in a window of any shape, a launch that strikes is seen whole, and beside the hull" (
  columns: Columns,
  rows: Rows,
  mail_ship: Ship,
  engine: Notches,
) {
  watch_strikes((columns, rows), mail_ship, engine)
}

test "a launch that strikes is seen beside the hull in very tall, very wide and very large windows" {
  watch_strikes(each((80, 400), (600, 24), (480, 135)), :northern_star, 0)
}

// A launch that's much faster at the start stays ahead of the ship.
type Faster = Int where 0 <= it <= 5
type Second = Int where 30 <= it <= 90

// Steers for the hull from the start, and opens the throttle further after `opens_at` seconds.
// Looks at each strike near an end of the ship, in its own step and the next, since a frame has
// two. Returns how far forward those strikes were.
fn watch_ends(size: (Int, Int), mail_ship: Ship, faster: Faster, opens_at: Second) -> List<F64> {
  var trip = Passage.new(mail_ship, 0), struck_at = -99, places = List<F64>()
  for _ in 0..6 { trip.give(:steer_in) }
  for _ in 0..faster { trip.give(:faster) }
  while trip.seconds() < 90.0 and places.size < 4 {
    if trip.steps == 50 * opens_at {
      for _ in 0..13 { trip.give(:faster) }
    }

    trip.advance()
    boat = trip.launch
    if boat.gap == 0.0 and boat.drift > 0.0 and not (-43.0 < boat.along < 33.0) {
      struck_at = trip.steps
      places.push(boat.along)
    }

    if trip.steps - struck_at > 1 { continue }
    seen = Above.on(sea_screen(trip, size))
    expect seen.fault(trip) is none and seen.clearance(trip, less_pixels: 1) <= 0.5
  }

  places
}

test "in any window, a strike at the stern or the bow is seen within half a meter of the hull" (
  columns: Columns,
  rows: Rows,
  mail_ship: Ship,
  faster: Faster,
  opens_at: Second,
) {
  set_time_limit(120s)
  _ = watch_ends((columns, rows), mail_ship, faster, opens_at)
}

test "the farthest strikes aft and forward are seen at the hull, in windows of extreme shapes" {
  set_time_limit(120s)
  size = each((80, 24), (80, 400), (600, 24), (480, 135))
  expect watch_ends(size, :petrel, 0, 50).any(along => along < -48.8)
  expect watch_ends(size, :petrel, 3, 90).any(along => along > 38.8)
}

test "a sailing's heading names its month, and the gauges show the largest load" {
  month = each(Month.all)
  screen = sea_screen(Passage.in_season(month, mail.new_sacks(16) + mail.new_sacks(12), 0))
  lines = screen.text().lines().map(line => Text(line.trim()))
  expect lines[0].starts_with("{month.title}: RMS {month.ship.title}, ")
  expect lines[0].ends_with("·· headland 1000 m")
  expect lines[19].ends_with("OURS  {" ■".repeat(14)}")
  expect lines[20].ends_with("THEIRS{" ■".repeat(14)}")
}
