import extra/tui
import ./helpers/above { Above }
import ./helpers/astern { Astern }
import ./helpers/coxswain { on_station }
import ./helpers/screens { gauges, message, sea_screen }
import ./decks { Vessel }
import ./mail
import ./month { Month }
import ./passage { Order }
import ./ship { Ship }

type Columns = Int where 80 <= it <= 160
type Rows = Int where 24 <= it <= 120

// Edges in from out of reach to the hull, with a sack ready on this vessel. Looks at the screen as
// soon as a toss is allowed, and then every five seconds.
fn watch_approach(size: (Int, Int), mail_ship: Ship, seed: u64, from: Vessel) {
  var trip = Passage.new(mail_ship, seed), next_look = 0
  var gaps = List<F64>(), hatch_edges = Set<Int>()
  while trip.seconds() < 90.0 {
    coxswain.hold_station(edit trip, 10.0 - trip.seconds() / 9.0)
    if trip.refusal() is not none { continue }
    if trip.mail.next()?.from != from {
      trip.give(:toss)
    } else if trip.steps >= next_look {
      seen = Astern.on(sea_screen(trip, size))
      expect seen.fault(trip) is none
      gaps.push(trip.launch.gap)
      hatch_edges.add(seen.find(:lamp)?.left else panic("the hatch was seen"))
      next_look = trip.steps + 250
    }
  }

  // The launch came all the way in, and the ship's side stayed where it was.
  expect gaps.any(gap => gap > 5.0) and gaps.any(gap => gap < 1.5)
  expect hatch_edges.size == 1
}

test "whenever a toss is allowed, both decks are seen in a window of any shape" (
  columns: Columns,
  rows: Rows,
  mail_ship: Ship,
  seed: u64,
  from: Vessel,
) {
  watch_approach((columns, rows), mail_ship, seed, from)
}

test "both decks are seen in windows that are slightly tall, very tall and very wide" {
  watch_approach(each((80, 38), (80, 400), (600, 24)), :northern_star, 0, each(Vessel.all))
}

test "a sack that's spilled just before, as or just after another lands is reported with it" {
  var trip = on_station(:petrel, 0)
  for _ in 0..6 { trip.give(:steer_in) }
  toss_at = each(104, 105, 106)
  for step in 0..130 {
    if step == toss_at { trip.give(:toss) }
    trip.advance()
  }

  expect trip.mail.sacks[0].is_exchanged() and trip.mail.sacks[10].place is :water
  expect message(sea_screen(trip).text())
    == "Crunch! Tax returns overboard. Letters safe in the hatch!"
}

test "a strike just before the headland is reported for two seconds, and no longer" {
  var trip = Passage.new(:petrel, 0)
  while trip.steps < 7600 { coxswain.hold_station(edit trip, 2.0) }
  for _ in 0..6 { trip.give(:steer_in) }
  while trip.news().is_empty() { trip.advance() }
  for _ in 0..99 { trip.advance() }
  expect trip.is_over() and message(sea_screen(trip).text()).starts_with("Crunch!")
  trip.advance()
  expect message(sea_screen(trip).text()) == "The headland! The ship stands out to sea."
}

type TossStep = Int where 0 <= it <= 200

test "whatever becomes of a sack is on the screen for two seconds, whatever else happens" (
  mail_ship: Ship,
  seed: u64,
  first_toss: TossStep,
) {
  var trip = on_station(mail_ship, seed), settled_at = Map<Text, Int>()
  for _ in 0..12 { trip.give(:steer_in) }
  for step in 0..1000 {
    if step >= first_toss { trip.give(:toss) }
    before = copy trip.mail.sacks
    trip.advance()
    for index, sack in trip.mail.sacks {
      if sack != before[index] { settled_at[sack.label] = step }
    }

    // It looks when some news is fresh, and when some is about to be two seconds old.
    if settled_at.any((_, at) => step - at is 0 | 99) {
      line = message(sea_screen(trip).text())
      for label, at in settled_at {
        if step - at < 100 { expect line.contains(label) }
      }

      // It isn't cut off by the edge of the screen.
      expect line.ends_with(".") or line.ends_with("!")
    }
  }

  expect settled_at.size >= 2
}

// Holds station until the passage is over, and either tosses every sack as it comes, or none.
fn played_out(mail_ship: Ship, seed: u64, tosses: Bool) -> Passage {
  var trip = Passage.new(mail_ship, seed)
  while not trip.is_over() {
    coxswain.steer(edit trip, 3.5)
    if tosses { trip.give(:toss) }
    trip.advance()
  }

  trip
}

// The parts of a screen of 80 by 24 that show the sea, and those that are readings.
type Parts { above: List<List<tui.Run>>, astern: Astern, heading: Text, gauges: List<List<Char>> }

fn Parts.of(trip: Passage) -> Parts {
  screen = sea_screen(trip)
  text = screen.text()
  Parts {
    above: screen.runs()[1..11],
    astern: Astern.on(screen),
    heading: text.lines()[0],
    gauges: gauges(text),
  }
}

// Gives an order and looks at the screen every 0.3 seconds, from the end until the receipt.
fn watch_ending(take trip: Passage, orders: [Order; 5]) {
  var before = Parts.of(trip), still_looks = 0
  for order in orders {
    was_at = trip.decks().sea()
    trip.give(order)
    for _ in 0..15 { trip.advance() }
    now = Parts.of(trip)
    expect now.above != before.above
    expect now.heading == before.heading and now.gauges == before.gauges
    if now.astern == before.astern {
      // The launch is turning in a trough, and has moved by less than a pixel.
      expect was_at < 0.0 and (trip.decks().sea() - was_at).abs() < 0.355
      still_looks += 1
    }

    before = now
  }

  expect still_looks < orders.size
}

test "however a passage ends, both pictures go on moving, and no reading changes" (
  mail_ship: Ship,
  seed: u64,
  tosses: Bool,
  orders: [Order; 5],
) {
  watch_ending(played_out(mail_ship, seed, tosses), orders)
}

test "the sea goes on after an ending where two looks fall on either side of a trough" {
  watch_ending(played_out(:corinna, 160, false), [:faster; 5])
}

// The steps between the last toss and the headland. It may be too late to land, or to toss at all.
type Lead = Int where -10 <= it <= 200

test "the line says that's all the mail exactly when every sack has come down" (
  seed: u64,
  lead: Lead,
  ram_lead: Lead,
) {
  // It keeps the Tea back until the Petrel is near the headland, and then steers for the hull.
  var trip = Passage.new(:petrel, seed)
  while trip.steps_since_end < 75 {
    to_go = 7777 - trip.steps
    if to_go < ram_lead { trip.give(:steer_in) } else { coxswain.steer(edit trip, 2.0) }
    if trip.mail.next()?.label != "Tea" or to_go <= lead { trip.give(:toss) }
    trip.advance()
    if to_go > 200 or trip.steps % 10 != 0 { continue }

    line = message(sea_screen(trip).text())
    if trip.mail.sacks.all(sack => sack.is_exchanged() or sack.place is :water) {
      expect line.ends_with("Tea safe in the launch! That's all the mail.")
        or line.ends_with("Splash! Tea in the sea. That's all the mail.")
    } else {
      expect not line.contains("all the mail")
    }
  }
}

test "the longest last line fits the narrowest window" {
  var trip = on_station(:petrel, 0)
  while trip.mail.next()?.label != "Tax returns" or trip.refusal() is not none {
    coxswain.steer(edit trip, 2.0)
    if trip.mail.next()?.label != "Tax returns" { trip.give(:toss) }
    trip.advance()
  }

  for _ in 0..6 { trip.give(:steer_in) }
  while not trip.is_over() {
    if trip.mail.next()?.label == "Tea" { trip.give(:toss) }
    trip.advance()
  }

  expect message(sea_screen(trip).text())
    == "Crunch! Tax returns overboard. Tea safe in the launch! That's all the mail."
}

type Notches = Int where -6 <= it <= 6

// Steers for the hull from far out, and looks at the screen just before, at and after each strike.
fn watch_strikes(size: (Int, Int), mail_ship: Ship, engine: Int) {
  var trip = on_station(mail_ship, 0, gap: 8.0), strikes = 0, struck_at = -99
  for _ in 0..engine.abs() {
    trip.give(if engine > 0 { :faster } else { :slower })
  }

  for _ in 0..12 { trip.give(:steer_in) }
  while trip.steps < 2400 {
    trip.advance()
    boat = trip.launch
    has_struck = boat.gap == 0.0 and boat.drift > 0.0
    if has_struck { struck_at = trip.steps }
    is_about_to_strike = boat.gap + 0.06 * boat.drift < 0.0
    if not (is_about_to_strike or trip.steps - struck_at is 0 | 10 | 25) { continue }

    screen = sea_screen(trip, size)
    seen = Above.on(screen)
    expect seen.fault(trip) is none
    astern = Astern.on(screen)
    expect astern.find(:launch) is some(hull) and hull.left >= (astern.find(:plating)?.right else 0)
    if has_struck {
      strikes += 1
      if -44.0 < boat.along < 35.0 { expect seen.is_touching() }
    }
  }

  expect strikes > 0
}

test "in a window of any shape, a launch that strikes is seen whole, and beside the hull" (
  columns: Columns,
  rows: Rows,
  mail_ship: Ship,
  engine: Notches,
) {
  watch_strikes((columns, rows), mail_ship, engine)
}

test "a launch that strikes is seen beside the hull in very tall, very wide and very large windows" {
  watch_strikes(each((80, 400), (600, 24), (480, 135)), :northern_star, 0)
}

// A launch that's much faster at the start stays ahead of the ship.
type Faster = Int where 0 <= it <= 5
type Second = Int where 30 <= it <= 90

// Steers for the hull from the start, and opens the throttle further after `opens_at` seconds.
// Looks at each strike near an end of the ship, in its own step and the next, since a frame has
// two. Returns how far forward those strikes were.
fn watch_ends(size: (Int, Int), mail_ship: Ship, faster: Faster, opens_at: Second) -> List<F64> {
  var trip = Passage.new(mail_ship, 0), struck_at = -99, places = List<F64>()
  for _ in 0..6 { trip.give(:steer_in) }
  for _ in 0..faster { trip.give(:faster) }
  while trip.seconds() < 90.0 and places.size < 4 {
    if trip.steps == 50 * opens_at {
      for _ in 0..13 { trip.give(:faster) }
    }

    trip.advance()
    boat = trip.launch
    if boat.gap == 0.0 and boat.drift > 0.0 and not (-43.0 < boat.along < 33.0) {
      struck_at = trip.steps
      places.push(boat.along)
    }

    if trip.steps - struck_at > 1 { continue }
    seen = Above.on(sea_screen(trip, size))
    expect seen.fault(trip) is none and seen.clearance(trip, less_pixels: 1) <= 0.5
  }

  places
}

test "in any window, a strike at the stern or the bow is seen within half a meter of the hull" (
  columns: Columns,
  rows: Rows,
  mail_ship: Ship,
  faster: Faster,
  opens_at: Second,
) {
  set_time_limit(120s)
  _ = watch_ends((columns, rows), mail_ship, faster, opens_at)
}

test "the farthest strikes aft and forward are seen at the hull, in windows of extreme shapes" {
  set_time_limit(120s)
  size = each((80, 24), (80, 400), (600, 24), (480, 135))
  expect watch_ends(size, :petrel, 0, 50).any(along => along < -48.8)
  expect watch_ends(size, :petrel, 3, 90).any(along => along > 38.8)
}

test "a sailing's heading names its month, and the gauges show the largest load" {
  month = each(Month.all)
  screen = sea_screen(Passage.in_season(month, mail.new_sacks(16) + mail.new_sacks(12), 0))
  lines = screen.text().lines().map(line => Text(line.trim()))
  expect lines[0].starts_with("{month.title}: RMS {month.ship.title}, ")
  expect lines[0].ends_with("·· headland 1000 m")
  expect lines[19].ends_with("OURS  {" ■".repeat(14)}")
  expect lines[20].ends_with("THEIRS{" ■".repeat(14)}")
}

test "the longest last lines of a load of sixteen fit the narrowest window" {
  (spills_lace, crunch) =
    each((true, "Crunch! Lace overboard."), (false, "Crunch! You hit the hull."))
  kept_back = if spills_lace { "Lace" } else { "Almanacs" }
  var trip = Passage.in_season(:august, mail.new_sacks(16), 0)
  while trip.mail.next()?.label != kept_back or trip.refusal() is not none {
    coxswain.steer(edit trip, 2.0)
    if trip.mail.next()?.label != kept_back { trip.give(:toss) }
    trip.advance()
  }

  for _ in 0..6 { trip.give(:steer_in) }
  while not trip.is_over() {
    if trip.news().any(((event, _)) => event is :struck(_)) { trip.give(:toss) }
    trip.advance()
  }

  expect message(sea_screen(trip).text())
    == "{crunch} Almanacs safe in the launch! That's all the mail."
}
