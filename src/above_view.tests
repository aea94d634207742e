// How the ship and the launch are drawn from above, and that a strike is seen against the hull.
import system { FakeDisk }
import extra/term_ui as ui
import ./helpers/above { Above }
import ./helpers/astern { Astern }
import ./helpers/coxswain { on_station }
import ./helpers/game { Game, at_sea, right, up }
import ./helpers/screens { Columns, Rows, sea_screen, words_of }

with Fs, Disk, FileInfo, FileControl = FakeDisk.new()

test "the hatch and the launch are drawn where they are" {
  trip = Passage.new(each(Ship.all), 0)
  expect ink_at(trip, trip.ship.hatch, -0.5) == :lamp
  expect ink_at(trip, trip.ship.hatch + 4.0, -0.5) == :plating
  expect ink_at(trip, trip.launch.along, trip.launch.gap + 1.0) == :launch
}

test "the arrows point away from the bow and toward the stern" {
  var frame = Frame.new((80, 10))
  draw(edit frame, Passage.new(:corinna, 0))
  row = frame.text().lines()[4]
  (aft, forward) = row.cut_text("↓")
  expect aft.contains("↑") and forward is some(rest) and not rest.contains("↑")
}

test "a sign points ahead to a ship that has left the launch behind" {
  var game = at_sea()
  while game.trip().seconds() < 79.0 { game.skip_frame() }
  expect not game.press("").contains("the ship →")
  expect game.wait(50).contains("the ship →")
}

test "a sign points back to the ship from a launch that has run on at full ahead" {
  var game = at_sea()
  expect game.press(right.repeat(15)).contains("22.4 kn")
  while game.trip().seconds() < 30.0 { game.skip_frame() }
  screen = game.press("")
  expect screen.contains("PACE   9.9 kn gaining") and screen.contains("← the ship")
}

// How far out the launch's near side is drawn, at this distance forward of its middle.
fn drawn_side(boat: Launch, forward: F64) -> F64 {
  var out = -5.0
  while launch_ink(boat, boat.along + forward, out) is none { out += 0.01 }
  out
}

test "the launch points the way that it's sheering, in open water and against the hull" {
  var boat = Launch.new(0.0, 6.0, 11), slants = Set<(Bool, Bool)>()
  boat.order_rudder(-6)
  for _ in 0..500 {
    _ = boat.advance(Ship.petrel.speed())
    if boat.drift.abs() < 0.2 { continue }
    slant = drawn_side(boat, 3.9) - drawn_side(boat, -3.9)
    expect slant / boat.drift > 0.25
    slants.add((slant > 0.0, boat.gap < 0.1))
  }

  expect slants.size == 4
}

test "a launch that keeps hitting the hull is always seen, and never over the ship" {
  set_time_limit(120s)
  var game = Game { session: ui.Session.new(each((80, 24), (130, 40), (80, 50))) }
  _ = game.press("\r{up.repeat(6)}")
  while game.trip().seconds() < 45.0 {
    game.session.advance(40ms)
    expect Above.on(game.frame()).fault(game.trip()) is none
  }

  expect game.trip().mail.sacks.count(sack => sack.place is :water) == 5
  expect game.run_out().contains("EXCHANGED 0             SOAKED 5                MISSED 7")
}

type Notches = Int where -6 <= it <= 6

// Steers for the hull from far out, and looks at the screen just before, at and after each strike.
fn watch_strikes(size: (Int, Int), mail_ship: Ship, engine: Int) {
  var trip = on_station(mail_ship, 0, gap: 8.0), strikes = 0, struck_at = -99
  for _ in 0..engine.abs() {
    trip.give(if engine > 0 { :faster } else { :slower })
  }

  for _ in 0..12 { trip.give(:steer_in) }
  while trip.steps < 2400 {
    trip.advance()
    boat = trip.launch
    has_struck = boat.gap == 0.0 and boat.drift > 0.0
    if has_struck { struck_at = trip.steps }
    is_about_to_strike = boat.gap + 0.06 * boat.drift < 0.0
    if not (is_about_to_strike or trip.steps - struck_at is 0 | 10 | 25) { continue }

    screen = sea_screen(trip, size)
    seen = Above.on(screen)
    expect seen.fault(trip) is none
    astern = Astern.on(screen)
    expect astern.find(:launch) is some(hull) and hull.left >= (astern.find(:plating)?.right else 0)
    if has_struck {
      strikes += 1
      if -44.0 < boat.along < 35.0 { expect seen.is_touching() }
    }
  }

  expect strikes > 0
}

test "in a window of any shape, a launch that strikes is seen whole, and beside the hull" (
  columns: Columns,
  rows: Rows,
  mail_ship: Ship,
  engine: Notches,
) {
  watch_strikes((columns, rows), mail_ship, engine)
}

test "a launch that strikes is seen beside the hull in very tall, very wide and very large windows" {
  watch_strikes(each((80, 400), (600, 24), (480, 135)), :northern_star, 0)
}

test "a launch that strikes at the very stern is seen against it" {
  var game = Game { session: ui.Session.new(each((80, 24), (160, 48), (240, 68))) }
  _ = game.press("\r{right}{up.repeat(3)}")
  while game.trip().mail.sacks.count(sack => sack.place is :water) < 5 { game.skip_frame() }

  screen = game.press("")
  expect (game.trip().seconds() - 55.8).abs() < 0.1 and screen.contains("HATCH  40.6 m ahead")
  expect screen.contains("Crunch! You hit the hull. Parcels knocked overboard.")
  expect Above.on(game.frame()).clearance(game.trip()) == 0.0
  expect words_of(game.run_out()).has("EXCHANGED 0 SOAKED 5 MISSED 7")
}

// A launch that's much faster at the start stays ahead of the ship.
type Faster = Int where 0 <= it <= 5
type Second = Int where 30 <= it <= 90

// Steers for the hull from the start, and opens the throttle further after `opens_at` seconds.
// Looks at each strike near an end of the ship, in its own step and the next, since a frame has
// two. Returns how far forward those strikes were.
fn watch_ends(size: (Int, Int), mail_ship: Ship, faster: Faster, opens_at: Second) -> List<F64> {
  var trip = Passage.new(mail_ship, 0), struck_at = -99, places = List<F64>()
  for _ in 0..6 { trip.give(:steer_in) }
  for _ in 0..faster { trip.give(:faster) }
  while trip.seconds() < 90.0 and places.size < 4 {
    if trip.steps == 50 * opens_at {
      for _ in 0..13 { trip.give(:faster) }
    }

    trip.advance()
    boat = trip.launch
    if boat.gap == 0.0 and boat.drift > 0.0 and not (-43.0 < boat.along < 33.0) {
      struck_at = trip.steps
      places.push(boat.along)
    }

    if trip.steps - struck_at > 1 { continue }
    seen = Above.on(sea_screen(trip, size))
    expect seen.fault(trip) is none and seen.clearance(trip, less_pixels: 1) <= 0.5
  }

  places
}

test "in any window, a strike at the stern or the bow is seen within half a meter of the hull" (
  columns: Columns,
  rows: Rows,
  mail_ship: Ship,
  faster: Faster,
  opens_at: Second,
) {
  set_time_limit(120s)
  _ = watch_ends((columns, rows), mail_ship, faster, opens_at)
}

test "the farthest strikes aft and forward are seen at the hull, in windows of extreme shapes" {
  set_time_limit(120s)
  size = each((80, 24), (80, 400), (600, 24), (480, 135))
  expect watch_ends(size, :petrel, 0, 50).any(along => along < -48.8)
  expect watch_ends(size, :petrel, 3, 90).any(along => along > 38.8)
}
