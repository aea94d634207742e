// The end of a passage: what moves, what stands still and what the keys do, until the receipt.
import system { FakeDisk }
import extra/tui
import ./app { App }
import ./helpers/astern { Area, Astern }
import ./helpers/coxswain
import ./helpers/game { Game, at_headland, at_sea, last_sack_landed, near_headland, up }
import ./helpers/screens { gauges, message, sea_screen }
import ./helpers/tosses { splash_spot, would_splash }
import ./passage { Order, Passage }
import ./ship { Ship }

with Fs, Disk, FileInfo, FileControl = FakeDisk.new()

test "the receipt appears at the headland, and stays until Enter" {
  var game = Game {}
  _ = game.press("ss\r")
  _ = game.run_out()
  screen = game.press(" ")
  expect screen.contains("Alongside RMS Northern Star")
  expect screen.contains("EXCHANGED 0             SOAKED 0                MISSED 12")
  expect screen.contains("↑ Letters") and screen.contains("↓ Tea")
  expect game.press("\r").contains("> RMS Northern Star")
}

test "the end of each passage stays in view for a moment before the receipt" {
  var app = App.new(1)
  for _ in 0..2 {
    app.cast_off()
    while app.scene is :at_sea(trip) and not trip.is_over() { app.advance() }
    for _ in 0..74 { app.advance() }
    expect app.scene is :at_sea(_)
    app.advance()
    expect app.scene is :finished(_)
    app.leave_page()
  }
}

test "the sea goes on at the headland, while the gauges keep their readings" {
  var game = at_headland()
  early = game.wait(5)
  early_view = Astern.on(game.frame())
  late = game.wait(13)
  expect Astern.on(game.frame()) != early_view and gauges(late) == gauges(early)
  for screen in [early, late] {
    expect message(screen) == "The headland! The ship stands out to sea."
  }

  expect game.wait(22).contains("EXCHANGED 0             SOAKED 0                MISSED 12")
}

test "Esc after the headland shows the receipt at once, even in a pause" {
  var game = at_headland()
  _ = game.wait(10)
  _ = game.press(each("", "p"))
  expect game.press("\x1b").contains("EXCHANGED 0             SOAKED 0                MISSED 12")
  expect game.press("\x1b").contains("> RMS Northern Star")
}

test "Esc a second before the headland gives up, and writes no receipt" {
  var game = near_headland()
  expect game.press("\x1b").contains("> RMS Northern Star")
  expect game.wait(75).contains("> RMS Northern Star")
}

test "Q quits between the headland and the receipt" {
  var game = at_headland()
  _ = game.wait(10)
  _ = game.press("q")
  expect game.session.has_quit()
}

test "a pause after the headland holds the sea still, and the receipt back" {
  var game = at_headland()
  _ = game.wait(10)
  expect game.press("p").contains("Paused")
  paused = game.frame().runs()
  _ = game.wait(125)
  expect game.frame().runs() == paused
  _ = game.press("p")
  expect game.wait(27).contains("The headland!")
  expect game.wait(2).contains("MISSED 12")
}

test "a last sack that's soaked makes its splash" {
  var game = last_sack_landed(trip => would_splash(trip))
  out = splash_spot(game.trip()) else panic("it wasn't soaked")
  expect message(game.press("")) == "Splash! Tea in the sea. That's all the mail."

  // The ship's side is six pixels in, and a pixel is 0.355 m wide.
  _ = game.wait(8)
  beside_ship = Area { left: 6, right: 42, top: 0, bottom: 22 }
  spray = Astern.on(game.frame()).find_in(beside_ship, :white) else panic("there's no spray")
  expect F64(spray.left) < 6.2 + out / 0.355 < F64(spray.right)

  _ = game.wait(10)
  expect Astern.on(game.frame()).find_in(beside_ship, :white) is none
  expect game.wait(20).contains("EXCHANGED 11            SOAKED 1                MISSED 0")
}

test "a launch that's about to strike at the headland keeps its place, and takes no orders" {
  var game = at_sea()
  while game.trip().steps < 7645 { game.hold_station(2.0) }
  _ = game.press(up.repeat(3))
  while not game.trip().is_over() { game.app.advance() }
  expect game.trip().is_level() and (game.trip().launch.drift + 1.0).abs() < 0.05

  readings = gauges(game.press(""))
  _ = game.press(" {up}")
  for _ in 0..37 {
    screen = game.wait(1)
    expect screen.contains("GAP    0.2 m") and gauges(screen) == readings
    expect message(screen) == "The headland! The ship stands out to sea."
  }

  expect game.wait(1).contains("EXCHANGED 0             SOAKED 0                MISSED 12")
}

// Holds station until the passage is over, and either tosses every sack as it comes, or none.
fn played_out(mail_ship: Ship, seed: u64, tosses: Bool) -> Passage {
  var trip = Passage.new(mail_ship, seed)
  while not trip.is_over() {
    coxswain.steer(edit trip, 3.5)
    if tosses { trip.give(:toss) }
    trip.advance()
  }

  trip
}

// The parts of a screen of 80 by 24 that show the sea, and those that are readings.
type Parts { above: List<List<tui.Run>>, astern: Astern, heading: Text, gauges: List<List<Char>> }

fn Parts.of(trip: Passage) -> Parts {
  screen = sea_screen(trip)
  text = screen.text()
  Parts {
    above: screen.runs()[1..11],
    astern: Astern.on(screen),
    heading: text.lines()[0],
    gauges: gauges(text),
  }
}

// Gives an order and looks at the screen every 0.3 seconds, from the end until the receipt.
fn watch_ending(take trip: Passage, orders: [Order; 5]) {
  var before = Parts.of(trip), still_looks = 0
  for order in orders {
    was_at = trip.decks().sea()
    trip.give(order)
    for _ in 0..15 { trip.advance() }
    now = Parts.of(trip)
    expect now.above != before.above
    expect now.heading == before.heading and now.gauges == before.gauges
    if now.astern == before.astern {
      // The launch is turning in a trough, and has moved by less than a pixel.
      expect was_at < 0.0 and (trip.decks().sea() - was_at).abs() < 0.355
      still_looks += 1
    }

    before = now
  }

  expect still_looks < orders.size
}

test "however a passage ends, both pictures go on moving, and no reading changes" (
  mail_ship: Ship,
  seed: u64,
  tosses: Bool,
  orders: [Order; 5],
) {
  watch_ending(played_out(mail_ship, seed, tosses), orders)
}

test "the sea goes on after an ending where two looks fall on either side of a trough" {
  watch_ending(played_out(:corinna, 160, false), [:faster; 5])
}
