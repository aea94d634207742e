import ./helpers/astern { Astern }
import ./helpers/coxswain
import ./helpers/screens { gauges, sea_screen }
import ./mail
import ./month { Month }
import ./passage { Order }
import ./ship { Ship }

// Holds station until the passage is over, and either tosses every sack as it comes, or none.
fn played_out(mail_ship: Ship, seed: u64, tosses: Bool) -> Passage {
  var trip = Passage.new(mail_ship, seed)
  while not trip.is_over() {
    coxswain.steer(edit trip, 3.5)
    if tosses { trip.give(:toss) }
    trip.advance()
  }

  trip
}

// The parts of a screen of 80 by 24 that show the sea, and those that are readings.
type Parts { above: List<List<tui.Run>>, astern: Astern, heading: Text, gauges: List<List<Char>> }

fn Parts.of(trip: Passage) -> Parts {
  screen = sea_screen(trip)
  text = screen.text()
  Parts {
    above: screen.runs()[1..11],
    astern: Astern.on(screen),
    heading: text.lines()[0],
    gauges: gauges(text),
  }
}

// Gives an order and looks at the screen every 0.3 seconds, from the end until the receipt.
fn watch_ending(take trip: Passage, orders: [Order; 5]) {
  var before = Parts.of(trip), still_looks = 0
  for order in orders {
    was_at = trip.decks().sea()
    trip.give(order)
    for _ in 0..15 { trip.advance() }
    now = Parts.of(trip)
    expect now.above != before.above
    expect now.heading == before.heading and now.gauges == before.gauges
    if now.astern == before.astern {
      // The launch is turning in a trough, and has moved by less than a pixel.
      expect was_at < 0.0 and (trip.decks().sea() - was_at).abs() < 0.355
      still_looks += 1
    }

    before = now
  }

  expect still_looks < orders.size
}

test "however a passage ends, both pictures go on moving, and no reading changes" (
  mail_ship: Ship,
  seed: u64,
  tosses: Bool,
  orders: [Order; 5],
) {
  watch_ending(played_out(mail_ship, seed, tosses), orders)
}

test "the sea goes on after an ending where two looks fall on either side of a trough" {
  watch_ending(played_out(:corinna, 160, false), [:faster; 5])
}

test "a sailing's heading names its month, and the gauges show the largest load" {
  month = each(Month.all)
  screen = sea_screen(Passage.in_season(month, mail.new_sacks(16) + mail.new_sacks(12), 0))
  lines = screen.text().lines().map(line => Text(line.trim()))
  expect lines[0].starts_with("{month.title}: RMS {month.ship.title}, ")
  expect lines[0].ends_with("·· headland 1000 m")
  expect lines[19].ends_with("OURS  {" ■".repeat(14)}")
  expect lines[20].ends_with("THEIRS{" ■".repeat(14)}")
}
