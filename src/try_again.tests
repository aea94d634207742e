// R starts a single passage again. no_second_tries.tests covers R in a season.
import system { FakeDisk }
import extra/tui
import ./helpers/game {
  Game, at_headland, at_sea, down, fresh_app, left, medicines_in_air, right, up,
}
import ./helpers/screens { message, words_of }
import ./helpers/tosses { would_splash }
import ./passage { Passage }

with Fs, Disk, FileInfo, FileControl = FakeDisk.new()

// Presses ↑ six times at once, and stops as the launch first strikes the hull.
fn Game.ram(edit self) -> Text {
  _ = @press(up.repeat(6))
  while @trip().news().is_empty() { @app.advance() }
  @press("")
}

test "R after a strike puts everything back, and the same keys strike at the same moment" {
  var game = at_sea()
  strike = game.ram()
  moment = game.trip().seconds()
  expect message(strike) == "Crunch! You hit the hull. Tax returns knocked overboard."
  expect (moment - 15.5).abs() < 0.5

  screen = game.press("r")
  expect message(screen) == "Get level with the hatch, and match the ship's speed."
  for reading in [
    "headland 1000 m",
    " 7.8 kn",
    "↑in ······◆······ out↓",
    "HATCH  64.0 m astern",
    "GAP    8.0 m",
    "OURS   ■ ■ ■ ■ ■ ■",
    "THEIRS ■ ■ ■ ■ ■ ■",
  ] {
    expect screen.contains(reading)
  }

  expect game.ram() == strike and game.trip().seconds() == moment
  expect words_of(game.run_out()).has("EXCHANGED 0 SOAKED 5 MISSED 7")
}

test "R with a sack in the air drops that sack too" {
  var game = medicines_in_air(Game {})
  expect game.press("r") == at_sea().press("")
  while not game.trip().is_over() {
    expect game.trip().mail.airborne is none and game.trip().news().is_empty()
    game.app.advance()
  }

  receipt = words_of(game.run_out())
  expect receipt[4] == "EXCHANGED 0 SOAKED 0 MISSED 12" and receipt[6] == "↑ Letters"
}

test "R leaves no splash behind" {
  var game = at_sea()
  game.toss(1, trip => would_splash(trip))
  expect game.wait(8).contains("Splash!")
  _ = game.press("r")
  expect game.frame().runs() == at_sea().frame().runs()
}

// What's shown in each of the next frames, with its colors.
fn Game.film(edit self, frames: Int) -> List<List<List<tui.Run>>> {
  List.filled_by(frames, _ => {
    @session.advance(40ms)
    @frame().runs()
  })
}

test "R in a pause shows the same sea as often as I like, and the harbor brings another" {
  var game = Game {}
  _ = game.press("s\r")
  first = game.film(250)
  expect not game.press("pr").contains("Paused") and game.film(250) == first
  _ = game.press("R")
  expect game.film(250) == first

  expect game.press("\x1b\r").contains("RMS Corinna")
  second = game.film(50)
  expect second != first[..50]
  _ = game.press("r")
  expect game.film(50) == second
}

test "R on the receipt starts that passage again, and the same keys give the same receipt" {
  var game = Game {}
  _ = game.press("ss\r")
  start = game.trip()

  // Tossing blind leaves the result to the swell.
  game.toss(12, _ => true)
  ending = game.trip()
  receipt = game.run_out()
  expect words_of(receipt).has("Enter back to the harbor R again Q quit")
  expect 0 < ending.mail.sacks.count(sack => sack.place is :water) < 12

  expect game.press(each("r", "R")).contains("RMS Northern Star, 18.0 knots")
  expect game.trip() == start and game.trip().mail.sacks.count(sack => sack.is_waiting()) == 12
  game.toss(12, _ => true)
  expect game.trip() == ending and game.run_out() == receipt
  expect game.press("\r").contains("> RMS Northern Star") and not Fs.files.has("book")
}

test "R after the end shows the receipt at once, even in a pause, and another R starts again" {
  var game = at_headland()
  _ = game.wait(10)
  _ = game.press(each("", "p"))
  expect game.press("r").contains("EXCHANGED 0             SOAKED 0                MISSED 12")
  expect game.press("r").contains("headland 1000 m")
  expect game.wait(25).contains("headland  991 m")
}

test "R does nothing in the harbor, or while the terminal is too small" {
  var game = Game {}
  expect game.press("rR") == Game {}.press("")
  _ = game.press("\r")
  expect game.trip() == at_sea().trip()
  screen = game.wait(125)
  game.session.resize((60, 20))
  expect game.press("r").contains("at least 80 by 24")
  game.session.resize((80, 24))
  expect game.press("") == screen
  _ = game.wait(25)
  expect game.trip().seconds() == 6.0

  // Nor does it in the harbor once there's a passage that it could repeat.
  harbor = game.press("\x1b")
  expect game.press("r") == harbor
}

test "the first frame comes a whole frame after R, however the dropped try was timed" {
  var game = at_sea()
  _ = game.wait(3)
  game.session.advance(Duration.from_ms(each(0, 1, 25, 39, 40)))
  _ = game.press("r")
  game.session.advance(39ms)
  _ = game.frame()
  expect game.trip().steps == 0
  game.session.advance(1ms)
  _ = game.frame()
  expect game.trip().steps == 2
}

// A key, and how many milliseconds pass before it.
data Stroke { delay: Delay, key: u8 }
type Delay = Int where 0 <= it <= 100
type Strokes = List<Stroke> where it.size <= 12

// Plays the keys on a clock that's finer than the frames, and returns the passage after each.
fn Game.play(edit self, strokes: [Stroke]) -> List<(Passage, Bool)> {
  strokes.map(stroke => {
    var left_ms = Int(stroke.delay)
    while left_ms > 0 {
      nap = min(left_ms, @session.next_timeout()?.ms() else left_ms)
      @session.advance(Duration.from_ms(nap))
      _ = @frame()
      left_ms -= nap
    }

    _ = @press([up, down, right, left, "c", " ", "p"][stroke.key % 7])
    (@trip(), @app.is_paused)
  })
}

test "whatever the dropped try was, the same keys at the same moments give the same passage" (
  seed: u64,
  line: u8,
  dropped: Strokes,
  strokes: Strokes,
) {
  var game = Game { app: fresh_app(seed) }
  _ = game.press("{down.repeat(line % 3)}\r")
  var first_try = copy game
  _ = game.play(dropped)
  _ = game.press("r")
  expect game.play(strokes) == first_try.play(strokes)
}
