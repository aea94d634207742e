// A Session runs the view with no terminal.
import system { FakeDisk }
import ./helpers/game {
  Game, at_headland, at_sea, down, left, medicines_in_air, on_season_page, right, up,
}
import ./helpers/screens { message, words_of }
import ./helpers/tosses { would_splash }
import ./logbook
import ./mate
import ./passage { Passage }

with Fs, Disk, FileInfo, FileControl = FakeDisk.new()

test "the arrows choose a ship or the season, and go around the list" {
  var game = Game {}
  expect game.press("").contains("> RMS Petrel")
  expect game.press(down).contains("> RMS Corinna")
  expect game.press(up + up).contains("> The season")
  expect game.press("w").contains("> RMS Northern Star")
  expect game.press("ss").contains("> RMS Petrel")
}

test "Enter casts off to meet the chosen ship, and Esc gives up" {
  var game = Game {}
  expect game.press("s\r").contains("RMS Corinna, 15.0 knots")
  expect game.press("\x1b").contains("> RMS Corinna")
}

test "the arrows and their letters work the engine and the rudder" {
  var game = at_sea()
  _ = game.press(each(right + right + left + up + up + up + down, "ddawwws", "DDAWWWS"))
  expect game.trip().launch.engine.order == 8 and game.trip().launch.rudder.order == -2
  _ = game.press("c")
  expect game.trip().launch.rudder.order == 0
}

test "the gauge shows an order at once, and the engine catching up later" {
  var game = at_sea()
  expect game.press("dddddd").contains("━━━━━━━━·····◆······· 14.5 kn")
  expect game.wait(50).contains("━━━━━━━━━━━━━◆······· 14.5 kn")
}

test "the game keeps real time" {
  var game = at_sea()
  expect game.wait(250).contains("headland  936 m")
  expect game.trip().seconds() == 10.0
}

test "nothing moves, and no order is taken, during a pause" {
  var game = at_sea()
  before = game.trip()
  expect game.press("pdw").contains("Paused")
  _ = game.wait(10)
  expect game.trip() == before
  _ = game.press("p")
  _ = game.wait(10)
  expect game.trip().steps == 20
}

test "a passage waits while the terminal is too small" {
  var game = at_sea()
  game.session.resize(each((79, 24), (80, 23)))
  _ = game.frame()
  expect game.wait(10).contains("at least 80 by 24") and game.trip().steps == 0
  game.session.resize((80, 24))
  expect game.wait(10).contains("ENGINE") and game.trip().steps > 0
}

test "a screen of any size can be drawn" (columns: u8, rows: u8) {
  var game = at_sea()
  game.session.resize((Int(columns), Int(rows)))
  _ = game.frame()
}

test "the season's page starts with nothing sailed, and single passages leave it so" {
  var game = Game {}
  page = game.press("w\r")
  expect words_of(page)[3..14] == [
    "MONTH SHIP DELIVERED SOAKED RETURNED WAITING",
    "July Petrel - - - -",
    "August Petrel - - - -",
    "September Corinna - - - -",
    "October Corinna - - - -",
    "November Northern Star - - - -",
    "December Northern Star - - - -",
    "═".repeat(72),
    "Delivered 0 Lost 0 Limit 15 Best none yet",
    "",
    "Next is July, the Petrel, with 12 sacks.",
  ]

  expect page.contains("Lose 15, and you lose the contract.")
  expect game.press("\x1b").contains("> The season")
  _ = game.press("s\r")
  expect words_of(game.run_out()).has("Enter back to the harbor R again Q quit")
  expect game.press("\r\r\x1b").contains("> RMS Petrel")
  expect game.press("w\r") == page and not Fs.files.has("book")
}

test "strikes spill the last of the island's sacks, and the season ends when 15 are lost" {
  var game = on_season_page()
  _ = game.press("\r{up.repeat(6)}")
  expect words_of(game.run_out()).has("Alongside RMS Petrel, at 12.5 knots, in July")
  page = words_of(game.press(each("\r", "\x1b")))
  expect page.has("July Petrel 0 5 0 7")
  expect page.has("Next is August, the Petrel, with 23 sacks, 7 of them late.")

  sea = words_of(game.press("\r{up.repeat(6)}"))
  expect sea[0].starts_with("August: RMS Petrel")
  expect sea[19].ends_with("OURS{" ■".repeat(9)}") and sea[20].ends_with("THEIRS{" ■".repeat(14)}")
  expect words_of(game.run_out())[4..15] == [
    "EXCHANGED 0",
    "SOAKED 5",
    "↑ Postcards ↑ Smoked herring ↑ Tax returns",
    "↑ Wool ↑ Lace",
    "MISSED 18",
    "↑ Letters (Jul) ↓ Newspapers (Jul) ↓ Medicines (Jul)",
    "↓ Pension money (Jul) ↓ Seed catalogs (Jul) ↓ School books (Jul)",
    "↓ Tea (Jul) ↑ Letters ↓ Newspapers",
    "↑ Parcels ↓ Medicines ↑ Knitted socks",
    "↓ Pension money ↓ Seed catalogs ↓ School books",
    "↓ Tea ↓ Lamp oil ↓ Almanacs",
  ]

  ending = words_of(game.press("\r"))
  expect ending.has("August Petrel 0 5 18 0") and ending.has("September Corinna - - - -")
  expect ending.has("Delivered 0 Lost 28 Limit 15 Best 0") and ending.has("The contract is lost.")
}

// Sails from the season's page and back to it. It soaks some sacks, exchanges some, and misses the
// rest.
fn Game.sail(edit self, exchanged: Int, soaked: Int = 0) -> List<Text> {
  _ = @press("\r")
  @toss(soaked, trip => would_splash(trip))
  @toss(exchanged, trip => mate.is_good_moment(trip))
  while not @trip().is_over() { @hold_station(3.5) }
  _ = @run_out()
  words_of(@press("\r"))
}

test "good steering and timing deliver all 84 sacks" {
  var game = on_season_page()
  for sacks in [12, 16, 12, 16, 12] { _ = game.sail(sacks) }
  page = game.sail(16)
  expect page.has("Delivered 84 Lost 0 Limit 15 Best 84")
  expect page.has("The contract is yours for another year.")
}

// By the end of November it has soaked 14 sacks, and delivered the other 54.
fn Game.sail_to_december(edit self) {
  for (exchanged, soaked) in [(10, 2), (13, 3), (9, 3), (13, 3), (9, 3)] {
    _ = @sail(exchanged, soaked)
  }
}

test "14 lost keep the contract, 15 lose it, and the best is that of the better season" {
  var game = on_season_page()
  game.sail_to_december()
  expect words_of(game.press("")).has("Delivered 54 Lost 14 Limit 15 Best none yet")
  won = game.sail(16)
  expect won.has("Delivered 70 Lost 14 Limit 15 Best 70")
  expect won.has("The contract is yours for another year.")

  fresh = words_of(game.press("\r"))
  expect fresh.has("July Petrel - - - -") and fresh.has("Delivered 0 Lost 0 Limit 15 Best 70")
  expect words_of(on_season_page().press("")) == fresh

  game.sail_to_december()
  lost = game.sail(15)
  expect lost.has("December Northern Star 15 0 1 0") and lost.has("The contract is lost.")
  expect lost.has("Delivered 69 Lost 15 Limit 15 Best 70")
  expect words_of(on_season_page().press("")) == lost
}

test "sacks that are missed in August wait for September" {
  var game = on_season_page()
  _ = game.sail(12)
  expect game.sail(12).has("August Petrel 12 0 0 4")
  expect game.sail(16).has("September Corinna 16 0 0 0")
}

test "Esc in a season counts the sailing, and three of them lose the contract" {
  var game = on_season_page()
  july = words_of(game.press("\r\x1b"))
  expect july.has("EXCHANGED 0 SOAKED 0 MISSED 12")
  expect july.has("The passengers waved. The mail will keep until next month.")
  first_page = game.press("\r")
  expect words_of(first_page).has("July Petrel 0 0 0 12")
  _ = game.press("q")
  game = on_season_page()
  expect game.press("") == first_page

  sea = words_of(game.press("\r"))
  expect sea[19].ends_with("OURS{" ■".repeat(14)}") and sea[20].ends_with("THEIRS{" ■".repeat(14)}")
  august = game.press("\x1b")
  expect august.contains("MISSED 28") and august.count("(Jul)") == 12
  expect august.count("↑") == 15 and august.count("↓") == 15  // One of each is in the legend.
  expect words_of(august).has("The passengers waved.")
  page = words_of(game.press("\x1b"))
  expect page.has("August Petrel 0 0 12 16")
    and page.has("Delivered 0 Lost 12 Limit 15 Best none yet")

  _ = game.press("\r\x1b")
  ending = words_of(game.press("\r"))
  expect ending.has("September Corinna 0 0 28 0") and ending.has("The contract is lost.")
  expect ending.has("Delivered 0 Lost 40 Limit 15 Best 0")
}

test "the mail isn't said to keep after December" {
  var game = on_season_page()
  for sacks in [12, 16, 12, 16, 12] { _ = game.sail(sacks) }
  expect words_of(game.press("\r\x1b")).has("The passengers waved.")
}

test "Esc lets a sack in the air land and count, even in a pause" {
  var game = medicines_in_air(on_season_page())
  expect game.press(each("", "p")).lines()[23].ends_with("Esc end sailing  Q quit")
  expect words_of(game.press("\x1b")).has("EXCHANGED 4 SOAKED 0 MISSED 8")
  expect words_of(game.press("\r")).has("July Petrel 4 0 0 8")
  expect game.press("\r").contains("Get level with the hatch")
}

test "Q counts a sailing as Esc does, even in a pause or a window that's too small" {
  var game = medicines_in_air(on_season_page()), by_escape = copy game
  by_escape.app.leave_scene()
  _ = game.press(each("", "p"))
  game.session.resize(each((80, 24), (40, 10)))
  _ = game.press("q")
  expect game.session.has_quit() and game.app.book == by_escape.app.book
  expect words_of(on_season_page().press("")).has("July Petrel 4 0 0 8")
  load = logbook.load("book").0.season.load()
  expect load.size == 24 and load[0].label == "Knitted socks" and load[0].late_from == :july
}

test "a sailing that's over is counted once, however it's left" {
  var game = on_season_page()
  _ = game.press("\r")
  game.toss(12, trip => mate.is_good_moment(trip))
  counted = game.app.book
  expect counted.season.delivered() == 12
  expect game.wait(12).lines()[23].trim_end().ends_with("Esc receipt  Q quit")
  _ = game.press(each("", "\x1b", "q"))
  _ = game.wait(40)
  expect game.app.book == counted
}

test "a sailing is saved in the frame that ends it, and not before" {
  var game = on_season_page()
  _ = game.press("\r")
  game.toss(11, trip => mate.is_good_moment(trip))
  while not mate.is_good_moment(game.trip()) { game.hold_station(3.5) }
  _ = game.press(" ")
  while not game.trip().is_over() {
    expect not Fs.files.has("book")
    _ = game.wait(1)
  }

  expect words_of(on_season_page().press("")).has("July Petrel 12 0 0 0")
}

test "a single passage leaves a season's logbook as it is, however it ends" {
  var game = on_season_page()
  page = game.press("\r\x1b\r")
  changes = Fs.changes_tried
  _ = game.press("\x1bs\r{up.repeat(6)}")
  expect words_of(game.run_out()).has("EXCHANGED 0 SOAKED 5 MISSED 7")
  _ = game.press("\r\r\x1b")
  expect game.press("w\r") == page
  _ = game.press("\x1bs\rq")
  expect game.session.has_quit() and Fs.changes_tried == changes
}

// Enough to go through several seasons.
type Keys = List<u8> where it.size <= 80

test "whatever is pressed, the file has the logbook that's on the screen" (keys: Keys) {
  run_as_written()  // A save that was made to fail would rightly leave the file behind.
  var game = on_season_page()
  for key in keys {
    _ = game.press(["\r", "\r", "\x1b", "\x1b", up, down, "p", " ", "r"][key % 9])
    _ = game.wait(1)
    expect logbook.load("book").0 == game.app.book
  }
}

// Presses ↑ six times at once, and stops as the launch first strikes the hull.
fn Game.ram(edit self) -> Text {
  _ = @press(up.repeat(6))
  while @trip().news().is_empty() { @app.advance() }
  @press("")
}

test "R after a strike puts everything back, and the same keys strike at the same moment" {
  var game = at_sea()
  strike = game.ram()
  moment = game.trip().seconds()
  expect message(strike) == "Crunch! You hit the hull. Tax returns knocked overboard."
  expect (moment - 15.5).abs() < 0.5

  screen = game.press("r")
  expect message(screen) == "Get level with the hatch, and match the ship's speed."
  for reading in [
    "headland 1000 m",
    " 7.8 kn",
    "↑in ······◆······ out↓",
    "HATCH  64.0 m astern",
    "GAP    8.0 m",
    "OURS   ■ ■ ■ ■ ■ ■",
    "THEIRS ■ ■ ■ ■ ■ ■",
  ] {
    expect screen.contains(reading)
  }

  expect game.ram() == strike and game.trip().seconds() == moment
  expect words_of(game.run_out()).has("EXCHANGED 0 SOAKED 5 MISSED 7")
}

test "R with a sack in the air drops that sack too" {
  var game = medicines_in_air(Game {})
  expect game.press("r") == at_sea().press("")
  while not game.trip().is_over() {
    expect game.trip().mail.airborne is none and game.trip().news().is_empty()
    game.app.advance()
  }

  receipt = words_of(game.run_out())
  expect receipt[4] == "EXCHANGED 0 SOAKED 0 MISSED 12" and receipt[6] == "↑ Letters"
}

test "R leaves no splash behind" {
  var game = at_sea()
  game.toss(1, trip => would_splash(trip))
  expect game.wait(8).contains("Splash!")
  _ = game.press("r")
  expect game.frame().runs() == at_sea().frame().runs()
}

// What's shown in each of the next frames, with its colors.
fn Game.film(edit self, frames: Int) -> List<List<List<tui.Run>>> {
  List.filled_by(frames, _ => {
    @session.advance(40ms)
    @frame().runs()
  })
}

test "R in a pause shows the same sea as often as I like, and the harbor brings another" {
  var game = Game {}
  _ = game.press("s\r")
  first = game.film(250)
  expect not game.press("pr").contains("Paused") and game.film(250) == first
  _ = game.press("R")
  expect game.film(250) == first

  expect game.press("\x1b\r").contains("RMS Corinna")
  second = game.film(50)
  expect second != first[..50]
  _ = game.press("r")
  expect game.film(50) == second
}

test "R on the receipt starts that passage again, and the same keys give the same receipt" {
  var game = Game {}
  _ = game.press("ss\r")
  start = game.trip()

  // Tossing blind leaves the result to the swell.
  game.toss(12, _ => true)
  ending = game.trip()
  receipt = game.run_out()
  expect words_of(receipt).has("Enter back to the harbor R again Q quit")
  expect 0 < ending.mail.sacks.count(sack => sack.place is :water) < 12

  expect game.press(each("r", "R")).contains("RMS Northern Star, 18.0 knots")
  expect game.trip() == start and game.trip().mail.sacks.count(sack => sack.is_waiting()) == 12
  game.toss(12, _ => true)
  expect game.trip() == ending and game.run_out() == receipt
  expect game.press("\r").contains("> RMS Northern Star") and not Fs.files.has("book")
}

test "R after the end shows the receipt at once, even in a pause, and another R starts again" {
  var game = at_headland()
  _ = game.wait(10)
  _ = game.press(each("", "p"))
  expect game.press("r").contains("EXCHANGED 0             SOAKED 0                MISSED 12")
  expect game.press("r").contains("headland 1000 m")
  expect game.wait(25).contains("headland  991 m")
}

test "R does nothing in the harbor, or while the terminal is too small" {
  var game = Game {}
  expect game.press("rR") == Game {}.press("")
  _ = game.press("\r")
  expect game.trip() == at_sea().trip()
  screen = game.wait(125)
  game.session.resize((60, 20))
  expect game.press("r").contains("at least 80 by 24")
  game.session.resize((80, 24))
  expect game.press("") == screen
  _ = game.wait(25)
  expect game.trip().seconds() == 6.0

  // Nor does it in the harbor once there's a passage that it could repeat.
  harbor = game.press("\x1b")
  expect game.press("r") == harbor
}

test "the line of keys at sea names R with all the others, and none is cut off" {
  expect at_sea().press(each("", "p")).lines()[23]
    == " ←→ engine  ↑↓ rudder  C center  Space toss  P pause  R again  Esc leave  Q quit"
}

// Says that the screen doesn't offer R, and that pressing it changes nothing.
fn Game.ignores_r(edit self) -> Bool {
  before = @app
  screen = @press("")
  not screen.contains("R again")
    and @press("rR") == screen
    and @app.scene == before.scene
    and @app.book == before.book
}

test "R gives no second try anywhere in a season" {
  expect on_season_page().ignores_r()
  var game = medicines_in_air(on_season_page())
  expect game.ignores_r()
  expect game.press("p").contains("Paused") and game.ignores_r()
  _ = game.press("p")
  while not game.trip().is_over() { game.hold_station(3.5) }
  expect game.ignores_r()
  expect words_of(game.run_out()).has("EXCHANGED 4 SOAKED 0 MISSED 8") and game.ignores_r()
  expect words_of(game.press("\r")).has("July Petrel 4 0 0 8") and game.ignores_r()
}

test "the first frame comes a whole frame after R, however the dropped try was timed" {
  var game = at_sea()
  _ = game.wait(3)
  game.session.advance(Duration.from_ms(each(0, 1, 25, 39, 40)))
  _ = game.press("r")
  game.session.advance(39ms)
  _ = game.frame()
  expect game.trip().steps == 0
  game.session.advance(1ms)
  _ = game.frame()
  expect game.trip().steps == 2
}

// A key, and how many milliseconds pass before it.
data Stroke { delay: Delay, key: u8 }
type Delay = Int where 0 <= it <= 100
type Strokes = List<Stroke> where it.size <= 12

// Plays the keys on a clock that's finer than the frames, and returns the passage after each.
fn Game.play(edit self, strokes: [Stroke]) -> List<(Passage, Bool)> {
  strokes.map(stroke => {
    var left_ms = Int(stroke.delay)
    while left_ms > 0 {
      nap = min(left_ms, @session.next_timeout()?.ms() else left_ms)
      @session.advance(Duration.from_ms(nap))
      _ = @frame()
      left_ms -= nap
    }

    _ = @press([up, down, right, left, "c", " ", "p"][stroke.key % 7])
    (@trip(), @app.is_paused)
  })
}

test "whatever the dropped try was, the same keys at the same moments give the same passage" (
  seed: u64,
  line: u8,
  dropped: Strokes,
  strokes: Strokes,
) {
  var game = Game { app: App.new(seed) }
  _ = game.press("{down.repeat(line % 3)}\r")
  var first_try = copy game
  _ = game.play(dropped)
  _ = game.press("r")
  expect game.play(strokes) == first_try.play(strokes)
}
