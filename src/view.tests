// A Session runs the view with no terminal.
import system { FakeDisk }
import ./helpers/game { Game, at_sea, down, left, on_season_page, right, up }
import ./helpers/screens { words_of }
import ./helpers/tosses { would_splash }
import ./logbook
import ./mate

with Fs, Disk, FileInfo, FileControl = FakeDisk.new()

test "the arrows choose a ship or the season, and go around the list" {
  var game = Game {}
  expect game.press("").contains("> RMS Petrel")
  expect game.press(down).contains("> RMS Corinna")
  expect game.press(up + up).contains("> The season")
  expect game.press("w").contains("> RMS Northern Star")
  expect game.press("ss").contains("> RMS Petrel")
}

test "Enter casts off to meet the chosen ship, and Esc gives up" {
  var game = Game {}
  expect game.press("s\r").contains("RMS Corinna, 15.0 knots")
  expect game.press("\x1b").contains("> RMS Corinna")
}

test "the arrows and their letters work the engine and the rudder" {
  var game = at_sea()
  _ = game.press(each(right + right + left + up + up + up + down, "ddawwws", "DDAWWWS"))
  expect game.trip().launch.engine.order == 8 and game.trip().launch.rudder.order == -2
  _ = game.press("c")
  expect game.trip().launch.rudder.order == 0
}

test "the gauge shows an order at once, and the engine catching up later" {
  var game = at_sea()
  expect game.press("dddddd").contains("━━━━━━━━·····◆······· 14.5 kn")
  expect game.wait(50).contains("━━━━━━━━━━━━━◆······· 14.5 kn")
}

test "the game keeps real time" {
  var game = at_sea()
  expect game.wait(250).contains("headland  936 m")
  expect game.trip().seconds() == 10.0
}

test "nothing moves, and no order is taken, during a pause" {
  var game = at_sea()
  before = game.trip()
  expect game.press("pdw").contains("Paused")
  _ = game.wait(10)
  expect game.trip() == before
  _ = game.press("p")
  _ = game.wait(10)
  expect game.trip().steps == 20
}

test "a passage waits while the terminal is too small" {
  var game = at_sea()
  game.session.resize(each((79, 24), (80, 23)))
  _ = game.frame()
  expect game.wait(10).contains("at least 80 by 24") and game.trip().steps == 0
  game.session.resize((80, 24))
  expect game.wait(10).contains("ENGINE") and game.trip().steps > 0
}

test "a screen of any size can be drawn" (columns: u8, rows: u8) {
  var game = at_sea()
  game.session.resize((Int(columns), Int(rows)))
  _ = game.frame()
}

test "the season's page starts with nothing sailed, and single passages leave it so" {
  var game = Game {}
  page = game.press("w\r")
  expect words_of(page)[3..14] == [
    "MONTH SHIP DELIVERED SOAKED RETURNED WAITING",
    "July Petrel - - - -",
    "August Petrel - - - -",
    "September Corinna - - - -",
    "October Corinna - - - -",
    "November Northern Star - - - -",
    "December Northern Star - - - -",
    "═".repeat(72),
    "Delivered 0 Lost 0 Limit 15 Best none yet",
    "",
    "Next is July, the Petrel, with 12 sacks.",
  ]

  expect page.contains("Lose 15, and you lose the contract.")
  expect game.press("\x1b").contains("> The season")
  _ = game.press("s\r")
  expect words_of(game.run_out()).has("Enter back to the harbor R again Q quit")
  expect game.press("\r\r\x1b").contains("> RMS Petrel")
  expect game.press("w\r") == page and not Fs.files.has("book")
}

test "strikes spill the last of the island's sacks, and the season ends when 15 are lost" {
  var game = on_season_page()
  _ = game.press("\r{up.repeat(6)}")
  expect words_of(game.run_out()).has("Alongside RMS Petrel, at 12.5 knots, in July")
  page = words_of(game.press(each("\r", "\x1b")))
  expect page.has("July Petrel 0 5 0 7")
  expect page.has("Next is August, the Petrel, with 23 sacks, 7 of them late.")

  sea = words_of(game.press("\r{up.repeat(6)}"))
  expect sea[0].starts_with("August: RMS Petrel")
  expect sea[19].ends_with("OURS{" ■".repeat(9)}") and sea[20].ends_with("THEIRS{" ■".repeat(14)}")
  expect words_of(game.run_out())[4..15] == [
    "EXCHANGED 0",
    "SOAKED 5",
    "↑ Postcards ↑ Smoked herring ↑ Tax returns",
    "↑ Wool ↑ Lace",
    "MISSED 18",
    "↑ Letters (Jul) ↓ Newspapers (Jul) ↓ Medicines (Jul)",
    "↓ Pension money (Jul) ↓ Seed catalogs (Jul) ↓ School books (Jul)",
    "↓ Tea (Jul) ↑ Letters ↓ Newspapers",
    "↑ Parcels ↓ Medicines ↑ Knitted socks",
    "↓ Pension money ↓ Seed catalogs ↓ School books",
    "↓ Tea ↓ Lamp oil ↓ Almanacs",
  ]

  ending = words_of(game.press("\r"))
  expect ending.has("August Petrel 0 5 18 0") and ending.has("September Corinna - - - -")
  expect ending.has("Delivered 0 Lost 28 Limit 15 Best 0") and ending.has("The contract is lost.")
}

// Sails from the season's page and back to it. It soaks some sacks, exchanges some, and misses the
// rest.
fn Game.sail(edit self, exchanged: Int, soaked: Int = 0) -> List<Text> {
  _ = @press("\r")
  @toss(soaked, trip => would_splash(trip))
  @toss(exchanged, trip => mate.is_good_moment(trip))
  while not @trip().is_over() { @hold_station(3.5) }
  _ = @run_out()
  words_of(@press("\r"))
}

test "good steering and timing deliver all 84 sacks" {
  var game = on_season_page()
  for sacks in [12, 16, 12, 16, 12] { _ = game.sail(sacks) }
  page = game.sail(16)
  expect page.has("Delivered 84 Lost 0 Limit 15 Best 84")
  expect page.has("The contract is yours for another year.")
}

// By the end of November it has soaked 14 sacks, and delivered the other 54.
fn Game.sail_to_december(edit self) {
  for (exchanged, soaked) in [(10, 2), (13, 3), (9, 3), (13, 3), (9, 3)] {
    _ = @sail(exchanged, soaked)
  }
}

test "14 lost keep the contract, 15 lose it, and the best is that of the better season" {
  var game = on_season_page()
  game.sail_to_december()
  expect words_of(game.press("")).has("Delivered 54 Lost 14 Limit 15 Best none yet")
  won = game.sail(16)
  expect won.has("Delivered 70 Lost 14 Limit 15 Best 70")
  expect won.has("The contract is yours for another year.")

  fresh = words_of(game.press("\r"))
  expect fresh.has("July Petrel - - - -") and fresh.has("Delivered 0 Lost 0 Limit 15 Best 70")
  expect words_of(on_season_page().press("")) == fresh

  game.sail_to_december()
  lost = game.sail(15)
  expect lost.has("December Northern Star 15 0 1 0") and lost.has("The contract is lost.")
  expect lost.has("Delivered 69 Lost 15 Limit 15 Best 70")
  expect words_of(on_season_page().press("")) == lost
}

test "sacks that are missed in August wait for September" {
  var game = on_season_page()
  _ = game.sail(12)
  expect game.sail(12).has("August Petrel 12 0 0 4")
  expect game.sail(16).has("September Corinna 16 0 0 0")
}

test "the mail isn't said to keep after December" {
  var game = on_season_page()
  for sacks in [12, 16, 12, 16, 12] { _ = game.sail(sacks) }
  expect words_of(game.press("\r\x1b")).has("The passengers waved.")
}

test "a sailing is saved in the frame that ends it, and not before" {
  var game = on_season_page()
  _ = game.press("\r")
  game.toss(11, trip => mate.is_good_moment(trip))
  while not mate.is_good_moment(game.trip()) { game.hold_station(3.5) }
  _ = game.press(" ")
  while not game.trip().is_over() {
    expect not Fs.files.has("book")
    _ = game.wait(1)
  }

  expect words_of(on_season_page().press("")).has("July Petrel 12 0 0 0")
}

test "a single passage leaves a season's logbook as it is, however it ends" {
  var game = on_season_page()
  page = game.press("\r\x1b\r")
  changes = Fs.changes_tried
  _ = game.press("\x1bs\r{up.repeat(6)}")
  expect words_of(game.run_out()).has("EXCHANGED 0 SOAKED 5 MISSED 7")
  _ = game.press("\r\r\x1b")
  expect game.press("w\r") == page
  _ = game.press("\x1bs\rq")
  expect game.session.has_quit() and Fs.changes_tried == changes
}

// Enough to go through several seasons.
type Keys = List<u8> where it.size <= 80

test "whatever is pressed, the file has the logbook that's on the screen" (keys: Keys) {
  run_as_written()  // A save that was made to fail would rightly leave the file behind.
  var game = on_season_page()
  for key in keys {
    _ = game.press(["\r", "\r", "\x1b", "\x1b", up, down, "p", " ", "r"][key % 9])
    _ = game.wait(1)
    expect logbook.load("book").0 == game.app.book
  }
}
