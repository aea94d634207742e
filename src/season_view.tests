// Seasons that are played by the keys, and read from their page. season.tests covers the counting.
import system { FakeDisk }
import ./helpers/game { Game, on_season_page, up }
import ./helpers/screens { words_of }
import ./helpers/tosses { would_splash }
import ./mate

with Fs, Disk, FileInfo, FileControl = FakeDisk.new()

test "the season's page starts with nothing sailed, and single passages leave it so" {
  var game = Game {}
  page = game.press("w\r")
  expect words_of(page)[3..14] == [
    "MONTH SHIP DELIVERED SOAKED RETURNED WAITING",
    "July Petrel - - - -",
    "August Petrel - - - -",
    "September Corinna - - - -",
    "October Corinna - - - -",
    "November Northern Star - - - -",
    "December Northern Star - - - -",
    "═".repeat(72),
    "Delivered 0 Lost 0 Limit 15 Best none yet",
    "",
    "Next is July, the Petrel, with 12 sacks.",
  ]

  expect page.contains("Lose 15, and you lose the contract.")
  expect game.press("\x1b").contains("> The season")
  _ = game.press("s\r")
  expect words_of(game.run_out()).has("Enter back to the harbor R again Q quit")
  expect game.press("\r\r\x1b").contains("> RMS Petrel")
  expect game.press("w\r") == page and not Fs.files.has("book")
}

test "the line of keys says what Enter does, from the harbor to the end of a season" {
  var game = Game {}
  expect game.press(up).contains("Enter open the season")
  expect game.press("\r").contains("Enter cast off")
  expect game.press("\r\x1b\r".repeat(3)).contains("Enter start a new season")
}

test "strikes spill the last of the island's sacks, and the season ends when 15 are lost" {
  var game = on_season_page()
  _ = game.press("\r{up.repeat(6)}")
  expect words_of(game.run_out()).has("Alongside RMS Petrel, at 12.5 knots, in July")
  page = words_of(game.press(each("\r", "\x1b")))
  expect page.has("July Petrel 0 5 0 7")
  expect page.has("Next is August, the Petrel, with 23 sacks, 7 of them late.")

  sea = words_of(game.press("\r{up.repeat(6)}"))
  expect sea[0].starts_with("August: RMS Petrel")
  expect sea[19].ends_with("OURS{" ■".repeat(9)}") and sea[20].ends_with("THEIRS{" ■".repeat(14)}")
  expect words_of(game.run_out())[4..15] == [
    "EXCHANGED 0",
    "SOAKED 5",
    "↑ Postcards ↑ Smoked herring ↑ Tax returns",
    "↑ Wool ↑ Lace",
    "MISSED 18",
    "↑ Letters (Jul) ↓ Newspapers (Jul) ↓ Medicines (Jul)",
    "↓ Pension money (Jul) ↓ Seed catalogs (Jul) ↓ School books (Jul)",
    "↓ Tea (Jul) ↑ Letters ↓ Newspapers",
    "↑ Parcels ↓ Medicines ↑ Knitted socks",
    "↓ Pension money ↓ Seed catalogs ↓ School books",
    "↓ Tea ↓ Lamp oil ↓ Almanacs",
  ]

  ending = words_of(game.press("\r"))
  expect ending.has("August Petrel 0 5 18 0") and ending.has("September Corinna - - - -")
  expect ending.has("Delivered 0 Lost 28 Limit 15 Best 0") and ending.has("The contract is lost.")
}

// Sails from the season's page and back to it. It soaks some sacks, exchanges some, and misses the
// rest.
fn Game.sail(edit self, exchanged: Int, soaked: Int = 0) -> List<Text> {
  _ = @press("\r")
  @toss(soaked, trip => would_splash(trip))
  @toss(exchanged, trip => mate.is_good_moment(trip))
  while not @trip().is_over() { @hold_station(3.5) }
  _ = @run_out()
  words_of(@press("\r"))
}

test "good steering and timing deliver all 84 sacks" {
  var game = on_season_page()
  for sacks in [12, 16, 12, 16, 12] { _ = game.sail(sacks) }
  page = game.sail(16)
  expect page.has("Delivered 84 Lost 0 Limit 15 Best 84")
  expect page.has("The contract is yours for another year.")
}

// By the end of November it has soaked 14 sacks, and delivered the other 54.
fn Game.sail_to_december(edit self) {
  for (exchanged, soaked) in [(10, 2), (13, 3), (9, 3), (13, 3), (9, 3)] {
    _ = @sail(exchanged, soaked)
  }
}

test "14 lost keep the contract, 15 lose it, and the best is that of the better season" {
  var game = on_season_page()
  game.sail_to_december()
  expect words_of(game.press("")).has("Delivered 54 Lost 14 Limit 15 Best none yet")
  won = game.sail(16)
  expect won.has("Delivered 70 Lost 14 Limit 15 Best 70")
  expect won.has("The contract is yours for another year.")

  fresh = words_of(game.press("\r"))
  expect fresh.has("July Petrel - - - -") and fresh.has("Delivered 0 Lost 0 Limit 15 Best 70")
  expect words_of(on_season_page().press("")) == fresh

  game.sail_to_december()
  lost = game.sail(15)
  expect lost.has("December Northern Star 15 0 1 0") and lost.has("The contract is lost.")
  expect lost.has("Delivered 69 Lost 15 Limit 15 Best 70")
  expect words_of(on_season_page().press("")) == lost
}

test "sacks that are missed in August wait for September" {
  var game = on_season_page()
  _ = game.sail(12)
  expect game.sail(12).has("August Petrel 12 0 0 4")
  expect game.sail(16).has("September Corinna 16 0 0 0")
}

test "the mail isn't said to keep after December" {
  var game = on_season_page()
  for sacks in [12, 16, 12, 16, 12] { _ = game.sail(sacks) }
  expect words_of(game.press("\r\x1b")).has("The passengers waved.")
}
