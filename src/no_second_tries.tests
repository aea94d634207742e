// A season has no second tries: Esc and Q count the sailing, once, and R does nothing.
import system { FakeDisk }
import ./helpers/game { Game, medicines_in_air, on_season_page }
import ./helpers/screens { words_of }
import ./logbook_file { LogbookFile }
import ./mate

with Fs, Disk, FileInfo, FileControl = FakeDisk.new()

test "Esc in a season counts the sailing, and three of them lose the contract" {
  var game = on_season_page()
  july = words_of(game.press("\r\x1b"))
  expect july.has("EXCHANGED 0 SOAKED 0 MISSED 12")
  expect july.has("The passengers waved. The mail will keep until next month.")
  first_page = game.press("\r")
  expect words_of(first_page).has("July Petrel 0 0 0 12")
  _ = game.press("q")
  game = on_season_page()
  expect game.press("") == first_page

  sea = words_of(game.press("\r"))
  expect sea[19].ends_with("OURS{" ■".repeat(14)}") and sea[20].ends_with("THEIRS{" ■".repeat(14)}")
  august = game.press("\x1b")
  expect august.contains("MISSED 28") and august.count("(Jul)") == 12
  expect august.count("↑") == 15 and august.count("↓") == 15  // One of each is in the legend.
  expect words_of(august).has("The passengers waved.")
  page = words_of(game.press("\x1b"))
  expect page.has("August Petrel 0 0 12 16")
    and page.has("Delivered 0 Lost 12 Limit 15 Best none yet")

  _ = game.press("\r\x1b")
  ending = words_of(game.press("\r"))
  expect ending.has("September Corinna 0 0 28 0") and ending.has("The contract is lost.")
  expect ending.has("Delivered 0 Lost 40 Limit 15 Best 0")
}

test "Esc lets a sack in the air land and count, even in a pause" {
  var game = medicines_in_air(on_season_page())
  expect game.press(each("", "p")).lines()[23].ends_with("Esc end sailing  Q quit")
  expect words_of(game.press("\x1b")).has("EXCHANGED 4 SOAKED 0 MISSED 8")
  expect words_of(game.press("\r")).has("July Petrel 4 0 0 8")
  expect game.press("\r").contains("Get level with the hatch")
}

test "Q counts a sailing as Esc does, even in a pause or a window that's too small" {
  var game = medicines_in_air(on_season_page()), by_escape = copy game
  by_escape.app.end_passage()
  _ = game.press(each("", "p"))
  game.session.resize(each((80, 24), (40, 10)))
  _ = game.press("q")
  expect game.session.has_quit() and game.app.file.book == by_escape.app.file.book
  expect words_of(on_season_page().press("")).has("July Petrel 4 0 0 8")
  load = LogbookFile.open("book").book.season.load()
  expect load.size == 24 and load[0].label == "Knitted socks" and load[0].late_from == :july
}

test "a sailing that's over is counted once, however it's left" {
  var game = on_season_page()
  _ = game.press("\r")
  game.toss(12, trip => mate.is_good_moment(trip))
  counted = game.app.file.book
  expect counted.season.delivered() == 12
  expect game.wait(12).lines()[23].trim_end().ends_with("Esc receipt  Q quit")
  _ = game.press(each("", "\x1b", "q"))
  _ = game.wait(40)
  expect game.app.file.book == counted
}

// Says that the screen doesn't offer R, and that pressing it changes nothing.
fn Game.ignores_r(edit self) -> Bool {
  before = @app
  screen = @press("")
  not screen.contains("R again")
    and @press("rR") == screen
    and @app.scene == before.scene
    and @app.file.book == before.file.book
}

test "R gives no second try anywhere in a season" {
  expect on_season_page().ignores_r()
  var game = medicines_in_air(on_season_page())
  expect game.ignores_r()
  expect game.press("p").contains("Paused") and game.ignores_r()
  _ = game.press("p")
  while not game.trip().is_over() { game.hold_station(3.5) }
  expect game.ignores_r()
  expect words_of(game.run_out()).has("EXCHANGED 4 SOAKED 0 MISSED 8") and game.ignores_r()
  expect words_of(game.press("\r")).has("July Petrel 4 0 0 8") and game.ignores_r()
}
