// When the game saves its logbook, and when it doesn't.
import system { FakeDisk }
import ./helpers/game { down, on_season_page, up }
import ./helpers/screens { words_of }
import ./logbook_file { LogbookFile }
import ./mate

with Fs, Disk, FileInfo, FileControl = FakeDisk.new()

test "a sailing is saved in the frame that ends it, and not before" {
  var game = on_season_page()
  _ = game.press("\r")
  game.toss(11, trip => mate.is_good_moment(trip))
  while not mate.is_good_moment(game.trip()) { game.hold_station(3.5) }
  _ = game.press(" ")
  while not game.trip().is_over() {
    expect not Fs.files.has("book")
    _ = game.wait(1)
  }

  expect words_of(on_season_page().press("")).has("July Petrel 12 0 0 0")
}

test "a single passage leaves a season's logbook as it is, however it ends" {
  var game = on_season_page()
  page = game.press("\r\x1b\r")
  changes = Fs.changes_tried
  _ = game.press("\x1bs\r{up.repeat(6)}")
  expect words_of(game.run_out()).has("EXCHANGED 0 SOAKED 5 MISSED 7")
  _ = game.press("\r\r\x1b")
  expect game.press("w\r") == page
  _ = game.press("\x1bs\rq")
  expect game.session.has_quit() and Fs.changes_tried == changes
}

// Enough to go through several seasons.
type Keys = List<u8> where it.size <= 80

test "whatever is pressed, the file has the logbook that's on the screen" (keys: Keys) {
  run_as_written()  // A save that was made to fail would rightly leave the file behind.
  var game = on_season_page()
  for key in keys {
    _ = game.press(["\r", "\r", "\x1b", "\x1b", up, down, "p", " ", "r"][key % 9])
    _ = game.wait(1)
    expect LogbookFile.open("book").book == game.app.file.book
  }
}
