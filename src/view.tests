// Which screen shows, what the keys do in the harbor and at sea, and that the game keeps time.
import system { FakeDisk }
import ./helpers/game { Game, at_sea, down, left, right, up }

with Fs, Disk, FileInfo, FileControl = FakeDisk.new()

test "the arrows choose a ship or the season, and go around the list" {
  var game = Game {}
  expect game.press("").contains("> RMS Petrel")
  expect game.press(down).contains("> RMS Corinna")
  expect game.press(up + up).contains("> The season")
  expect game.press("w").contains("> RMS Northern Star")
  expect game.press("ss").contains("> RMS Petrel")
}

test "Enter casts off to meet the chosen ship, and Esc gives up" {
  var game = Game {}
  expect game.press("s\r").contains("RMS Corinna, 15.0 knots")
  expect game.press("\x1b").contains("> RMS Corinna")
}

test "the arrows and their letters work the engine and the rudder" {
  var game = at_sea()
  _ = game.press(each(right + right + left + up + up + up + down, "ddawwws", "DDAWWWS"))
  expect game.trip().launch.engine.order == 8 and game.trip().launch.rudder.order == -2
  _ = game.press("c")
  expect game.trip().launch.rudder.order == 0
}

test "the first keys in README.md lead to the screen that it shows" {
  var game = at_sea()
  _ = game.press(right.repeat(4))
  _ = game.wait(50)
  screen = game.press("p")
  expect screen.contains("ENGINE ━━━━━━━━━━━◆········· 12.3 kn")
  expect screen.contains("RUDDER ↑in ······◆······ out↓")
  expect screen.contains("Paused. Press P to go on.")
}

test "the game keeps real time" {
  var game = at_sea()
  expect game.wait(250).contains("headland  936 m")
  expect game.trip().seconds() == 10.0
}

test "nothing moves, and no order is taken, during a pause" {
  var game = at_sea()
  before = game.trip()
  expect game.press("pdw").contains("Paused")
  _ = game.wait(10)
  expect game.trip() == before
  _ = game.press("p")
  _ = game.wait(10)
  expect game.trip().steps == 20
}

test "a passage waits while the terminal is too small" {
  var game = at_sea()
  game.session.resize(each((79, 24), (80, 23)))
  _ = game.frame()
  expect game.wait(10).contains("at least 80 by 24") and game.trip().steps == 0
  game.session.resize((80, 24))
  expect game.wait(10).contains("ENGINE") and game.trip().steps > 0
}

test "a screen of any size can be drawn" (columns: u8, rows: u8) {
  var game = at_sea()
  game.session.resize((Int(columns), Int(rows)))
  _ = game.frame()
}
