// Plays the game by its keys, with no terminal. Its logbook is "book", on the test's fake disk.
import extra/term_ui as ui
import extra/tui
import ../app { App }
import ../logbook_file { LogbookFile }
import ../mate
import ../passage { Passage }
import ../view
import ./coxswain

pub const up = "\x1b[A"
pub const down = "\x1b[B"
pub const right = "\x1b[C"
pub const left = "\x1b[D"

pub data Game { app: App = fresh_app(1), session: ui.Session = ui.Session.new((80, 24)) }

// The seed chooses the swells.
pub fn fresh_app(seed: u64) -> App { App.new(seed, LogbookFile.new("book")) }

pub fn Game.frame(edit self) -> tui.Frame {
  edit app = @app
  @session.render((edit provider) => with ui.View = edit provider { view.show(edit app) })
}

// Returns the text on the screen after these keys are typed. An Esc among them is pressed alone,
// and is never taken for Alt.
pub fn Game.press(edit self, keys: Str) -> Text {
  @session.send_keys(keys, uses_alt: false)
  @frame().text()
}

// Lets this many frames of 40 ms go by, and returns the text on the screen.
pub fn Game.wait(edit self, frames: Int) -> Text {
  for _ in 0..frames {
    @session.advance(40ms)
    _ = @frame()
  }

  @frame().text()
}

// Moves on by the two steps of a frame, without drawing it.
pub fn Game.skip_frame(edit self) {
  for _ in 0..2 { @app.advance() }
}

// Lets the passage run until its receipt shows, and returns that.
pub fn Game.run_out(edit self) -> Text {
  while @app.scene is :at_sea(_) { @app.advance() }
  @press("")
}

pub fn Game.trip(self) -> Passage {
  :at_sea(trip) = @app.scene else panic("the launch isn't at sea")
  trip
}

// Has the coxswain hold the launch this far from the hatch for one more step.
pub fn Game.hold_station(edit self, gap: F64) {
  for order in coxswain.orders(@trip(), gap) { @app.give(order) }
  @app.advance()
}

// Holds station, and tosses when that's wanted, until this many more sacks have left their vessels
// and come down. As the mate supposes, it steers only between tosses.
pub fn Game.toss(edit self, count: Int, wants_toss: fn(Passage) -> Bool) {
  for _ in 0..count {
    while @trip().refusal() is not none or not wants_toss(@trip()) {
      expect not @trip().is_over()
      @hold_station(3.5)
    }

    @app.give(:toss)
    while @trip().mail.airborne is not none { @app.advance() }
  }
}

// Casts off to meet the Petrel.
pub fn at_sea() -> Game {
  var game = Game {}
  _ = game.press("\r")
  game
}

// Starts the game with whatever logbook has been saved, and opens the season.
pub fn on_season_page() -> Game {
  var game = Game { app: App.new(1, LogbookFile.open("book")) }
  _ = game.press("w\r")
  game
}

// Leaves the launch alone beside the Northern Star, and stops a second before the headland.
pub fn near_headland() -> Game {
  var game = Game {}
  _ = game.press("ss\r")
  while game.trip().seconds() < 107.0 { game.app.advance() }
  game
}

pub fn at_headland() -> Game {
  var game = near_headland()
  while not game.wait(1).contains("headland    0 m") {}
  game
}

// Casts off, exchanges three sacks, and calls the Medicines down as the mate shouts.
pub fn medicines_in_air(take game: Game) -> Game {
  _ = game.press("\r")
  game.toss(3, trip => mate.is_good_moment(trip))
  while not mate.is_good_moment(game.trip()) { game.hold_station(3.5) }
  expect game.press("").contains("NOW!")
  _ = game.press(" ")
  expect game.wait(5).contains("Sack away!")
  game
}

// Exchanges eleven sacks, tosses the Tea when that's wanted, and stops as it lands.
pub fn last_sack_landed(wants_tea: fn(Passage) -> Bool) -> Game {
  var game = at_sea()
  while not game.trip().is_over() {
    trip = game.trip()
    if trip.refusal() is none {
      is_tea = trip.mail.next()?.label == "Tea"
      if (if is_tea { wants_tea(trip) } else { mate.is_good_moment(trip) }) { game.app.give(:toss) }
    }

    game.hold_station(4.5)
  }

  game
}
