// What's remembered from one game to the next: the season, and the player's best.
import bytes { Bytes }
import io
import ./mail { Sack }
import ./season { Count, Season }

// A logbook takes a few hundred bytes, so there's no need to read all of a huge file.
const max_file_bytes = 65_536

// `best` is the most sacks delivered in any season that has ended.
pub type Logbook { pub readonly season: Season, pub readonly best: Count? }
  claim if @season.is_over() { @best is some(most) and most >= @season.delivered() }

pub Logbook is Bytes { is_saved = true }

pub fn Logbook.new() -> Logbook { Logbook { season: Season.new(), best: none } }

pub fn Logbook.record(edit self, sacks: [Sack]) {
  @season.record(sacks)
  if @season.is_over() { @best = max(@best else 0, @season.delivered()) }
}

pub fn Logbook.start_season(edit self) {
  require @season.is_over()

  @season = Season.new()
}

// Returns a fresh logbook if there's no file.
pub fn load(file: Path) -> Logbook fails io.Error | NotALogbook {
  saved = io.read(file, max_file_bytes) catch io.Error { reason: :missing, .. } {
    return Logbook.new()
  }

  bytes.try_decode<Logbook>(saved) else fail NotALogbook { path: file.display() }
}

pub data NotALogbook { path: Text }

pub NotALogbook is Shown {
  fn text(self) -> LogLine { "{@path}: it isn't a logbook" }
}

// Replaces the file all at once, and returns false if it can't. A signal that's stopping the game
// doesn't cancel it.
pub fn Logbook.save(self, file: Path) -> Bool {
  as_cleanup(() => io.save(file, bytes.encode(self))) catch _ { return false }
  true
}
