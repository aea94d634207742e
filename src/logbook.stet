// What's remembered from one game to the next: the season, and the player's best.
import bytes { Bytes }
import io
import ./mail { Sack }
import ./season { Count, Season }

// A logbook takes a few hundred bytes, so there's no need to read all of a huge file.
const max_file_bytes = 65_536

// `best` is the most sacks delivered in any season that has ended.
pub type Logbook { pub readonly season: Season, pub readonly best: Count? }
  claim if @season.is_over() { @best is some(most) and most >= @season.delivered() }

pub Logbook is Bytes { is_saved = true }

// Whatever is saved can be opened again.
claim every book: Logbook { bytes.try_decode<Logbook>(bytes.encode(book)) == book }

pub fn Logbook.new() -> Logbook { Logbook { season: Season.new(), best: none } }

pub fn Logbook.record(edit self, sacks: [Sack]) {
  proved require @season.is_load(sacks), every sack in sacks { sack.place is not :air }

  claim season.counted(old @season, @season, sacks)

  // The best changes only when a season ends, and never goes down.
  claim if not @season.is_over() { @best == old @best }
  claim if @season.is_over() {
    @best
      == if old @best is some(most) and most > @season.delivered() {
        most
      } else {
        @season.delivered()
      }
  }

  @season.record(sacks)
  if @season.is_over() { @best = max(@best else 0, @season.delivered()) }
}

pub fn Logbook.start_season(edit self) {
  require @season.is_over()

  claim @season.sailed.is_empty() and @best == old @best

  @season = Season.new()
}

// Returns a fresh logbook if there's no file.
pub fn load(file: Path) -> Logbook fails io.Error | NotALogbook {
  claim never uses files except [files.read]

  saved = io.read(file, max_file_bytes) catch io.Error { reason: :missing, .. } {
    return Logbook.new()
  }

  bytes.try_decode<Logbook>(saved) else fail NotALogbook { path: file.display() }
}

pub data NotALogbook { path: Text }

pub NotALogbook is Shown {
  fn text(self) -> LogLine { "{@path}: it isn't a logbook" }
}

pub data NotSaved { path: Text? }

pub NotSaved is Shown {
  fn text(self) -> LogLine {
    path = @path else return "the logbook couldn't be saved"
    "{path}: the logbook couldn't be saved"
  }
}

// Replaces the file all at once, and returns false if it can't. A signal that's stopping the game
// doesn't cancel it.
pub fn Logbook.save(self, file: Path) -> Bool {
  claim before io.save(_, saved, durable) { bytes.spells(saved, self) and durable }
  claim never uses files except [io.save]

  as_cleanup(() => io.save(file, bytes.encode(self))) catch _ { return false }
  true
}
