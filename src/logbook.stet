// What's remembered from one game to the next: the season, and the player's best.
import bytes { Bytes }
import file_changes { Snapshot }
import io
import ./mail { Sack }
import ./season { Count, Season }

// A logbook takes a few hundred bytes, so there's no need to read all of a huge file.
const max_file_bytes = 65_536

// A new logbook has the permissions of any other new file, which the umask decides.
const usual_mode = 0o666

// `best` is the most sacks delivered in any season that has ended.
pub type Logbook { pub readonly season: Season, pub readonly best: Count? }
  claim if @season.is_over() { @best is some(most) and most >= @season.delivered() }

pub Logbook is Bytes { is_saved = true }

// Whatever is saved can be opened again.
claim every book: Logbook { bytes.try_decode<Logbook>(bytes.encode(book)) == book }

pub fn Logbook.new() -> Logbook { Logbook { season: Season.new(), best: none } }

pub fn Logbook.record(edit self, sacks: [Sack]) {
  proved require @season.is_load(sacks), every sack in sacks { sack.place is not :air }

  claim season.counted(old @season, @season, sacks)

  // The best changes only when a season ends, and never goes down.
  claim if not @season.is_over() { @best == old @best }
  claim if @season.is_over() {
    @best
      == if old @best is some(most) and most > @season.delivered() {
        most
      } else {
        @season.delivered()
      }
  }

  @season.record(sacks)
  if @season.is_over() { @best = max(@best else 0, @season.delivered()) }
}

pub fn Logbook.start_season(edit self) {
  require @season.is_over()

  claim @season.sailed.is_empty() and @best == old @best

  @season = Season.new()
}

// What this game last read from the logbook's file, or wrote there. It's none until it has done so.
pub type Known { contents: List<u8>? }

pub fn Known.nothing() -> Known { Known { contents: none } }

// Returns a fresh logbook if there's no file.
pub fn load(file: Path) -> (Logbook, Known) fails io.Error | NotALogbook {
  claim never uses files except [files.read]
  claim if succeeds and result.1.contents is some(contents) {
    any io.read(_, _) returned saved { saved == contents }
  }

  saved = io.read(file, max_file_bytes) catch io.Error { reason: :missing, .. } {
    return (Logbook.new(), Known.nothing())
  }

  book = bytes.try_decode<Logbook>(saved) else fail NotALogbook { path: file.display() }
  (book, Known { contents: saved })
}

pub data NotALogbook { path: Text }

pub NotALogbook is Shown {
  fn text(self) -> LogLine { "{@path}: it isn't a logbook" }
}

pub data NotSaved { path: Text? }

pub NotSaved is Shown {
  fn text(self) -> LogLine {
    path = @path else return "the logbook couldn't be saved"
    "{path}: the logbook couldn't be saved"
  }
}

// Replaces the file all at once, if it's missing or still holds what's known. Returns false if it
// doesn't, or the save fails. A signal that's stopping the game doesn't cancel it.
pub fn Logbook.save(self, file: Path, edit known: Known) -> Bool {
  claim before Snapshot.replace_if_unchanged(expected, _, saved, _) {
    bytes.spells(saved, self) and (expected.bytes is none or expected.bytes == old known.contents)
  }

  claim never uses files except [files.read, Snapshot.replace_if_unchanged]
  claim result == (Snapshot.replace_if_unchanged returned _)

  // A save never takes what somebody else wrote for its own.
  claim known == old known or (known.contents is some(contents) and bytes.spells(contents, self))

  saved = bytes.encode(self)
  as_cleanup(() => {
    expected = Snapshot { bytes: if io.stat(file) is none { none } else { copy known.contents } }
    expected.replace_if_unchanged(file, saved, usual_mode)
  }) catch e {
    // The disk can fail after the file has been replaced, and that mustn't bar the next save.
    if e.reason is not :changed and as_cleanup(() => is_holding(file, saved)) {
      known.contents = saved
    }

    return false
  }

  known.contents = saved
  true
}

// Returns false if it can't tell. It doesn't read a named pipe, which would wait for a writer.
fn is_holding(file: Path, contents: [u8]) -> Bool {
  (io.stat(file)?.kind == :file and io.read(file, contents.size) == contents) catch _ { false }
}
