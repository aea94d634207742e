// The logbook that a game has open, and the file that keeps it from one game to the next.
import bytes
import file_changes { Snapshot }
import io
import ./logbook { Logbook }
import ./mail { Sack }
import ./season

// A logbook takes a few hundred bytes, so there's no need to read all of a huge file.
const max_file_bytes = 65_536

// A new logbook has the permissions of any other new file, which the umask decides.
const usual_mode = 0o666

// How the logbook stands with its file. It's `due` from a change until the try that follows it.
pub type Saving = done | due | failed

pub type LogbookFile {
  // With no home folder and no option there's nowhere to save, but the game can still be played.
  pub readonly path: Path?,
  // The logbook as this game has it, which is ahead of the file until it's saved.
  pub readonly book: Logbook,
  pub readonly saving: Saving = :done,
  // The bytes that this game last read from the file or wrote there, if it has done either.
  own_bytes: List<u8>? = none,
}

// A fresh logbook, which has never been saved.
pub fn LogbookFile.new(take path: Path?) -> LogbookFile {
  LogbookFile { path, book: Logbook.new() }
}

// Reads the logbook, or starts a fresh one if there's no file.
pub fn LogbookFile.open(path: Path) -> LogbookFile fails io.Error | NotALogbook {
  claim never uses files except [files.read]
  claim if succeeds and result.own_bytes is some(contents) {
    any io.read(_, _) returned saved { saved == contents }
  }

  saved = io.read(path, max_file_bytes) catch io.Error { reason: :missing, .. } {
    return LogbookFile.new(path)
  }

  book = bytes.try_decode<Logbook>(saved) else fail NotALogbook { path: path.display() }
  LogbookFile { path, book, own_bytes: saved }
}

pub fn LogbookFile.record_sailing(edit self, sacks: [Sack]) {
  proved require @book.season.is_load(sacks), every sack in sacks { sack.place is not :air }

  claim season.counted(old @book.season, @book.season, sacks) and @saving is :due

  @book.record(sacks)
  @saving = :due
}

pub fn LogbookFile.start_season(edit self) {
  require @book.season.is_over()

  @book.start_season()
  @saving = :due
}

// Tries once to save the logbook, and leaves the outcome in `saving`.
pub fn LogbookFile.save(edit self) {
  claim before Snapshot.replace_if_unchanged(expected, _, saved, _) {
    bytes.spells(saved, old @book) and (expected.bytes is none or expected.bytes == old @own_bytes)
  }

  claim never uses files except [files.read, Snapshot.replace_if_unchanged]
  claim @path is none or replace_file called
  claim @saving == if Snapshot.replace_if_unchanged returned _ { :done } else { :failed }
  claim @book == old @book

  // A save never takes what somebody else wrote for its own.
  claim @own_bytes == old @own_bytes
    or (@own_bytes is some(contents) and bytes.spells(contents, @book))

  @saving = :failed
  path = @path else return
  saved = bytes.encode(@book)
  replace_file(path, saved, @own_bytes) catch e {
    if was_replaced_anyway(path, saved, e) { @own_bytes = saved }
    return
  }

  @own_bytes = saved
  @saving = :done
}

// Replaces the file all at once, if it's missing or still holds this game's own bytes. Otherwise it
// fails with `changed`. A signal that's stopping the game doesn't cancel it.
fn replace_file(path: Path, contents: [u8], own_bytes: List<u8>?) {
  as_cleanup(() => {
    is_missing = io.stat(path) is none
    expected = Snapshot { bytes: if is_missing { none } else { copy own_bytes } }
    expected.replace_if_unchanged(path, contents, usual_mode)
  })
}

// The disk can fail after the file has been replaced, and that mustn't bar the next save. But a
// file that had changed is somebody else's, even if it holds the very same bytes.
fn was_replaced_anyway(path: Path, contents: [u8], failure: io.Error) -> Bool {
  failure.reason is not :changed and as_cleanup(() => is_holding(path, contents))
}

// Returns false if it can't tell. It doesn't read a named pipe, which would wait for a writer.
fn is_holding(path: Path, contents: [u8]) -> Bool {
  (io.stat(path)?.kind == :file and io.read(path, contents.size) == contents) catch _ { false }
}

pub data NotALogbook { path: Text }

pub NotALogbook is Shown {
  fn text(self) -> LogLine { "{@path}: it isn't a logbook" }
}

pub data NotSaved { path: Text? }

pub NotSaved is Shown {
  fn text(self) -> LogLine {
    path = @path else return "the logbook couldn't be saved"
    "{path}: the logbook couldn't be saved"
  }
}
