// Opening and saving the logbook's file, on a disk that can fill up, fail or lose power.
import file_details
import system { FakeDisk }
import ./helpers/fates { Fate, logbook_after }

with Fs, Disk, FileInfo, FileControl = FakeDisk.new()

// Makes this the game's logbook, and says whether saving it succeeded.
fn LogbookFile.try_saving(edit self, book: Logbook) -> Bool {
  @book = book
  @save()
  @saving is :done
}

fn saved_book() -> Logbook { LogbookFile.open("book").book }

test "with no file, the logbook is fresh, and none is made" {
  expect saved_book() == Logbook.new() and not Fs.files.has("book")
}

test "any logbook reads back as it was saved, and no first part of one opens" (
  sailings: List<List<Fate>>,
) {
  run_as_written()
  book = logbook_after(sailings)
  var file = LogbookFile.new("book")
  expect file.try_saving(book) and saved_book() == book

  whole = copy Fs.files["book"]
  for size in 0..whole.size {
    Fs.files["book"] = whole[..size]
    expect LogbookFile.open("book") fails NotALogbook { path: "book" }
  }
}

test "if the power fails during a save, the logbook opens as it was before or after" {
  earlier = logbook_after([fates.of(4)])
  later = logbook_after([fates.of(4), fates.of(20)])
  var file = LogbookFile.new("book")
  expect file.try_saving(earlier)
  Disk.power_loss_after = each(0..10)
  was_saved = file.try_saving(later)
  Disk.restart(each(0..10))
  expect saved_book() == later or (not was_saved and saved_book() == earlier)
}

test "a save to a full disk says that it failed, and leaves the logbook as it was" {
  earlier = logbook_after([fates.of(4)])
  var file = LogbookFile.new("book")
  expect file.try_saving(earlier)
  Fs.free_bytes = 0
  expect not file.try_saving(logbook_after([fates.of(4), fates.of(20)])) and saved_book() == earlier
}

test "wherever a save fails, the next one goes ahead, and outlasts a power cut" {
  var file = LogbookFile.new("book"), book = logbook_after([fates.of(4)])
  if each(true, false) { expect file.try_saving(book) }
  book.record(book.season.load())
  Fs.failing_changes = [each(0..10)]
  _ = file.try_saving(book)
  Fs.failing_changes = []

  // It's the same logbook at quitting, and a later one after another sailing.
  if each(true, false) { book.record(book.season.load()) }
  expect file.try_saving(book)
  Disk.restart(each(0..10))
  expect saved_book() == book
}

test "another game's logbook is left alone, even if it's the one that this game couldn't save" {
  var ours = LogbookFile.new("book"), theirs = LogbookFile.new("book")
  july = logbook_after([fates.of(4)])
  Fs.free_bytes = 0
  expect not ours.try_saving(july)
  Fs.free_bytes = 1_000_000
  expect theirs.try_saving(july) and not ours.try_saving(july)
  expect not ours.try_saving(logbook_after([fates.of(4), fates.of(20)])) and saved_book() == july
}

test "a new logbook has the same permissions as any other new file" {
  run_as_written()
  var file = LogbookFile.new("book")
  expect file.try_saving(Logbook.new())
  io.save("other", "")
  expect file_details.metadata("book", true)?.mode == file_details.metadata("other", true)?.mode
}
