import file_details
import system { FakeDisk }
import ./helpers/fates { Fate }
import ./season { Sailing }

with Fs, Disk, FileInfo, FileControl = FakeDisk.new()

// The logbook after these sailings, with a fresh season whenever one ends.
fn after(sailings: [List<Fate>]) -> Logbook {
  var book = Logbook.new()
  for ends in sailings {
    if book.season.is_over() { book.start_season() }
    book.record(fates.applied(book.season.load(), ends))
  }

  book
}

test "the best is the most delivered in a season that has ended, whether it was won or lost" {
  lost_with_3: List<List<Fate>> = [fates.of(3, 9), fates.of(0, 16)]
  lost_with_5: List<List<Fate>> = [fates.of(5, 7), fates.of(0, 16)]
  expect after([fates.of(12)]).best is none
  expect after(lost_with_3 + [fates.of(12)]).best == 3
  expect after(lost_with_3 + lost_with_5).best == 5
  expect after(lost_with_5 + lost_with_3).best == 5
}

test "with no file, the logbook is fresh, and none is made" {
  expect load("book").0 == Logbook.new() and not Fs.files.has("book")
}

test "any logbook reads back as it was saved, and no first part of one opens" (
  sailings: List<List<Fate>>,
) {
  run_as_written()
  book = after(sailings)
  var known = Known.nothing()
  expect book.save("book", edit known) and load("book").0 == book

  whole = copy Fs.files["book"]
  for size in 0..whole.size {
    Fs.files["book"] = whole[..size]
    expect load("book") fails NotALogbook { path: "book" }
  }
}

test "a logbook with any one byte changed is refused, or can be played to the season's end" {
  set_time_limit(120s)
  whole = bytes.encode(after([fates.of(4, 1), fates.of(10, 2)]))
  for at in 0..whole.size {
    for value in 0..256 {
      var damaged = copy whole
      damaged[at] = u8(value)
      var book = bytes.try_decode<Logbook>(damaged) else continue
      expect book.season.delivered() == 14 and book.season.load().size == 23
      while not book.season.is_over() { book.record(book.season.load()) }
    }
  }
}

// These are written as a logbook is, but needn't obey its rules.
data LooseSeason { sailed: List<Sailing>, late: List<Size> }
data LooseBook is Bytes { season: LooseSeason, best: Int? }

test "a file whose numbers don't add up isn't a logbook" {
  july = Sailing { month: :july, delivered: 10, soaked: 0, returned: 0, waiting: 2 }
  wet_july = Sailing { ..july, delivered: 0, soaked: 12, waiting: 0 }
  wet_august = Sailing { ..wet_july, month: :august, soaked: 16 }
  (sailed, late, best, opens): (List<Sailing>, List<Size>, Int?, Bool) = each(
    ([july], [3, 11], none, true),
    ([july], [3], none, false),
    ([july], [3, 3], none, false),
    ([july], [3, 12], none, false),
    ([july], [3, 11], 85, false),
    ([Sailing { ..july, delivered: 11 }], [3, 11], none, false),
    ([Sailing { ..july, month: :september }], [3, 11], none, false),
    ([wet_july, wet_august], [], 0, true),
    ([wet_july, wet_august], [], none, false),
    ([wet_july, wet_august, Sailing { ..wet_july, month: :september }], [], 0, false),
  )

  saved = bytes.encode(LooseBook { season: LooseSeason { sailed, late }, best })
  expect (bytes.try_decode<Logbook>(saved) is not none) == opens
}

test "if the power fails during a save, the logbook opens as it was before or after" {
  earlier = after([fates.of(4)])
  later = after([fates.of(4), fates.of(20)])
  var known = Known.nothing()
  expect earlier.save("book", edit known)
  Disk.power_loss_after = each(0..10)
  was_saved = later.save("book", edit known)
  Disk.restart(each(0..10))
  expect load("book").0 == later or (not was_saved and load("book").0 == earlier)
}

test "a save to a full disk says that it failed, and leaves the logbook as it was" {
  earlier = after([fates.of(4)])
  var known = Known.nothing()
  expect earlier.save("book", edit known)
  Fs.free_bytes = 0
  expect not after([fates.of(4), fates.of(20)]).save("book", edit known)
    and load("book").0 == earlier
}

test "wherever a save fails, the next one goes ahead, and outlasts a power cut" {
  var known = Known.nothing(), book = after([fates.of(4)])
  if each(true, false) { expect book.save("book", edit known) }
  book.record(book.season.load())
  Fs.failing_changes = [each(0..10)]
  _ = book.save("book", edit known)
  Fs.failing_changes = []

  // It's the same logbook at quitting, and a later one after another sailing.
  if each(true, false) { book.record(book.season.load()) }
  expect book.save("book", edit known)
  Disk.restart(each(0..10))
  expect load("book").0 == book
}

test "another game's logbook is left alone, even if it's the one that this game couldn't save" {
  var ours = Known.nothing(), theirs = Known.nothing()
  july = after([fates.of(4)])
  Fs.free_bytes = 0
  expect not july.save("book", edit ours)
  Fs.free_bytes = 1_000_000
  expect july.save("book", edit theirs) and not july.save("book", edit ours)
  expect not after([fates.of(4), fates.of(20)]).save("book", edit ours) and load("book").0 == july
}

test "a new logbook has the same permissions as any other new file" {
  run_as_written()
  var known = Known.nothing()
  expect Logbook.new().save("book", edit known)
  io.save("other", "")
  expect file_details.metadata("book", true)?.mode == file_details.metadata("other", true)?.mode
}
