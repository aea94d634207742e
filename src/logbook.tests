// The best, and which bytes count as a logbook. logbook_file.tests covers the disk.
import ./helpers/fates { Fate, logbook_after }
import ./season { Sailing }

test "the best is the most delivered in a season that has ended, whether it was won or lost" {
  lost_with_3: List<List<Fate>> = [fates.of(3, 9), fates.of(0, 16)]
  lost_with_5: List<List<Fate>> = [fates.of(5, 7), fates.of(0, 16)]
  expect logbook_after([fates.of(12)]).best is none
  expect logbook_after(lost_with_3 + [fates.of(12)]).best == 3
  expect logbook_after(lost_with_3 + lost_with_5).best == 5
  expect logbook_after(lost_with_5 + lost_with_3).best == 5
}

test "a logbook with any one byte changed is refused, or can be played to the season's end" {
  set_time_limit(120s)
  whole = bytes.encode(logbook_after([fates.of(4, 1), fates.of(10, 2)]))
  for at in 0..whole.size {
    for value in 0..256 {
      var damaged = copy whole
      damaged[at] = u8(value)
      var book = bytes.try_decode<Logbook>(damaged) else continue
      expect book.season.delivered() == 14 and book.season.load().size == 23
      while not book.season.is_over() { book.record(book.season.load()) }
    }
  }
}

// These are written as a logbook is, but needn't obey its rules.
data LooseSeason { sailed: List<Sailing>, late: List<Size> }
data LooseBook is Bytes { season: LooseSeason, best: Int? }

test "a file whose numbers don't add up isn't a logbook" {
  july = Sailing { month: :july, delivered: 10, soaked: 0, returned: 0, waiting: 2 }
  wet_july = Sailing { ..july, delivered: 0, soaked: 12, waiting: 0 }
  wet_august = Sailing { ..wet_july, month: :august, soaked: 16 }
  (sailed, late, best, opens): (List<Sailing>, List<Size>, Int?, Bool) = each(
    ([july], [3, 11], none, true),
    ([july], [3], none, false),
    ([july], [3, 3], none, false),
    ([july], [3, 12], none, false),
    ([july], [3, 11], 85, false),
    ([Sailing { ..july, delivered: 11 }], [3, 11], none, false),
    ([Sailing { ..july, month: :september }], [3, 11], none, false),
    ([wet_july, wet_august], [], 0, true),
    ([wet_july, wet_august], [], none, false),
    ([wet_july, wet_august, Sailing { ..wet_july, month: :september }], [], 0, false),
  )

  saved = bytes.encode(LooseBook { season: LooseSeason { sailed, late }, best })
  expect (bytes.try_decode<Logbook>(saved) is not none) == opens
}
