// The heading and the line of keys at sea.
import system { FakeDisk }
import extra/tui { Color }
import ./helpers/game { at_sea }
import ./helpers/screens { sea_screen }
import ./mail
import ./month { Month }

with Fs, Disk, FileInfo, FileControl = FakeDisk.new()

test "a sailing's heading names its month, and the gauges show the largest load" {
  month = each(Month.all)
  screen = sea_screen(Passage.in_season(month, mail.new_sacks(16) + mail.new_sacks(12), 0))
  lines = screen.text().lines().map(line => Text(line.trim()))
  expect lines[0].starts_with("{month.title}: RMS {month.ship.title}, ")
  expect lines[0].ends_with("·· headland 1000 m")
  expect lines[19].ends_with("OURS  {" ■".repeat(14)}")
  expect lines[20].ends_with("THEIRS{" ■".repeat(14)}")
}

test "the distance to the headland turns red with 200 m to go" {
  (steps, color) = each((6220, Color.usual), (6222, Color.red))  // That's at 124.4 seconds.
  var trip = Passage.new(:petrel, 0)
  while trip.steps < steps { trip.advance() }
  reading = sea_screen(trip).runs()[0].first_where(run => run.text.contains("headland  200 m"))
  expect reading?.style.color == color
}

test "the line of keys at sea names R with all the others, and none is cut off" {
  expect at_sea().press(each("", "p")).lines()[23]
    == " ←→ engine  ↑↓ rudder  C center  Space toss  P pause  R again  Esc leave  Q quit"
}
