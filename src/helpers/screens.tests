// Reads text back from the screen. above.tests and astern.tests read the pictures.
import extra/tui { Frame }
import ../passage { Passage }
import ../sea_view

// The screen that shows this passage.
pub fn sea_screen(trip: Passage, size: (Int, Int) = (80, 24)) -> Frame {
  var screen = Frame.new(size)
  sea_view.draw(edit screen, trip, false)
  screen
}

// The lines of a screen, with one space between words.
pub fn words_of(screen: Str) -> List<Text> {
  screen.lines().map(line => line.words().list().join(" "))
}

// The message line of a screen of 80 by 24.
pub fn message(screen: Str) -> Text { screen.lines()[22].trim() }

// The gauges of a screen of 80 by 24, without the picture that's beside them.
pub fn gauges(screen: Str) -> List<List<Char>> {
  screen.lines()[11..22].map(line => copy line.pad_end(80).char_list()[42..])
}

// The sizes of window that tests try at random.
pub type Columns = Int where 80 <= it <= 160
pub type Rows = Int where 24 <= it <= 120
