// The first screen, which explains the job and lists the ships and the season.
import extra/tui { Frame, Style }
import ./app { Choice }
import ./picture { Ink, Window }

const page_columns = 72
const page_rows = 23

const briefing = """
  She doesn't stop here. Hold the launch level with her yellow hatch, and
  swing the sacks across before the headland. Her bow wave pushes you off,
  her stern sucks you in, and your engine and rudder are slow to answer.

  A sack is aimed at the other deck as it is now, but both decks keep
  moving. Swing yours up at the top or the bottom of a wave, and call
  theirs down just before the top. Closer is easier, until you hit her.
  """

pub fn draw(edit frame: Frame, chosen: Choice) {
  left = (frame.columns - page_columns) / 2
  top = (frame.rows - page_rows).ceil_div(2)
  frame.put(left, top, "ALONGSIDE THE MAIL SHIP", Style { color: :yellow, bold: true })

  var poster = Frame.new((page_columns, 7))
  window = Window { left: 0.0, right: F64(page_columns), top: 12.0, bottom: -2.0 }
  window.paint(edit poster, poster_ink)
  frame.put_frame(left, top + 1, poster)

  for row, line in briefing.lines() { frame.put(left, top + 9 + row, line, Style {}) }

  for row, choice in app.choices {
    marker = if choice == chosen { ">" } else { " " }
    line = "{marker} {describe(choice)}"
    frame.put(left, top + 17 + row, line.pad_end(page_columns), Style { reverse: choice == chosen })
  }

  action = if chosen is :season { "open the season" } else { "cast off" }
  frame.put(left, top + 22, "↑↓ choose   Enter {action}   Q quit", Style { dim: true })
}

fn describe(choice: Choice) -> Text {
  match choice {
    :single(ship) => "RMS {ship.title.pad_end(15)}{ship.knots.to_fixed(1)} knots   {ship.remark}"
    :season => "The season         six sailings, to win or lose the mail contract"
  }
}

// A ship from the side, with a launch running out to its hatch. The units are pixels.
fn poster_ink(x: F64, y: F64) -> Ink {
  if 24.0 - y < x < 32.0 + y and -1.0 < y < 1.0 { return :launch }
  if y < 0.0 {
    return if y > -1.0 and ((x * 0.9).sin() > 0.6 or 58.0 < x < 63.0) { :foam } else { :sea }
  }

  if 34.0 < x < 38.0 and 1.0 < y < 3.0 { return :lamp }
  if y < 4.0 and 13.0 - y / 2.0 < x < 60.0 + y { return :plating }
  if y < 6.0 and 17.0 + y < x < 56.0 - y {
    return if y < 5.0 and x.floor() % 3.0 == 0.0 { :cliff } else { :white }
  }

  for funnel in [26.0, 35.0, 44.0] {
    if y < 9.0 and funnel < x < funnel + 3.0 {
      return if y < 8.0 { :red } else { :plating }
    }

    if y > 9.0 and (x - funnel + 2.0 * (y - 10.0)).abs() < y - 8.0 { return :cliff }
  }

  :sky
}
