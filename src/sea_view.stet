// The screen during a passage.
import extra/tui { Frame, Style }
import ./above_view
import ./astern_view
import ./gauges_view
import ./messages_view
import ./passage { Passage }

pub fn draw(edit frame: Frame, trip: Passage, is_paused: Bool) {
  draw_heading(edit frame, trip)

  // The heading, the message and the keys take a row each.
  above_rows = (frame.rows - 3) / 2
  var above = Frame.new((frame.columns, above_rows))
  above_view.draw(edit above, trip)
  frame.put_frame(0, 1, above)

  var astern = Frame.new((frame.columns - gauges_view.columns, frame.rows - 3 - above_rows))
  astern_view.draw(edit astern, trip)
  frame.put_frame(0, above_rows + 1, astern)

  gauges_view.draw(edit frame, frame.columns - gauges_view.columns, above_rows + 1, trip)
  message = if is_paused { [messages_view.paused()] } else { messages_view.describe(trip) }
  frame.put_row(1, frame.rows - 2, message)
  frame.put(1, frame.rows - 1, keys(trip), Style { dim: true })
}

fn keys(trip: Passage) -> Text {
  if trip.month is none {
    return "←→ engine  ↑↓ rudder  C center  Space toss  P pause  R again  Esc leave  Q quit"
  }

  escape = if trip.is_over() { "receipt" } else { "end sailing" }
  "←→ engine  ↑↓ rudder  C center it  Space toss  P pause  Esc {escape}  Q quit"
}

fn draw_heading(edit frame: Frame, trip: Passage) {
  date = if trip.month is some(month) { "{month.title}: " } else { "" }
  name = "{date}RMS {trip.ship.title}, {trip.ship.knots.to_fixed(1)} knots ".pad_end(32)
  frame.put(1, 0, name, Style { bold: true })

  remaining = max(passage.headland - trip.distance_logged(), 0.0)
  style = Style { color: if remaining < 200.0 { :red } else { :usual } }
  track = frame.columns - 18 - name.size
  done = (trip.distance_logged() / passage.headland * F64(track)).to_int_clamped(0, track)
  frame.append("━".repeat(done), style)
  frame.append("·".repeat(track - done), Style { dim: true })
  frame.append(" headland {remaining.to_fixed(0).pad_start(4)} m", style)
}
