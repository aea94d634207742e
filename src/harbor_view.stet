// The first screen, which explains the job and lists the ships.
import extra/tui { Frame, Style }
import ./ship { Ship }

const page_columns = 72
const page_rows = 22

const briefing = """
  The mail ship doesn't stop here. Take the launch out, hold it level with
  the hatch, and swing the sacks across before you reach the headland.

  Her bow wave pushes you off, and her stern sucks you in. Your engine and
  rudder are slow to answer, so give your orders early.
  """

pub fn draw(edit frame: Frame, chosen: Ship) {
  left = max(frame.columns - page_columns, 0) / 2
  top = max(frame.rows - page_rows, 0) / 2
  frame.put(left, top + 4, "ALONGSIDE THE MAIL SHIP", Style { color: :yellow, bold: true })
  for row, line in briefing.lines() { frame.put(left, top + 6 + row, line, Style {}) }

  for row, ship in Ship.all {
    marker = if ship == chosen { ">" } else { " " }
    line = "{marker} RMS {ship.title.pad_end(15)}{ship.knots.to_fixed(1)} knots   {ship.remark}"
    frame.put(left, top + 17 + row, line.pad_end(page_columns), Style { reverse: ship == chosen })
  }

  frame.put(left, top + 21, "↑↓ choose a ship   Enter cast off   Q quit", Style { dim: true })
}
