// The season's page: its six sailings, how the contract stands, and the rules.
import extra/tui { Frame, Style }
import ./logbook { Logbook }
import ./month { Month }
import ./season { Season, lost_limit }

const page_columns = 72
const page_rows = 22

const rules = """
  A missed sack waits for the next sailing, and goes first. If it's missed
  twice, or is still waiting when the season ends, it's returned.
  Soaked and returned sacks are lost. Lose {lost_limit}, and you lose the contract.
  There are no second tries: Esc or Q at sea ends the sailing, and counts.
  """

pub fn draw(edit frame: Frame, book: Logbook, has_save_failed: Bool) {
  left = (frame.columns - page_columns) / 2
  top = (frame.rows - page_rows) / 2
  frame.put(left, top, "A SEASON ON THE MAIL CONTRACT", Style { color: :yellow, bold: true })
  frame.put(left, top + 1, "═".repeat(page_columns), Style { dim: true })

  titles = table_line("MONTH", "SHIP", ["DELIVERED", "SOAKED", "RETURNED", "WAITING"])
  frame.put(left, top + 2, titles, Style { bold: true })
  for index, month in Month.all {
    style = Style { reverse: book.season.next_month() == month }
    frame.put(left, top + 3 + index, sailing_line(book.season, month), style)
  }

  frame.put(left, top + 9, "═".repeat(page_columns), Style { dim: true })
  frame.put(left, top + 10, totals(book), Style {})
  frame.put(left, top + 12, outlook(book.season), Style { bold: true })
  if has_save_failed {
    frame.put(left, top + 14, "The logbook couldn't be saved.", Style { color: :red, bold: true })
  }

  for row, line in rules.lines() { frame.put(left, top + 16 + row, line, Style {}) }

  action = if book.season.is_over() { "start a new season" } else { "cast off" }
  frame.put(left, top + 21, "Enter {action}   Esc back to the harbor   Q quit", Style { dim: true })
}

fn sailing_line(year: Season, month: Month) -> Text {
  counts: List<Text> = if year.sailed.get(Int(month)) is some(row) {
    [row.delivered, row.soaked, row.returned, row.waiting].map(count => "{count}")
  } else {
    List.filled(4, "-")
  }

  table_line(month.title, month.ship.title, counts)
}

fn table_line(month: Str, mail_ship: Str, cells: [Text]) -> Text {
  "{month.pad_end(12)}{mail_ship.pad_end(16)}{cells.map(cell => cell.pad_start(11)).join("")}"
}

fn totals(book: Logbook) -> Text {
  best = if book.best is some(most) { "{most}" } else { "none yet" }
  "Delivered {book.season.delivered()}   Lost {book.season.lost()}   Limit {lost_limit}   Best {best}"
}

fn outlook(year: Season) -> Text {
  if year.is_contract_lost() { return "The contract is lost." }
  month = year.next_month() else return "The contract is yours for another year."
  late = year.late_sacks().size
  backlog = if late > 0 { ", {late} of them late" } else { "" }
  "Next is {month.title}, the {month.ship.title}, with {year.load().size} sacks{backlog}."
}
