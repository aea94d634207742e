// The post office's receipt, at the end of a passage.
import extra/tui { Color, Frame, Style }
import ./mail { Receipt, Sack }
import ./season { Sailing }
import ./ship { Ship }

const page_columns = 72
const page_rows = 22
const list_columns = 24
const list_rows = 12

// `sailing` is the row that the passage added to a season, unless it was a single passage.
pub fn draw(edit frame: Frame, mail_ship: Ship, receipt: Receipt, sailing: Sailing? = none) {
  left = (frame.columns - page_columns) / 2
  top = (frame.rows - page_rows) / 2
  frame.put(left, top, "ISLAND POST OFFICE: RECEIPT FOR MAILS", Style { bold: true })
  frame.put(
    left,
    top + 1,
    "Alongside RMS {mail_ship.title}, at {mail_ship.knots.to_fixed(1)} knots",
    Style {},
  )
  if sailing is some(row) { frame.append(", in {row.month.title}", Style {}) }
  frame.put(left, top + 2, "═".repeat(page_columns), Style { dim: true })

  draw_lists(edit frame, left, top + 3, receipt)

  frame.put(left, top + 17, "═".repeat(page_columns), Style { dim: true })
  frame.put(left, top + 18, "↑ for the ship   ↓ for the island", Style { dim: true })
  words = remark(
    receipt.exchanged.size,
    receipt.soaked.size,
    receipt.missed.size,
    sailing?.returned else 0,
  )
  frame.put(left, top + 19, words, Style { italic: true })

  onward = if sailing is none { "back to the harbor   R again" } else { "on to the season" }
  frame.put(left, top + 21, "Enter {onward}   Q quit", Style { dim: true })
}

type Section { title: Str, color: Color, sacks: [Sack] }

// The lists stand side by side if they're short enough. Otherwise they go one below another, with
// three sacks to a line, where the largest load of 28 takes at most the same 14 rows.
fn draw_lists(edit frame: Frame, left: Int, top: Int, receipt: Receipt) {
  sections = [
    Section { title: "EXCHANGED", color: :green, sacks: receipt.exchanged },
    Section { title: "SOAKED", color: :cyan, sacks: receipt.soaked },
    Section { title: "MISSED", color: :yellow, sacks: receipt.missed },
  ]

  if sections.all(section => section.sacks.size <= list_rows) {
    for column, section in sections {
      draw_title(edit frame, left + column * list_columns, top, section)
      draw_sacks(edit frame, left + column * list_columns, top + 2, section.sacks, per_line: 1)
    }
  } else {
    var row = top
    for section in sections {
      draw_title(edit frame, left, row, section)
      draw_sacks(edit frame, left, row + 1, section.sacks, per_line: 3)
      row += 1 + section.sacks.size.ceil_div(3)
    }
  }
}

fn draw_title(edit frame: Frame, left: Int, top: Int, section: Section) {
  style = Style { color: section.color, bold: true }
  frame.put(left, top, "{section.title} {section.sacks.size}", style)
}

fn draw_sacks(edit frame: Frame, left: Int, top: Int, sacks: [Sack], per_line: Int) {
  for index, sack in sacks {
    arrow = if sack.from is :launch { "↑" } else { "↓" }
    column = left + index % per_line * list_columns
    frame.put(column, top + index / per_line, "{arrow} {sack.label}", Style {})
    if sack.late_from is some(month) { frame.append(" ({month.short})", Style {}) }
  }
}

// How much of the load was exchanged. `most` is at least three quarters.
type Share = nothing | part | most | whole

fn remark(exchanged: Size, soaked: Size, missed: Size, returned: Size) -> Str {
  share: Share = if exchanged == 0 {
    :nothing
  } else if soaked + missed == 0 {
    :whole
  } else {
    if exchanged >= 3 * (soaked + missed) { :most } else { :part }
  }

  wording(share, soaked, returned)
}

table wording(share: Share, soaked: Int, returned: Int) -> Str {
  :whole   | _     | _ => "Every sack across, and dry. The postmistress has put the kettle on."
  :nothing | 0     | 0 => "The passengers waved. The mail will keep until next month."
  :nothing | 0     | _ => "The passengers waved."
  :nothing | 1..=4 | _ => "Nothing got through, and some of it got wet."
  _        | 5..   | _ => "The fish are now very well informed."
  :most    | _     | _ => "Smartly done. The captain touched his cap."
  _        | 0     | _ => "Nothing got wet, but half the island is still waiting for a letter."
  _        | _     | _ => "Some of it got through. The rest will need an explanation."
}

// Whatever the lists hold, the remark under them is true.
pub proof fn remark_agrees_with_the_lists(
  exchanged: Size,
  soaked: Size,
  missed: Size,
  returned: Size,
) {
  claim is_true_of(remark(exchanged, soaked, missed, returned), exchanged, soaked, missed, returned)
}

// What a player takes each remark to mean. A new remark is false until its meaning is added here.
spec fn is_true_of(words: Str, exchanged: Int, soaked: Int, missed: Int, returned: Int) -> Bool {
  match words {
    "Every sack across, and dry. The postmistress has put the kettle on." =>
      soaked == 0 and missed == 0
    "The passengers waved. The mail will keep until next month." =>
      exchanged == 0 and soaked == 0 and returned == 0
    "The passengers waved." => exchanged == 0 and soaked == 0
    "Nothing got through, and some of it got wet." => exchanged == 0 and soaked > 0
    "The fish are now very well informed." => soaked > 1
    "Smartly done. The captain touched his cap." =>
      exchanged > soaked + missed and 4 * exchanged >= 3 * (exchanged + soaked + missed)
    "Nothing got wet, but half the island is still waiting for a letter." =>
      soaked == 0 and missed > 0
    "Some of it got through. The rest will need an explanation." =>
      exchanged > 0 and soaked + missed > 0
    else => false
  }
}
