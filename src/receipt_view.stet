// The post office's receipt, at the end of a passage.
import extra/tui { Color, Frame, Style }
import ./mail { Receipt, Sack }
import ./ship { Ship }

const page_columns = 72
const page_rows = 22
const list_columns = 24

pub fn draw(edit frame: Frame, mail_ship: Ship, receipt: Receipt) {
  left = (frame.columns - page_columns) / 2
  top = (frame.rows - page_rows) / 2
  frame.put(left, top, "ISLAND POST OFFICE: RECEIPT FOR MAILS", Style { bold: true })
  frame.put(
    left,
    top + 1,
    "Alongside RMS {mail_ship.title}, at {mail_ship.knots.to_fixed(1)} knots",
    Style {},
  )
  frame.put(left, top + 2, "═".repeat(page_columns), Style { dim: true })

  draw_list(edit frame, left, top + 3, "EXCHANGED", :green, receipt.exchanged)
  draw_list(edit frame, left + list_columns, top + 3, "SOAKED", :cyan, receipt.soaked)
  draw_list(edit frame, left + 2 * list_columns, top + 3, "MISSED", :yellow, receipt.missed)

  frame.put(left, top + 17, "═".repeat(page_columns), Style { dim: true })
  frame.put(left, top + 18, "↑ for the ship   ↓ for the island", Style { dim: true })
  frame.put(left, top + 19, remark(receipt.exchanged.size, receipt.soaked.size), Style {
    italic: true,
  })

  frame.put(left, top + 21, "Enter back to the harbor   Q quit", Style { dim: true })
}

fn draw_list(edit frame: Frame, left: Int, top: Int, title: Str, color: Color, sacks: [Sack]) {
  frame.put(left, top, "{title} {sacks.size}", Style { color, bold: true })
  for row, sack in sacks {
    arrow = if sack.from is :launch { "↑" } else { "↓" }
    frame.put(left, top + 2 + row, "{arrow} {sack.label}", Style {})
  }
}

table remark(exchanged: Int, soaked: Int) -> Str {
  12     | _      => "Every sack across, and dry. The postmistress has put the kettle on."
  0      | 0      => "The passengers waved. The mail will keep until next month."
  0      | 1..=4  => "Nothing got through, and some of it got wet."
  _      | 5..=12 => "The fish are now very well informed."
  9..=11 | _      => "Smartly done. The captain touched his cap."
  _      | 0      => "Nothing got wet, but half the island is still waiting for a letter."
  _      | _      => "Some of it got through. The rest will need an explanation."
}

// Whatever the lists hold, the remark under them is true.
pub proof fn remark_agrees_with_the_lists(exchanged: Size, soaked: Size, missed: Size) {
  require exchanged + soaked + missed == mail.sack_count

  claim is_true_of(remark(exchanged, soaked), exchanged, soaked, missed)
}

// What a player takes each remark to mean. A new remark is false until its meaning is added here.
spec fn is_true_of(words: Str, exchanged: Int, soaked: Int, missed: Int) -> Bool {
  match words {
    "Every sack across, and dry. The postmistress has put the kettle on." =>
      soaked == 0 and missed == 0
    "The passengers waved. The mail will keep until next month." => exchanged == 0 and soaked == 0
    "Nothing got through, and some of it got wet." => exchanged == 0 and soaked > 0
    "The fish are now very well informed." => soaked > 1
    "Smartly done. The captain touched his cap." => exchanged > soaked + missed
    "Nothing got wet, but half the island is still waiting for a letter." =>
      soaked == 0 and missed > 0
    "Some of it got through. The rest will need an explanation." =>
      exchanged > 0 and soaked + missed > 0
    else => false
  }
}

fn page_lines(exchanged: Int, soaked: Int) -> List<Text> {
  sacks = mail.Mail.new().sacks
  var frame = Frame.new((page_columns, page_rows))
  draw(edit frame, :petrel, Receipt {
    exchanged: sacks[..exchanged],
    soaked: sacks[exchanged..exchanged + soaked],
    missed: sacks[exchanged + soaked..],
  })

  frame.text().lines().map(line => Text(line.trim_end()))
}

test "each sack is listed under its own heading" {
  lines = page_lines(9, 1)
  expect lines[3] == "EXCHANGED 9             SOAKED 1                MISSED 2"
  expect lines[5] == "↑ Letters               ↓ School books          ↑ Tax returns"
  expect lines[19].starts_with("Smartly done")
}

test "every result is printed with its own remark" {
  exchanged = each(0..=12)
  soaked = each(0..=12 - exchanged)
  expected = if soaked >= 5 {
    "The fish are now very well informed."
  } else if exchanged == 0 {
    if soaked == 0 { "The passengers waved." } else { "Nothing got through," }
  } else if exchanged <= 8 {
    if soaked == 0 { "Nothing got wet," } else { "Some of it got through." }
  } else {
    if exchanged == 12 { "Every sack across," } else { "Smartly done." }
  }

  expect page_lines(exchanged, soaked)[19].starts_with(expected)
}

expect page_lines(1, 1)[19] == "Some of it got through. The rest will need an explanation."
