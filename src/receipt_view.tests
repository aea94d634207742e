import ./helpers/fates { Fate }
import ./season { Season }

// August's receipt at 80 by 24, without its margin, after a July that left this many sacks waiting.
fn august_receipt(late: Int, ends: [Fate]) -> List<Text> {
  var year = Season.new()
  year.record(fates.applied(year.load(), fates.of(12 - late)))
  sacks = fates.applied(year.load(), ends)
  year.record(sacks)
  receipt = Receipt {
    exchanged: sacks.filter(sack => sack.is_exchanged()),
    soaked: sacks.filter(sack => sack.place is :water),
    missed: sacks.filter(sack => sack.is_waiting()),
  }

  var frame = Frame.new((80, 24))
  draw(edit frame, :petrel, receipt, year.sailed[1])
  frame.text().lines().map(line => Text(line.trim_prefix("    ").trim_end()))
}

test "a sailing's receipt names its month, and marks the late sacks with theirs" {
  lines = august_receipt(2, fates.of(1, 2, 0) + fates.of(11))
  expect lines[2] == "Alongside RMS Petrel, at 12.5 knots, in August"
  expect lines[4] == "EXCHANGED 12            SOAKED 2                MISSED 4"
  expect lines[6] == "↑ Tax returns (Jul)     ↓ Tea (Jul)             ↑ Wool"
  expect lines[7] == "↓ Newspapers            ↑ Letters               ↓ Lamp oil"
}

test "however the largest load ends, each sack is listed whole, under its own heading" {
  exchanged = each(0..=28)
  soaked = each(0..=28 - exchanged)
  lines = august_receipt(12, fates.of(exchanged, soaked))

  // Read each list as a player would: down its column, or else along the lines below its heading.
  cells = lines[4..18].map(line => {
    line.pad_end(72).char_list().chunks(24).map(cell => Text(cell.map(c => "{c}").join("").trim()))
  })

  read = if cells[0][1].is_empty() {
    cells.flatten()
  } else {
    [0, 1, 2].flat_map(column => cells.map(line => line[column]))
  }

  names = mail.new_sacks(16).map(sack => {
    "{if sack.from is :launch { "↑" } else { "↓" }} {sack.label}"
  })

  var expected = names[..12].map(name => "{name} (Jul)") + names
  expected.insert(exchanged + soaked, "MISSED {28 - exchanged - soaked}")
  expected.insert(exchanged, "SOAKED {soaked}")
  expected.insert(0, "EXCHANGED {exchanged}")
  expect read.filter(cell => not cell.is_empty()) == expected
  expect lines[18] == "═".repeat(72)
}

test "the remark goes by the size of the load" {
  (late, exchanged, soaked, opening) = each(
    (0, 16, 0, "Every sack across"),
    (0, 15, 0, "Smartly done"),
    (0, 12, 0, "Smartly done"),
    (0, 12, 4, "Smartly done"),
    (0, 11, 0, "Nothing got wet"),
    (0, 11, 4, "Some of it got through"),
    (0, 11, 5, "The fish"),
    (1, 13, 0, "Smartly done"),
    (1, 12, 0, "Nothing got wet"),
    (12, 28, 0, "Every sack across"),
    (12, 23, 5, "The fish"),
    (12, 0, 28, "The fish"),
  )

  expect august_receipt(late, fates.of(exchanged, soaked))[20].starts_with(opening)
}

test "the mail is only said to keep if none of it is returned" {
  expect august_receipt(0, [])[20] == "The passengers waved. The mail will keep until next month."
  expect august_receipt(1, [])[20] == "The passengers waved."
}
