// The receipt's lists, and its remark.
import system { FakeDisk }
import ./helpers/fates { Fate }
import ./helpers/game { Game, up }
import ./season { Season }

with Fs, Disk, FileInfo, FileControl = FakeDisk.new()

// The receipt of a single passage, where the first sacks were exchanged and the next were soaked.
fn page_lines(exchanged: Int, soaked: Int) -> List<Text> {
  sacks = mail.Mail.new().sacks
  var frame = Frame.new((page_columns, page_rows))
  draw(edit frame, :petrel, Receipt {
    exchanged: sacks[..exchanged],
    soaked: sacks[exchanged..exchanged + soaked],
    missed: sacks[exchanged + soaked..],
  })

  frame.text().lines().map(line => Text(line.trim_end()))
}

test "each sack is listed under its own heading" {
  lines = page_lines(9, 1)
  expect lines[3] == "EXCHANGED 9             SOAKED 1                MISSED 2"
  expect lines[5] == "↑ Letters               ↓ School books          ↑ Tax returns"
  expect lines[19].starts_with("Smartly done")
}

test "every result is printed with its own remark" {
  exchanged = each(0..=12)
  soaked = each(0..=12 - exchanged)
  expected = if soaked >= 5 {
    "The fish are now very well informed."
  } else if exchanged == 0 {
    if soaked == 0 { "The passengers waved." } else { "Nothing got through," }
  } else if exchanged <= 8 {
    if soaked == 0 { "Nothing got wet," } else { "Some of it got through." }
  } else {
    if exchanged == 12 { "Every sack across," } else { "Smartly done." }
  }

  expect page_lines(exchanged, soaked)[19].starts_with(expected)
}

expect page_lines(1, 1)[19] == "Some of it got through. The rest will need an explanation."

// August's receipt at 80 by 24, without its margin, after a July that left this many sacks waiting.
fn august_receipt(late: Int, ends: [Fate]) -> List<Text> {
  var year = Season.new()
  year.record(fates.applied(year.load(), fates.of(12 - late)))
  sacks = fates.applied(year.load(), ends)
  year.record(sacks)
  receipt = Receipt {
    exchanged: sacks.filter(sack => sack.is_exchanged()),
    soaked: sacks.filter(sack => sack.place is :water),
    missed: sacks.filter(sack => sack.is_waiting()),
  }

  var frame = Frame.new((80, 24))
  draw(edit frame, :petrel, receipt, year.sailed[1])
  frame.text().lines().map(line => Text(line.trim_prefix("    ").trim_end()))
}

test "a sailing's receipt names its month, and marks the late sacks with theirs" {
  lines = august_receipt(2, fates.of(1, 2, 0) + fates.of(11))
  expect lines[2] == "Alongside RMS Petrel, at 12.5 knots, in August"
  expect lines[4] == "EXCHANGED 12            SOAKED 2                MISSED 4"
  expect lines[6] == "↑ Tax returns (Jul)     ↓ Tea (Jul)             ↑ Wool"
  expect lines[7] == "↓ Newspapers            ↑ Letters               ↓ Lamp oil"
}

test "however the largest load ends, each sack is listed whole, under its own heading" {
  exchanged = each(0..=28)
  soaked = each(0..=28 - exchanged)
  lines = august_receipt(12, fates.of(exchanged, soaked))

  // Read each list as a player would: down its column, or else along the lines below its heading.
  cells = lines[4..18].map(line => {
    line.pad_end(72).char_list().chunks(24).map(cell => Text(cell.map(c => "{c}").join("").trim()))
  })

  read = if cells[0][1].is_empty() {
    cells.flatten()
  } else {
    [0, 1, 2].flat_map(column => cells.map(line => line[column]))
  }

  names = mail.new_sacks(16).map(sack => {
    "{if sack.from is :launch { "↑" } else { "↓" }} {sack.label}"
  })

  var expected = names[..12].map(name => "{name} (Jul)") + names
  expected.insert(exchanged + soaked, "MISSED {28 - exchanged - soaked}")
  expected.insert(exchanged, "SOAKED {soaked}")
  expected.insert(0, "EXCHANGED {exchanged}")
  expect read.filter(cell => not cell.is_empty()) == expected
  expect lines[18] == "═".repeat(72)
}

test "the remark goes by the size of the load" {
  (late, exchanged, soaked, opening) = each(
    (0, 16, 0, "Every sack across"),
    (0, 15, 0, "Smartly done"),
    (0, 12, 0, "Smartly done"),
    (0, 12, 4, "Smartly done"),
    (0, 11, 0, "Nothing got wet"),
    (0, 11, 4, "Some of it got through"),
    (0, 11, 5, "The fish"),
    (1, 13, 0, "Smartly done"),
    (1, 12, 0, "Nothing got wet"),
    (12, 28, 0, "Every sack across"),
    (12, 23, 5, "The fish"),
    (12, 0, 28, "The fish"),
  )

  expect august_receipt(late, fates.of(exchanged, soaked))[20].starts_with(opening)
}

test "the mail is only said to keep if none of it is returned" {
  expect august_receipt(0, [])[20] == "The passengers waved. The mail will keep until next month."
  expect august_receipt(1, [])[20] == "The passengers waved."
}

test "a launch that only hits the hull is told that nothing got through" {
  (choice, presses, counts) = each(
    ("", 2, "EXCHANGED 0             SOAKED 2                MISSED 10"),
    ("ss", 3, "EXCHANGED 0             SOAKED 1                MISSED 11"),
    ("", 4, "EXCHANGED 0             SOAKED 4                MISSED 8"),
  )

  var game = Game {}
  _ = game.press("{choice}\r{up.repeat(presses)}")
  lines = game.run_out().lines().map(line => Text(line.trim()))
  expect lines[4] == counts
  expect lines[20] == "Nothing got through, and some of it got wet."
}

test "a launch that soaks five sacks is told about the fish" {
  var game = Game {}
  _ = game.press("\r{up.repeat(6)}")
  lines = game.run_out().lines().map(line => Text(line.trim()))
  expect lines[4] == "EXCHANGED 0             SOAKED 5                MISSED 7"
  expect lines[20] == "The fish are now very well informed."
}

test "a launch that's left alone is told that the mail will keep" {
  var game = Game {}
  _ = game.press("\r")
  lines = game.run_out().lines().map(line => Text(line.trim()))
  expect lines[4] == "EXCHANGED 0             SOAKED 0                MISSED 12"
  expect lines[20] == "The passengers waved. The mail will keep until next month."
}
