// Two decks that stay where they are, though the thrower on the launch may be rising.
fn alongside(rising: F64 = 0.0, out: F64 = 4.0) -> Decks {
  Decks {
    launch: Body { at: Vector { out, up: 0.6 }, velocity: Vector { up: rising } },
    hatch: Body { at: Vector { up: decks.sill } },
  }
}

fn Mail.fly(edit self, now: Decks) -> Sack {
  require @airborne is none, @next() is not none

  @toss(now)
  loop {
    if @advance(now, now) is some((sack, _)) { return sack }
  }
}

fn names(sacks: [Sack]) -> List<Text> { sacks.map(sack => sack.label) }

test "six sacks go up and six come down, by turns" {
  var mail = Mail.new()
  for _ in 0..6 {
    expect mail.fly(alongside()).place == :aboard(:ship)
    expect mail.fly(alongside()).place == :aboard(:launch)
  }

  expect mail.next() is none and names(mail.receipt().exchanged) == labels[..12]
}

test "the receipt tells exchanged, soaked and missed apart" {
  var mail = Mail.new()
  expect mail.fly(alongside(rising: 3.0)).place == :water
  _ = mail.fly(alongside())
  expect mail.spill()?.label == "Tax returns"

  receipt = mail.receipt()
  expect names(receipt.exchanged) == ["Newspapers"]
  expect names(receipt.soaked) == ["Letters", "Tax returns"]
  expect receipt.missed.size == 9
}

test "a sack that drops back aboard is tossed again" {
  var mail = Mail.new()
  expect mail.fly(alongside(rising: 3.0, out: 0.9)).is_waiting()
  expect mail.next()?.label == "Letters"
}

test "only the island's sacks that are still in the launch can be spilled" {
  var mail = Mail.new()
  _ = mail.fly(alongside())
  _ = mail.fly(alongside())
  mail.toss(alongside())
  for _ in 0..4 { expect mail.spill() is not none }
  expect mail.spill() is none and mail.sacks[2].place == :air
}

test "a load of sixteen adds four sacks to the usual twelve" {
  sacks = new_sacks(16)
  expect sacks[..12] == Mail.new().sacks
  expect sacks[12..].map(sack => "{sack.label} from the {sack.from}") == [
    "Wool from the launch",
    "Lamp oil from the ship",
    "Lace from the launch",
    "Almanacs from the ship",
  ]
}

test "a load is tossed in its own order, and each sack crosses in its own direction" {
  late = [1, 3].map(position => Sack { ..new_sack(position), late_from: :july })
  var load = Mail.of(late + new_sacks(2))
  for place in [Vessel.launch, :launch, :ship, :launch] {
    expect load.fly(alongside()).place == :aboard(place)
  }

  expect load.receipt().exchanged.map(sack => sack.late_from)
    == [some(:july), some(:july), none, none]
}
