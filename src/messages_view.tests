// What the message line says, for how long, and that it fits.
import system { FakeDisk }
import ./helpers/coxswain { on_station }
import ./helpers/game { Game, at_sea, fresh_app, last_sack_landed, right, up }
import ./helpers/screens { message, sea_screen, words_of }
import ./helpers/tosses { let_land, would_fall_back }
import ./ship { Ship }
import ./motion { Vector }
import ./passage { Landing }

with Fs, Disk, FileInfo, FileControl = FakeDisk.new()

// The line without the rest of the screen, which is too slow to draw at every step.
fn line_of(trip: Passage) -> Text { describe(trip).map(run => run.text).join("") }

test "Space does nothing away from the hatch, and the screen says why" {
  var game = at_sea()
  screen = game.press(" ")
  expect screen.contains("Get level with the hatch") and screen.contains("OURS   ■ ■ ■ ■ ■ ■")
}

test "a launch that's left alone is told that it's too far out, while the hatch goes by" {
  var game = at_sea()
  while game.trip().seconds() < 25.3 { game.skip_frame() }
  expect message(game.press("")).starts_with("Get level")
  _ = game.wait(6)
  while game.trip().seconds() < 28.7 {
    screen = game.press(" ")
    expect message(screen) == "Too far out to throw. Edge in toward the hull."
    expect (game.trip().launch.gap - 12.0).abs() < 0.5 and screen.contains("OURS   ■ ■ ■ ■ ■ ■")
    _ = game.wait(1)
  }

  expect message(game.wait(6)).starts_with("Get level")
}

test "a toss is told while it flies and for two seconds after, and then the next sack is ready" {
  var game = Game {}
  _ = game.press("s\r")
  while not mate.is_good_moment(game.trip()) { game.hold_station(3.5) }
  var screen = game.press(" ")
  while game.trip().mail.airborne is not none {
    expect message(screen) == "Sack away!" and screen.contains("OURS   □ ■")
    game.app.advance()
    screen = game.press("")
  }

  for _ in 0..100 {
    expect message(screen) == "Letters safe in the hatch!" and screen.contains("OURS   ✓ ■")
    game.hold_station(3.5)
    screen = game.press("")
  }

  expect message(screen) == "Newspapers ready. Space calls the sack down to the launch."
}

test "a strike names the sack that it spills, until none of the island's is left" {
  var game = at_sea()
  _ = game.press(right.repeat(3) + up.repeat(6))
  while game.trip().mail.sacks[0].is_waiting() { game.app.advance() }
  sixth = game.press("")
  expect (game.trip().seconds() - 74.0).abs() < 1.0 and sixth.contains("OURS   ≈ ≈ ≈ ≈ ≈ ≈")
  expect message(sixth) == "Crunch! You hit the hull. Letters knocked overboard."

  _ = game.wait(50)
  while not line_of(game.trip()).starts_with("Crunch!") { game.app.advance() }
  expect (game.trip().seconds() - 81.0).abs() < 1.0
  expect message(game.press("")) == "Crunch! You hit the hull."
  expect words_of(game.run_out()).has("EXCHANGED 0 SOAKED 6 MISSED 6")
}

test "a landing is told by where the sack ended up" {
  tea = Sack { label: "Tea", from: :launch, place: :water }
  expect describe_landing(tea).text == "Splash! Tea in the sea."
  expect describe_landing(Sack { ..tea, place: :aboard(:ship) }).text == "Tea safe in the hatch!"
  expect describe_landing(Sack { ..tea, place: :aboard(:launch) }).text.contains("fell back")
}

test "a sack that's spilled just before, as or just after another lands is reported with it" {
  var trip = on_station(:petrel, 0)
  for _ in 0..6 { trip.give(:steer_in) }
  toss_at = each(104, 105, 106)
  for step in 0..130 {
    if step == toss_at { trip.give(:toss) }
    trip.advance()
  }

  expect trip.mail.sacks[0].is_exchanged() and trip.mail.sacks[10].place is :water
  expect message(sea_screen(trip).text())
    == "Crunch! Tax returns overboard. Letters safe in the hatch!"
}

test "a strike just before the headland is reported for two seconds, and no longer" {
  var trip = Passage.new(:petrel, 0)
  while trip.steps < 7600 { coxswain.hold_station(edit trip, 2.0) }
  for _ in 0..6 { trip.give(:steer_in) }
  while trip.news().is_empty() { trip.advance() }
  for _ in 0..99 { trip.advance() }
  expect trip.is_over() and message(sea_screen(trip).text()).starts_with("Crunch!")
  trip.advance()
  expect message(sea_screen(trip).text()) == "The headland! The ship stands out to sea."
}

type TossStep = Int where 0 <= it <= 200

test "whatever becomes of a sack is on the screen for two seconds, whatever else happens" (
  mail_ship: Ship,
  seed: u64,
  first_toss: TossStep,
) {
  var trip = on_station(mail_ship, seed), settled_at = Map<Text, Int>()
  for _ in 0..12 { trip.give(:steer_in) }
  for step in 0..1000 {
    if step >= first_toss { trip.give(:toss) }
    before = copy trip.mail.sacks
    trip.advance()
    for index, sack in trip.mail.sacks {
      if sack != before[index] { settled_at[sack.label] = step }
    }

    // It looks when some news is fresh, and when some is about to be two seconds old.
    if settled_at.any((_, at) => step - at is 0 | 99) {
      line = message(sea_screen(trip).text())
      for label, at in settled_at {
        if step - at < 100 { expect line.contains(label) }
      }

      // It isn't cut off by the edge of the screen.
      expect line.ends_with(".") or line.ends_with("!")
    }
  }

  expect settled_at.size >= 2
}

// Holds close to the Petrel's hatch, and tosses the first sack so that it drops back into the
// launch.
fn tossed_short(take load: List<Sack>, seed: u64) -> Passage {
  var trip = Passage.in_season(:august, load, seed)
  while not trip.is_over() {
    coxswain.hold_station(edit trip, if trip.steps < 2000 { 2.0 } else { 0.7 })
    if trip.launch.gap <= 0.8 and trip.refusal() is none and would_fall_back(trip) {
      trip.give(:toss)
      return trip
    }
  }

  panic("no toss would drop back")
}

// Which sack a strike spills: the one that was tossed, another, or another of the same name.
type Victim = same | other | namesake

fn load_for(victim: Victim) -> List<Sack> {
  match victim {
    :same => mail.new_sacks(2)
    :other => mail.new_sacks(4)
    :namesake => [Sack { ..mail.new_sack(0), late_from: :july }] + mail.new_sacks(2)
  }
}

type RamStep = Int where 0 <= it <= 150

test "the line never leaves me thinking that a soaked sack is aboard" (seed: u64, ram_at: RamStep) {
  var trip = tossed_short(load_for(each(Victim.all)), seed)
  for step in 0..350 {
    if step == ram_at {
      for _ in 0..12 { trip.give(:steer_in) }
    }

    trip.advance()

    // No sack but the first is tossed, so the line calls that one by its plain name.
    line = line_of(trip)
    if line.contains("aboard") or line.contains("safe in") {
      expect trip.mail.sacks[0].place is :aboard(_) and not line.contains("! Letters overboard")
    }
  }
}

test "a strike shares the line with a sack that fell back, unless it spills that very sack" {
  (victim, line) = each(
    (Victim.same, "Crunch! You hit the hull. Letters knocked overboard."),
    (Victim.other, "Crunch! Parcels overboard. Letters fell back aboard."),
    (Victim.namesake, "Crunch! The other Letters overboard. Letters fell back aboard."),
  )

  var trip = tossed_short(load_for(victim), 0)
  let_land(edit trip)
  expect line_of(trip) == "Letters fell back aboard."
  for _ in 0..12 { trip.give(:steer_in) }
  while not trip.mail.sacks.any(sack => sack.place is :water) { trip.advance() }
  expect line_of(trip) == line
}

test "a sack that falls back and is then spilled is only said to be overboard" {
  var game = at_sea()
  game.toss(10, trip => mate.is_good_moment(trip))
  while game.trip().launch.gap > 0.7 or not would_fall_back(game.trip()) { game.hold_station(0.7) }
  _ = game.press(" ")
  while game.trip().mail.airborne is not none { _ = game.wait(1) }
  _ = game.press(up.repeat(6))

  var frames = 0
  while game.trip().mail.sacks[10].is_waiting() {
    expect message(game.press("")) == "Tax returns fell back aboard."
    _ = game.wait(1)
    frames += 1
  }

  expect 0 < frames < 50
  for _ in 0..50 {
    expect message(game.press("")) == "Crunch! You hit the hull. Tax returns knocked overboard."
    _ = game.wait(1)
  }
}

test "a sack that falls back at the headland isn't offered another try" {
  var game = Game { app: fresh_app(0) }
  _ = game.press("\r")
  while game.trip().distance_run() < 994.0 { game.hold_station(0.6) }
  _ = game.press(" ")
  while game.trip().mail.airborne is not none { game.hold_station(0.6) }
  while game.app.scene is :at_sea(_) {
    expect message(game.press("")) == "Letters fell back aboard."
    _ = game.wait(1)
  }

  expect words_of(game.run_out()).has("EXCHANGED 0 SOAKED 0 MISSED 12")
}

test "when all twelve are exchanged, the line says that's all the mail until the receipt" {
  var game = last_sack_landed(trip => mate.is_good_moment(trip))
  for _ in 0..38 {
    expect message(game.press("")) == "Tea safe in the launch! That's all the mail."
    _ = game.wait(1)
  }

  expect game.press("").contains("EXCHANGED 12            SOAKED 0                MISSED 0")
}

// The steps between the last toss and the headland. It may be too late to land, or to toss at all.
type Lead = Int where -10 <= it <= 200

test "the line says that's all the mail exactly when every sack has come down" (
  seed: u64,
  lead: Lead,
  ram_lead: Lead,
) {
  // It keeps the Tea back until the Petrel is near the headland, and then steers for the hull.
  var trip = Passage.new(:petrel, seed)
  while trip.steps_since_end < 75 {
    to_go = 7777 - trip.steps
    if to_go < ram_lead { trip.give(:steer_in) } else { coxswain.steer(edit trip, 2.0) }
    if trip.mail.next()?.label != "Tea" or to_go <= lead { trip.give(:toss) }
    trip.advance()
    if to_go > 200 or trip.steps % 10 != 0 { continue }

    line = message(sea_screen(trip).text())
    if trip.mail.sacks.all(sack => sack.is_exchanged() or sack.place is :water) {
      expect line.ends_with("Tea safe in the launch! That's all the mail.")
        or line.ends_with("Splash! Tea in the sea. That's all the mail.")
    } else {
      expect not line.contains("all the mail")
    }
  }
}

test "a strike and a landing fit on the narrowest line, whichever sacks they're about" {
  sacks = mail.new_sacks(16)
  spilled = each([none] + sacks.filter(sack => sack.from is :launch).map(sack => some(sack)))
  landed = Sack { ..each(sacks), place: each(:aboard(:launch), :aboard(:ship), :water) }
  landing = each(none, some(Landing { sack: landed, at: Vector {}, step: 0 }))
  line = side_by_side(describe_news(News { strike: Strike { spilled, step: 0 }, landing }))
  expect line.sum(run => run.text.size) <= 79
}

test "the longest last line fits the narrowest window" {
  var trip = on_station(:petrel, 0)
  while trip.mail.next()?.label != "Tax returns" or trip.refusal() is not none {
    coxswain.steer(edit trip, 2.0)
    if trip.mail.next()?.label != "Tax returns" { trip.give(:toss) }
    trip.advance()
  }

  for _ in 0..6 { trip.give(:steer_in) }
  while not trip.is_over() {
    if trip.mail.next()?.label == "Tea" { trip.give(:toss) }
    trip.advance()
  }

  expect message(sea_screen(trip).text())
    == "Crunch! Tax returns overboard. Tea safe in the launch! That's all the mail."
}

test "the longest last lines of a load of sixteen fit the narrowest window" {
  (spills_lace, crunch) =
    each((true, "Crunch! Lace overboard."), (false, "Crunch! You hit the hull."))
  kept_back = if spills_lace { "Lace" } else { "Almanacs" }
  var trip = Passage.in_season(:august, mail.new_sacks(16), 0)
  while trip.mail.next()?.label != kept_back or trip.refusal() is not none {
    coxswain.steer(edit trip, 2.0)
    if trip.mail.next()?.label != kept_back { trip.give(:toss) }
    trip.advance()
  }

  for _ in 0..6 { trip.give(:steer_in) }
  while not trip.is_over() {
    if trip.news().strike is not none { trip.give(:toss) }
    trip.advance()
  }

  expect message(sea_screen(trip).text())
    == "{crunch} Almanacs safe in the launch! That's all the mail."
}
