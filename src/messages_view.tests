import ./helpers/coxswain
import ./helpers/tosses { let_land, would_fall_back }
import ./mail

// Holds close to the Petrel's hatch, and tosses the first sack so that it drops back into the
// launch.
fn tossed_short(take load: List<Sack>, seed: u64) -> Passage {
  var trip = Passage.in_season(:august, load, seed)
  while not trip.is_over() {
    coxswain.hold_station(edit trip, if trip.steps < 2000 { 2.0 } else { 0.7 })
    if trip.launch.gap <= 0.8 and trip.refusal() is none and would_fall_back(trip) {
      trip.give(:toss)
      return trip
    }
  }

  panic("no toss would drop back")
}

fn line_of(trip: Passage) -> Text { describe(trip).map(run => run.text).join("") }

// Which sack a strike spills: the one that was tossed, another, or another of the same name.
type Victim = same | other | namesake

fn load_for(victim: Victim) -> List<Sack> {
  match victim {
    :same => mail.new_sacks(2)
    :other => mail.new_sacks(4)
    :namesake => [Sack { ..mail.new_sack(0), late_from: :july }] + mail.new_sacks(2)
  }
}

type RamStep = Int where 0 <= it <= 150

test "the line never leaves me thinking that a soaked sack is aboard" (seed: u64, ram_at: RamStep) {
  var trip = tossed_short(load_for(each(Victim.all)), seed)
  for step in 0..350 {
    if step == ram_at {
      for _ in 0..12 { trip.give(:steer_in) }
    }

    trip.advance()

    // No sack but the first is tossed, so the line calls that one by its plain name.
    line = line_of(trip)
    if line.contains("aboard") or line.contains("safe in") {
      expect trip.mail.sacks[0].place is :aboard(_) and not line.contains("! Letters overboard")
    }
  }
}

test "a strike shares the line with a sack that fell back, unless it spills that very sack" {
  (victim, line) = each(
    (Victim.same, "Crunch! You hit the hull. Letters knocked overboard."),
    (Victim.other, "Crunch! Parcels overboard. Letters fell back aboard."),
    (Victim.namesake, "Crunch! The other Letters overboard. Letters fell back aboard."),
  )

  var trip = tossed_short(load_for(victim), 0)
  let_land(edit trip)
  expect line_of(trip) == "Letters fell back aboard."
  for _ in 0..12 { trip.give(:steer_in) }
  while not trip.mail.sacks.any(sack => sack.place is :water) { trip.advance() }
  expect line_of(trip) == line
}
