// Tosses a sack and flies it until it lands, to see where it comes down.
import ../mail { Sack }
import ../passage { Passage }

// Moves the passage on until no sack is in the air, with the orders as they stand.
pub fn let_land(edit trip: Passage) {
  while trip.mail.airborne is not none { trip.advance() }
}

// Returns the sack as it came down. The toss has to be allowed.
pub fn toss_and_land(edit trip: Passage) -> Sack {
  trip.give(:toss)
  index = trip.mail.airborne?.index else panic("the toss was refused")
  let_land(edit trip)
  trip.mail.sacks[index]
}

// Says whether a sack that's tossed now would fall in the sea, clear of the launch.
pub fn would_splash(take trip: Passage) -> Bool {
  _ = toss_and_land(edit trip)
  splash_spot(trip) is some(out) and (out - trip.decks().launch.at.out).abs() > 1.0
}

// Says whether a sack that's tossed now would drop back into the launch, before any is spilled.
pub fn would_fall_back(take trip: Passage) -> Bool {
  before = copy trip.mail.sacks
  _ = toss_and_land(edit trip)
  trip.mail.sacks == before
}

// How far from the ship's side a sack has just fallen in the sea, if one has.
pub fn splash_spot(trip: Passage) -> F64? {
  landing = try trip.news().landing
  if landing.sack.place is :water { landing.at.out } else { none }
}
