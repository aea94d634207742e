// The old mate, who comes along on the easiest run and calls the moment to toss.
import ./passage { Passage }
import ./ship { Ship }

// How many steps a player may take to answer the call, which is 0.4 seconds.
const slowest_reaction = 20

pub fn is_aboard(mail_ship: Ship) -> Bool { mail_ship is :petrel }

// The mate has no rule of thumb, but plays the toss out on a copy of the passage.
pub fn is_good_moment(trip: Passage) -> Bool {
  // Most moments fail at once, or by the slowest answer.
  if not would_cross(copy trip, 0) or not would_cross(copy trip, slowest_reaction) { return false }

  // Near an edge of the hatch or the deck, a toss can miss though those before and after it cross.
  for delay in 1..slowest_reaction {
    if not would_cross(copy trip, delay) { return false }
  }

  true
}

fn would_cross(take trip: Passage, delay: Int) -> Bool {
  for _ in 0..delay { trip.advance() }
  if trip.refusal() is not none { return false }
  trip.give(:toss)
  index = trip.mail.airborne?.index else panic("a toss that's allowed wasn't made")
  while trip.mail.airborne is not none { trip.advance() }
  trip.mail.sacks[index].is_exchanged()
}
