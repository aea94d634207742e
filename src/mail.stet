// Where every sack is, and the receipt that accounts for them.
import ./decks { Decks, Vessel }
import ./flight
import ./month { Month }
import ./motion { Body, Vector }

pub type Place = aboard(Vessel) | air | water

// `from` is the vessel that brought the sack. One that's left from an earlier sailing has that
// sailing's month in `late_from`.
pub data Sack { label: Text, from: Vessel, place: Place, late_from: Month? = none }

pub fn Sack.is_waiting(self) -> Bool { @place == :aboard(@from) }

pub fn Sack.is_exchanged(self) -> Bool { @place is :aboard(vessel) and vessel != @from }

// The sacks go up and come down by turns.
const labels: List<Text> = [
  "Letters", "Newspapers", "Parcels", "Medicines", "Knitted socks", "Pension money",
  "Postcards", "Seed catalogs", "Smoked herring", "School books", "Tax returns", "Tea",
  "Wool", "Lamp oil", "Lace", "Almanacs",
]

// How many sacks a single passage has.
pub const sack_count = 12

// The sack that has this position in a ship's new mail.
pub fn new_sack(position: Size) -> Sack {
  require position < labels.size

  claim is_at(result, position) and result.is_waiting() and result.late_from is none

  from: Vessel = if position % 2 == 0 { :launch } else { :ship }
  Sack { label: labels[position], from, place: :aboard(from) }
}

// Says that a sack has the label and the direction that go with this position.
pub spec fn is_at(sack: Sack, position: Int) -> Bool {
  0 <= position < 16
    and sack.label == labels[position]
    and (sack.from is :launch) == (position % 2 == 0)
}

pub fn new_sacks(count: Size) -> List<Sack> {
  List.filled_by(count, position => new_sack(position))
}

pub data Airborne { index: Size, body: Body }

pub type Mail { pub readonly sacks: List<Sack>, pub readonly airborne: Airborne? = none }
  // No sack appears or vanishes.
  claim every method { @sacks.size == old @sacks.size }
  // The only sack that's neither on a vessel nor in the water is the one that's being flown.
  claim if @airborne is some(flying) { flying.index < @sacks.size }
  claim every i in 0..@sacks.size {
    (@sacks[i].place is :air) == (@airborne is some(flying) and flying.index == i)
  }

// The mail of a single passage.
pub fn Mail.new() -> Mail {
  claim result.sacks.size == 12
  claim every sack in result.sacks { sack.is_waiting() }

  // The island's sacks and the ship's come by turns.
  claim every i, sack in result.sacks { (sack.from is :launch) == (i % 2 == 0) }

  Mail.of(new_sacks(sack_count))
}

pub fn Mail.of(take sacks: List<Sack>) -> Mail {
  require sacks.all(sack => sack.is_waiting())

  Mail { sacks }
}

// Says that these are the same sacks, and that none that was exchanged or soaked has moved since.
pub spec fn follows(before: [Sack], after: [Sack]) -> Bool {
  after.size == before.size and every i in 0..before.size {
    after[i].label == before[i].label
      and after[i].from == before[i].from
      and after[i].late_from == before[i].late_from
      and (after[i].place == before[i].place or before[i].place is :air or before[i].is_waiting())
  }
}

// The sack that will be tossed next.
pub fn Mail.next(self) -> read Sack? { @sacks.first_where(sack => sack.is_waiting()) }

pub fn Mail.toss(edit self, now: Decks) {
  proved require @airborne is none, @next() is not none

  claim follows(old @sacks, @sacks)
  claim @airborne is some(flying)
    and (old @sacks)[flying.index].is_waiting()
    and identical(flying.body, flight.release(@sacks[flying.index].from, now))

  // It's the first sack that's waiting, and no other moves.
  claim if @airborne is some(flying) {
    every i in 0..flying.index { not (old @sacks)[i].is_waiting() }
  }

  claim every i in 0..@sacks.size { @sacks[i] == (old @sacks)[i] or @sacks[i].place is :air }

  index = @sacks.find_where(sack => sack.is_waiting()) else panic("no sack is waiting")
  @sacks[index].place = :air
  @airborne = Airborne { index, body: flight.release(@sacks[index].from, now) }
}

// Moves the sack that's in the air on by one step, and if it has landed, returns it and the spot.
pub fn Mail.advance(edit self, before: Decks, now: Decks) -> (Sack, Vector)? {
  claim follows(old @sacks, @sacks)
  claim every i in 0..@sacks.size {
    @sacks[i] == (old @sacks)[i] or (old @sacks)[i].place is :air
  }

  claim flew(old self, self, before, now)
  claim if old @airborne is some(was) and @sacks[was.index].place is :aboard(:launch) {
    was.body.at.up > before.launch.at.up
  }

  // A landing is reported once, with the sack as it's now recorded and the spot where it fell.
  claim (result is not none) == (old @airborne is not none and @airborne is none)
  claim if result is some((sack, spot)) and old @airborne is some(was) {
    sack == @sacks[was.index]
      and (sack.place == :aboard(:ship) or identical(spot, flight.flown(was.body).at))
  }

  edit flying = @airborne else return none
  index = flying.index
  landing = try flight.advance(edit flying.body, before, now)
  spot = flying.body.at
  @sacks[index].place = match landing {
    :aboard(vessel) => :aboard(vessel)
    :water => :water
  }

  @airborne = none
  (@sacks[index], spot)
}

// Says that any sack in the air went on for a step, while the decks moved from `start` to `end`,
// and that if it came down, it's recorded where it fell.
pub spec fn flew(before: Mail, after: Mail, start: Decks, end: Decks) -> Bool {
  was = before.airborne else return after.airborne is none
  match flight.landing_of(was.body, start, end) {
    some(:aboard(vessel)) =>
      after.airborne is none and after.sacks[was.index].place == :aboard(vessel)
    some(:water) => after.airborne is none and after.sacks[was.index].place is :water
    none => after.airborne is some(flying)
      and flying.index == was.index
      and identical(flying.body, flight.flown(was.body))
  }
}

// Knocks the last of the island's sacks off the launch, and returns it, unless they've all gone.
pub fn Mail.spill(edit self) -> Sack? {
  claim follows(old @sacks, @sacks) and identical(@airborne, old @airborne)
  claim every i in 0..@sacks.size {
    @sacks[i].place == if is_spillable(old @sacks, i) { :water } else { (old @sacks)[i].place }
  }

  // It returns the sack that went, if one did.
  claim every i in 0..@sacks.size {
    if is_spillable(old @sacks, i) { result == some(@sacks[i]) }
  }

  claim if result is not none { @sacks != old @sacks }

  index = try @sacks.find_last_where(sack => sack.from is :launch and sack.is_waiting())
  @sacks[index].place = :water
  @sacks[index]
}

// Says that this is the last of the island's sacks that's still in the launch.
pub spec fn is_spillable(sacks: [Sack], index: Int) -> Bool {
  0 <= index < sacks.size
    and is_outgoing(sacks[index])
    and every i in index + 1..sacks.size { not is_outgoing(sacks[i]) }
}

spec fn is_outgoing(sack: Sack) -> Bool { sack.from is :launch and sack.place is :aboard(:launch) }

pub data Receipt { exchanged: List<Sack>, soaked: List<Sack>, missed: List<Sack> }

pub fn Mail.receipt(self) -> Receipt {
  proved require @airborne is none

  claim result.exchanged.size + result.soaked.size + result.missed.size == @sacks.size
  claim every sack in @sacks {
    result.exchanged.has(sack) or result.soaked.has(sack) or result.missed.has(sack)
  }

  claim every sack in result.exchanged { sack.place is :aboard(vessel) and vessel != sack.from }
  claim every sack in result.soaked { sack.place is :water }
  claim every sack in result.missed { sack.place == :aboard(sack.from) }

  Receipt {
    exchanged: @sacks.filter(sack => sack.is_exchanged()),
    soaked: @sacks.filter(sack => sack.place is :water),
    missed: @sacks.filter(sack => sack.is_waiting()),
  }
}
