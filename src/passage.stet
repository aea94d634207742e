// One run beside a ship, from the meeting to the headland.
import ./decks { Decks }
import ./flight
import ./launch { Launch }
import ./mail { Mail, Receipt, Sack }
import ./month { Month }
import ./motion { Body, Vector }
import ./ship { Ship }
import ./swell { Swell }
import ./wash

// In meters, from where the launch meets the ship.
pub const headland = 1000.0

// How near the hatch the launch has to be for a toss, in meters.
const reach_along = 4.0
pub const reach_out = 6.0

// In steps. The crew take two seconds to bring up a sack, and hold on for five after a strike.
const fetching_time = 100
const bracing_time = 250

// News lasts just as long as the crew's wait, so that there's something to read all through it.
const news_time = fetching_time

pub type Order = faster | slower | steer_in | steer_out | center_rudder | toss

// Why a sack can't be tossed just now.
pub type Refusal = past_headland | sack_in_air | no_sacks | not_level | too_far | fetching

// `step` is the step of the passage in which it happened.
pub data Strike { spilled: Sack?, step: Size }
pub data Landing { sack: Sack, at: Vector, step: Size }

// What has just happened, which may be a strike, a landing, both or neither.
pub data News { strike: Strike? = none, landing: Landing? = none }

pub fn News.is_empty(self) -> Bool { @strike is none and @landing is none }

pub type Passage {
  pub readonly ship: Ship,
  // Which of a season's sailings this is. A single passage has none.
  pub readonly month: Month? = none,
  pub readonly launch: Launch,
  pub readonly steps: Size = 0,
  // How many of those steps have come since the passage was over.
  pub readonly steps_since_end: Size = 0,
  pub readonly mail: Mail = Mail.new(),
  last_strike: Strike? = none,
  last_landing: Landing? = none,
  swell: Swell,
  fetching_until: Int = 0,
  bracing_until: Int = 0,
}
  // The crew's wait dates from the last landing, and only a later strike moves that sack during it.
  claim if @steps < @fetching_until {
    @last_landing is some(landing)
      and landing.step <= @steps
      and @fetching_until == landing.step + fetching_time
      and (@mail.sacks.has(landing.sack)
        or (@last_strike is some(strike) and strike.step >= landing.step))
  }
  // Once it's over, it stays so. No sack moves, the receipt and the log are the same, and the
  // launch keeps its place and its orders.
  claim every method {
    if (old self).is_over() {
      @is_over()
        and identical(@mail, old @mail)
        and identical(@launch, old @launch)
        and @receipt() == (old self).receipt()
        and @distance_logged() == (old self).distance_logged()
    }
  }

// The launch starts ahead of the ship and going slowly, so the bow wave is the first thing it
// meets.
pub fn Passage.new(mail_ship: Ship, seed: u64) -> Passage {
  Passage { ship: mail_ship, launch: Launch.new(56.0, 8.0, 7), swell: Swell.new(mail_ship, seed) }
}

pub fn Passage.in_season(month: Month, take load: List<Sack>, seed: u64) -> Passage {
  claim result.month == month and result.ship == month.ship and result.mail.sacks == old load

  Passage { ..Passage.new(month.ship, seed), month, mail: Mail.of(load) }
}

pub fn Passage.seconds(self) -> F64 { motion.seconds(@steps) }

pub fn Passage.seconds_since(self, step: Size) -> F64 { motion.seconds(@steps - step) }

// A landing stops being news early if its sack moves again.
pub fn Passage.news(self) -> News {
  // A sack that's said to have landed is still where it's said to be.
  claim if result.landing is some(landing) { @mail.sacks.has(landing.sack) }
  claim if @refusal() is some(:fetching) { not result.is_empty() }

  var news = News {}
  if @last_strike is some(strike) and @is_recent(strike.step) { news.strike = strike }
  if @last_landing is some(landing) and @is_recent(landing.step) and @mail.sacks.has(landing.sack) {
    news.landing = landing
  }

  news
}

fn Passage.is_recent(self, step: Size) -> Bool { @steps - step < news_time }

pub fn Passage.distance_run(self) -> F64 { @ship.speed() * @seconds() }

// The ship runs on when the passage is over, but this keeps its last reading.
pub fn Passage.distance_logged(self) -> F64 {
  @ship.speed() * motion.seconds(@steps - @steps_since_end)
}

fn Passage.is_past_headland(self) -> Bool { @distance_run() >= headland }

spec fn Passage.has_run(self, meters: F64) -> Bool {
  @ship.speed() * (F64(@steps) * 0.02) >= meters
}

// A sack that's in the air at the headland is given time to land.
pub fn Passage.is_over(self) -> Bool {
  // It isn't cut short while a sack could still cross, and it doesn't outlast the last one.
  claim result
    == (not @mail.sacks.any(sack => sack.place is :air)
      and (@has_run(1000.0) or not @mail.sacks.any(sack => sack.place == :aboard(sack.from))))

  prove if @mail.airborne is some(flying) { @mail.sacks[flying.index].place is :air }
  @mail.airborne is none and (@is_past_headland() or @mail.next() is none)
}

pub fn Passage.receipt(self) -> Receipt? {
  claim (result is not none) == @is_over()
  claim if result is some(paper) { paper == @mail.receipt() }

  if @is_over() { @mail.receipt() } else { none }
}

// Where the sacks would be if the passage ended now. One that's in the air is allowed to land.
pub fn Passage.mail_if_ended(self) -> Mail {
  claim result.airborne is none and mail.follows(@mail.sacks, result.sacks)
  claim every i, sack in @mail.sacks { sack.place is :air or result.sacks[i] == sack }

  var trip = copy self
  while trip.mail.airborne is not none {
    // Nobody is steering any longer, so a strike mustn't cost a sack.
    trip.bracing_until = trip.steps + bracing_time
    trip.advance()
  }

  trip.mail
}

// Positive while the hatch is ahead of the launch.
pub fn Passage.distance_to_hatch(self) -> F64 { @ship.hatch - @launch.along }

pub fn Passage.is_level(self) -> Bool { @distance_to_hatch().abs() <= reach_along }

// How fast the launch is gaining on the ship.
pub fn Passage.pace(self) -> F64 { @launch.speed - @ship.speed() }

pub fn Passage.push(self) -> F64 { wash.push(@launch.along, @launch.gap, @ship.speed()) }

pub fn Passage.decks(self) -> Decks {
  // Each deck is where its vessel is, lifted by the swell of this moment, and moves with both.
  spec boat = result.launch
  claim identical(boat.at.along, @launch.along) and boat.at.out == @launch.gap + 0.75
  claim boat.velocity.along == @launch.speed - @ship.speed() and boat.velocity.out == @launch.drift
  claim rides(boat, 0.6, @swell.of_launch(F64(@steps) * 0.02))

  spec hatch = result.hatch
  claim hatch.at.along == @ship.hatch and hatch.at.out == 0.0
  claim hatch.velocity.along == 0.0 and hatch.velocity.out == 0.0
  claim rides(hatch, 2.8, @swell.of_hatch(F64(@steps) * 0.02))
  claim decks.is_afloat(result)

  bob = @swell.of_launch(@seconds())
  roll = @swell.of_hatch(@seconds())
  Decks {
    launch: Body {
      at: Vector {
        along: @launch.along,
        out: @launch.gap + launch.half_beam,
        up: launch.freeboard + bob.height,
      },
      velocity: Vector { along: @pace(), out: @launch.drift, up: bob.rate },
    },
    hatch: Body {
      at: Vector { along: @ship.hatch, up: decks.sill + roll.height },
      velocity: Vector { up: roll.rate },
    },
  }
}

spec fn rides(deck: Body, mean_height: F64, heave: swell.Heave) -> Bool {
  deck.at.up == mean_height + heave.height and deck.velocity.up == heave.rate
}

pub fn Passage.refusal(self) -> Refusal? {
  // A toss is allowed exactly when the launch is in reach and a sack is ready, before the headland.
  claim (result is none)
    == (not @has_run(1000.0)
      and (@ship.hatch - @launch.along).abs() <= 4.0
      and @launch.gap <= 6.0
      and @mail.airborne is none
      and @mail.sacks.any(sack => sack.place == :aboard(sack.from))
      and @steps >= @fetching_until)

  if @is_past_headland() { return :past_headland }
  if @mail.airborne is not none { return :sack_in_air }
  if @mail.next() is none { return :no_sacks }
  if not @is_level() { return :not_level }
  if @launch.gap > reach_out { return :too_far }
  if @steps < @fetching_until { :fetching } else { none }
}

pub fn Passage.give(edit self, order: Order) {
  claim mail.follows(old @mail.sacks, @mail.sacks)

  // An order takes no time, and doesn't move the launch or its machinery.
  claim @ship == old @ship and @steps == old @steps and launch.stayed(old @launch, @launch)
  claim identical(@swell, old @swell)

  // Nothing is thrown after the headland.
  claim if @ship.speed() * motion.seconds(@steps) >= 1000.0 { identical(@mail, old @mail) }

  // Only a toss that's allowed moves a sack, and that only into the air.
  claim if not (order is :toss and (old self).refusal() is none) { identical(@mail, old @mail) }
  claim every i, sack in @mail.sacks { sack == (old @mail.sacks)[i] or sack.place is :air }
  claim @bracing_until == old @bracing_until

  // A toss that's allowed is made at once, from the decks as they are.
  claim if order is :toss and (old self).refusal() is none {
    @mail.airborne is some(flying)
      and identical(flying.body, flight.release(@mail.sacks[flying.index].from, (old self).decks()))
  }

  if @is_over() { return }
  match order {
    :faster => @launch.order_engine(1)
    :slower => @launch.order_engine(-1)
    :steer_in => @launch.order_rudder(-1)
    :steer_out => @launch.order_rudder(1)
    :center_rudder => @launch.order_rudder(-@launch.rudder.order)
    :toss => if @refusal() is none { @mail.toss(@decks()) }
  }
}

pub fn Passage.advance(edit self) {
  // The ship never waits, and nor does the sea, even when the passage is over.
  claim @ship == old @ship and @steps == old @steps + 1
  claim @steps_since_end == old @steps_since_end + if (old self).is_over() { 1 } else { 0 }
  claim mail.follows(old @mail.sacks, @mail.sacks)

  // The launch feels the wash of this ship.
  claim if not (old self).is_over() { launch.moved(old @launch, @launch, @ship.speed()) }

  // A sack meets the decks where the same swell has them during this step.
  claim identical(@swell, old @swell)
  claim mail.flew(old @mail, @mail, (old self).decks(), @decks())

  // A sack gets into the launch only from above its deck, and never through its side.
  claim if old @mail.airborne is some(flying)
      and @mail.sacks[flying.index].place is :aboard(:launch) {
    flying.body.at.up > (old self).decks().launch.at.up
  }

  // A strike spills the last of the island's waiting sacks, unless the crew are still holding on
  // from one in the last five seconds. Nothing else moves a sack that's on a vessel.
  claim every i, sack in old @mail.sacks {
    is_spilled = was_jolted(old self, self) and mail.is_spillable(old @mail.sacks, i)
    sack.place is :air or @mail.sacks[i].place == if is_spilled { :water } else { sack.place }
  }

  claim @bracing_until == if was_jolted(old self, self) { @steps + 250 } else { old @bracing_until }

  // A player who keeps off the hull never loses a sack that wasn't thrown, and nor does the ship.
  claim every i, sack in old @mail.sacks {
    if sack.place is :aboard(vessel) and (vessel is :ship or @launch.gap > 0.0) {
      @mail.sacks[i] == sack
    }
  }

  was_over = @is_over()
  before = @decks()
  @steps += 1
  if was_over {
    @steps_since_end += 1
    return
  }

  if @launch.advance(@ship.speed()) and @steps >= @bracing_until {
    @last_strike = Strike { spilled: @mail.spill(), step: @steps }
    @bracing_until = @steps + bracing_time
  }

  if @mail.advance(before, @decks()) is some((sack, at)) {
    @last_landing = Landing { sack, at, step: @steps }
    @fetching_until = @steps + fetching_time
  }
}

// Says that the launch struck the ship in this step, and that the crew weren't braced for it.
spec fn was_jolted(before: Passage, after: Passage) -> Bool {
  not before.is_over()
    and launch.struck(before.launch, after.launch, before.ship.speed())
    and after.steps >= before.bracing_until
}
