// One run beside a ship, from the meeting to the headland.
import ./decks { Decks }
import ./launch { Launch }
import ./motion { Body, Vector }
import ./ship { Ship }
import ./swell { Swell }
import ./wash

// In meters, from where the launch meets the ship.
pub const headland = 1000.0

pub type Order = faster | slower | steer_in | steer_out | center_rudder

pub type Passage {
  pub readonly ship: Ship,
  pub readonly launch: Launch,
  pub readonly steps: Size = 0,
  swell: Swell,
}

// The launch starts ahead of the ship and going slowly, so the bow wave is the first thing it
// meets.
pub fn Passage.new(mail_ship: Ship, seed: u64) -> Passage {
  Passage { ship: mail_ship, launch: Launch.new(56.0, 8.0, 7), swell: Swell.new(mail_ship, seed) }
}

pub fn Passage.seconds(self) -> F64 { motion.seconds(@steps) }

pub fn Passage.distance_run(self) -> F64 { @ship.speed() * @seconds() }

pub fn Passage.is_over(self) -> Bool { @distance_run() >= headland }

// Positive while the hatch is ahead of the launch.
pub fn Passage.distance_to_hatch(self) -> F64 { @ship.hatch - @launch.along }

// How fast the launch is gaining on the ship.
pub fn Passage.pace(self) -> F64 { @launch.speed - @ship.speed() }

pub fn Passage.push(self) -> F64 { wash.push(@launch.along, @launch.gap, @ship.speed()) }

pub fn Passage.decks(self) -> Decks {
  bob = @swell.of_launch(@seconds())
  roll = @swell.of_hatch(@seconds())
  Decks {
    launch: Body {
      at: Vector {
        along: @launch.along,
        out: @launch.gap + launch.half_beam,
        up: launch.freeboard + bob.height,
      },
      velocity: Vector { along: @pace(), out: @launch.drift, up: bob.rate },
    },
    hatch: Body {
      at: Vector { along: @ship.hatch, up: decks.sill + roll.height },
      velocity: Vector { up: roll.rate },
    },
  }
}

pub fn Passage.give(edit self, order: Order) {
  match order {
    :faster => @launch.order_engine(1)
    :slower => @launch.order_engine(-1)
    :steer_in => @launch.order_rudder(-1)
    :steer_out => @launch.order_rudder(1)
    :center_rudder => @launch.order_rudder(-@launch.rudder.order)
  }
}

pub fn Passage.advance(edit self) {
  // The ship never waits.
  claim @ship == old @ship and @steps == old @steps + if (old self).is_over() { 0 } else { 1 }

  if @is_over() { return }
  @steps += 1
  _ = @launch.advance(@ship.speed())
}
