// Which screen the player is on. This module knows nothing about the terminal.
import ./ship { Ship }

pub type App { pub readonly chosen: Ship = :petrel }

pub fn App.new() -> App { App {} }

// Moves down the list of ships, or up it if `by` is negative, and goes around at its ends.
pub fn App.choose(edit self, by: Int) {
  @chosen = Ship.all[(Int(@chosen) + by).floor_mod(Ship.all.size)]
}
