// What's remembered from one sailing to the next: the season, and the player's best.
import ./mail { Sack }
import ./season { Count, Season }

// `best` is the most sacks delivered in any season that has ended.
pub type Logbook { pub readonly season: Season, pub readonly best: Count? }

pub fn Logbook.new() -> Logbook { Logbook { season: Season.new(), best: none } }

pub fn Logbook.record(edit self, sacks: [Sack]) {
  @season.record(sacks)
  if @season.is_over() { @best = max(@best else 0, @season.delivered()) }
}

pub fn Logbook.start_season(edit self) {
  require @season.is_over()

  @season = Season.new()
}
