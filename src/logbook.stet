// What's remembered from one game to the next: the season, and the player's best.
import bytes { Bytes }
import ./mail { Sack }
import ./season { Count, Season }

// `best` is the most sacks delivered in any season that has ended.
pub type Logbook { pub readonly season: Season, pub readonly best: Count? }
  claim if @season.is_over() { @best is some(most) and most >= @season.delivered() }

pub Logbook is Bytes { is_saved = true }

// Whatever is saved can be opened again.
claim every book: Logbook { bytes.try_decode<Logbook>(bytes.encode(book)) == book }

pub fn Logbook.new() -> Logbook { Logbook { season: Season.new(), best: none } }

pub fn Logbook.record(edit self, sacks: [Sack]) {
  proved require @season.is_load(sacks), every sack in sacks { sack.place is not :air }

  claim season.counted(old @season, @season, sacks)

  // The best changes only when a season ends, and never goes down.
  claim if not @season.is_over() { @best == old @best }
  claim if @season.is_over() {
    @best
      == if old @best is some(most) and most > @season.delivered() {
        most
      } else {
        @season.delivered()
      }
  }

  @season.record(sacks)
  if @season.is_over() { @best = max(@best else 0, @season.delivered()) }
}

pub fn Logbook.start_season(edit self) {
  require @season.is_over()

  claim @season.sailed.is_empty() and @best == old @best

  @season = Season.new()
}
