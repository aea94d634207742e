// Sailings for tests, in which each sack ends as the test says.
import ../logbook { Logbook }
import ../mail { Sack }

pub type Fate = exchanged | soaked | missed

// So many of each, in this order.
pub fn of(exchanged: Int, soaked: Int = 0, missed: Int = 0) -> List<Fate> {
  List.filled(exchanged, Fate.exchanged)
    + List.filled(soaked, Fate.soaked)
    + List.filled(missed, Fate.missed)
}

// The load after a sailing that gave each sack its fate. Any with no fate is missed.
pub fn applied(load: [Sack], fates: [Fate]) -> List<Sack> {
  List.filled_by(load.size, index => {
    sack = load[index]
    Sack {
      ..sack,
      place: match fates.get(index) else :missed {
        :exchanged => :aboard(if sack.from is :launch { :ship } else { :launch })
        :soaked => :water
        :missed => sack.place
      },
    }
  })
}

// The logbook after these sailings, with a fresh season whenever one ends.
pub fn logbook_after(sailings: [List<Fate>]) -> Logbook {
  var book = Logbook.new()
  for ends in sailings {
    if book.season.is_over() { book.start_season() }
    book.record(applied(book.season.load(), ends))
  }

  book
}
