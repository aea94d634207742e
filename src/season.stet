// A season on the mail contract: what each sailing did, and which sacks are left for the next.
import bytes { Bytes }
import ./mail { Sack }
import ./month { Month }

// Losing this many sacks loses the contract.
pub const lost_limit = 15

// A season brings 84 sacks in all.
pub type Count = Int where 0 <= it <= 84

// What one sailing did with its load.
pub data Sailing { month: Month, delivered: Count, soaked: Count, returned: Count, waiting: Count }

pub type Season {
  pub readonly sailed: List<Sailing>,
  // The sacks that are waiting, by their positions in the last sailing's new mail.
  late: List<Size>,
}
  claim @sailed.size <= 6
  claim every i, row in @sailed { Int(row.month) == i }
  // Every sack brought so far is counted exactly once.
  claim @sailed.sum(row => row.delivered)
      + @sailed.sum(row => row.soaked + row.returned)
      + @late.size
    == @sailed.sum(row => row.month.sacks)
  // Each sailing accounts for its own new sacks, and for those that the one before left waiting.
  claim every i, row in @sailed {
    row.delivered + row.soaked + row.returned + row.waiting
      == row.month.sacks + if i > 0 { @sailed[i - 1].waiting } else { 0 }
  }
  // The late sacks are different ones from the last sailing's new mail, in their old order.
  claim @late.size == (@sailed.last()?.waiting else 0)
  claim every position in @late { position < (@sailed.last()?.month.sacks else 0) }
  claim every i in 1..@late.size { @late[i - 1] < @late[i] }
  // There's no sailing after the contract is lost.
  claim if @sailed.size > 0 {
    @sailed[..@sailed.size - 1].sum(row => row.soaked + row.returned) < 15
  }
  // Nothing is left waiting when the season is over.
  claim if @sailed.size == 6 or @sailed.sum(row => row.soaked + row.returned) >= 15 {
    @late.is_empty()
  }

// The claims above are tested on whatever is read, so a season from a file obeys them too.
pub Season is Bytes

pub fn Season.new() -> Season { Season { sailed: [], late: [] } }

pub fn Season.delivered(self) -> Int { @sailed.sum(row => row.delivered) }

pub fn Season.lost(self) -> Int { @sailed.sum(row => row.soaked + row.returned) }

pub fn Season.is_contract_lost(self) -> Bool { @lost() >= lost_limit }

// The month of the next sailing, unless the season is over.
pub fn Season.next_month(self) -> Month? {
  if @is_contract_lost() { none } else { Month.all.get(@sailed.size) }
}

pub fn Season.is_over(self) -> Bool { @next_month() is none }

pub fn Season.late_sacks(self) -> List<Sack> {
  @late.map(position => Sack { ..mail.new_sack(position), late_from: @sailed.last()?.month })
}

// What the next sailing carries.
pub fn Season.load(self) -> List<Sack> {
  month = @next_month() else return []
  @late_sacks() + mail.new_sacks(month.sacks)
}

// Counts the next sailing, from where it left the sacks of its load.
pub fn Season.record(edit self, sacks: [Sack]) {
  require not @is_over(), sacks.size == @load().size, sacks.all(sack => sack.place is not :air)

  month = @next_month() else panic("the season is over")
  soaked = sacks.count(sack => sack.place is :water)
  missed = sacks.count(sack => sack.is_waiting())

  // Only a new sack gets another chance, and only if the season goes on.
  var waiting = waiting_positions(sacks[@late.size..])
  missed_twice = missed - waiting.size
  if month is :december or @lost() + soaked + missed_twice >= lost_limit { waiting.clear() }

  @sailed.push(Sailing {
    month,
    delivered: sacks.count(sack => sack.is_exchanged()),
    soaked,
    returned: missed - waiting.size,
    waiting: waiting.size,
  })

  @late = waiting
}

fn waiting_positions(sacks: [Sack]) -> List<Size> {
  var positions = List<Size>()
  for position, sack in sacks {
    if sack.is_waiting() { positions.push(position) }
  }

  positions
}
