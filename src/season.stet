// A season on the mail contract: what each sailing did, and which sacks are left for the next.
import bytes { Bytes }
import ./mail { Sack }
import ./month { Month }

// Losing this many sacks loses the contract.
pub const lost_limit = 15

// A season brings 84 sacks in all.
pub type Count = Int where 0 <= it <= 84

// What one sailing did with its load.
pub data Sailing { month: Month, delivered: Count, soaked: Count, returned: Count, waiting: Count }

pub type Season {
  pub readonly sailed: List<Sailing>,
  // The sacks that are waiting, by their positions in the last sailing's new mail.
  late: List<Size>,
}
  claim @sailed.size <= 6
  claim every i, row in @sailed { Int(row.month) == i }
  // Every sack brought so far is counted exactly once.
  claim @sailed.sum(row => row.delivered)
      + @sailed.sum(row => row.soaked + row.returned)
      + @late.size
    == @sailed.sum(row => row.month.sacks)
  // Each sailing accounts for its own new sacks, and for those that the one before left waiting.
  claim every i, row in @sailed {
    row.delivered + row.soaked + row.returned + row.waiting
      == row.month.sacks + if i > 0 { @sailed[i - 1].waiting } else { 0 }
  }
  // The late sacks are different ones from the last sailing's new mail, in their old order.
  claim @late.size == (@sailed.last()?.waiting else 0)
  claim every position in @late { position < (@sailed.last()?.month.sacks else 0) }
  claim every i in 1..@late.size { @late[i - 1] < @late[i] }
  // There's no sailing after the contract is lost.
  claim if @sailed.size > 0 {
    @sailed[..@sailed.size - 1].sum(row => row.soaked + row.returned) < 15
  }
  // Nothing is left waiting when the season is over.
  claim if @sailed.size == 6 or @sailed.sum(row => row.soaked + row.returned) >= 15 {
    @late.is_empty()
  }

// The claims above are tested on whatever is read, so a season from a file obeys them too.
pub Season is Bytes

pub fn Season.new() -> Season { Season { sailed: [], late: [] } }

pub fn Season.delivered(self) -> Int { @sailed.sum(row => row.delivered) }

pub fn Season.lost(self) -> Int { @sailed.sum(row => row.soaked + row.returned) }

pub fn Season.is_contract_lost(self) -> Bool { @lost() >= lost_limit }

// The month of the next sailing, unless the season is over.
pub fn Season.next_month(self) -> Month? {
  if @is_contract_lost() { none } else { Month.all.get(@sailed.size) }
}

pub fn Season.is_over(self) -> Bool {
  claim result == (@sailed.size == 6 or @lost() >= 15)

  @next_month() is none
}

pub fn Season.late_sacks(self) -> List<Sack> {
  @late.map(position => Sack { ..mail.new_sack(position), late_from: @sailed.last()?.month })
}

// What the next sailing carries.
pub fn Season.load(self) -> List<Sack> {
  claim @is_over() or @is_load(result)
  claim every sack in result { sack.is_waiting() }

  month = @next_month() else return []
  @late_sacks() + mail.new_sacks(month.sacks)
}

// Says that these are the next sailing's sacks, wherever they are now. The late ones come first,
// marked with the month that brought them, and then come twelve new ones or sixteen, by turns.
pub spec fn Season.is_load(self, sacks: [Sack]) -> Bool {
  not @is_over()
    and sacks.size == @late.size + (if @sailed.size % 2 == 0 { 12 } else { 16 })
    and every i, sack in sacks {
      if i < @late.size {
        mail.is_at(sack, @late[i]) and sack.late_from == @sailed.last()?.month
      } else {
        mail.is_at(sack, i - @late.size) and sack.late_from is none
      }
    }
}

// Says that one more sailing has been counted, which left its sacks in these places.
pub spec fn counted(before: Season, after: Season, sacks: [Sack]) -> Bool {
  row = after.sailed.last() else return false
  after.sailed == before.sailed + [row]
    and row.delivered == sacks.count(sack => sack.is_exchanged())
    and row.soaked == sacks.count(sack => sack.place is :water)
    and row.returned + row.waiting == sacks.count(sack => sack.is_waiting())
}

// Counts the next sailing, from where it left the sacks of its load.
pub fn Season.record(edit self, sacks: [Sack]) {
  proved require @is_load(sacks), every sack in sacks { sack.place is not :air }

  claim counted(old self, self, sacks)

  // The season ends after December, or if what's soaked or missed twice brings the lost to 15.
  spec twice_missed = sacks[..old @late.size].count(sack => sack.is_waiting())
  spec surely_lost = (old self).lost() + sacks.count(sack => sack.place is :water) + twice_missed
  claim @is_over() == (@sailed.size == 6 or surely_lost >= 15)

  // While it goes on, the sacks that wait are just those that were missed for the first time.
  claim if not @is_over() {
    @lost() == surely_lost and every position, sack in sacks[old @late.size..] {
      @late.has(position) == sack.is_waiting()
    }
  }

  month = @next_month() else panic("the season is over")
  soaked = sacks.count(sack => sack.place is :water)
  missed = sacks.count(sack => sack.is_waiting())

  // Only a new sack gets another chance, and only if the season goes on.
  var waiting = waiting_positions(sacks[@late.size..])
  missed_twice = missed - waiting.size
  if month is :december or @lost() + soaked + missed_twice >= lost_limit { waiting.clear() }

  delivered = sacks.count(sack => sack.is_exchanged())
  prove delivered + soaked + missed == sacks.size
  prove sacks.size == @late.size + month.sacks
  @sailed.push(Sailing {
    month,
    delivered,
    soaked,
    returned: missed - waiting.size,
    waiting: waiting.size,
  })

  @late = waiting
}

fn waiting_positions(sacks: [Sack]) -> List<Size> {
  claim result.size == sacks.count(sack => sack.is_waiting())
  claim every position in result { position < sacks.size }
  claim every position, sack in sacks { result.has(position) == sack.is_waiting() }
  claim every i in 1..result.size { result[i - 1] < result[i] }

  var positions = List<Size>()
  for position, sack in sacks {
    if sack.is_waiting() { positions.push(position) }
  }

  positions
}
