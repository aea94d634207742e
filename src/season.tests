import random
import ./helpers/fates { Fate }

// Returns the sailing's row: delivered, soaked, returned and waiting.
fn Season.sail(edit self, ends: [Fate]) -> [Int; 4] {
  @record(fates.applied(@load(), ends))
  row = @sailed[@sailed.size - 1]
  [row.delivered, row.soaked, row.returned, row.waiting]
}

test "a season that's all delivered has six sailings, and 84 sacks" {
  var season = Season.new(), calls = List<Text>()
  while season.next_month() is some(month) {
    calls.push("{month.title}, {month.ship.title}, {season.load().size}")
    _ = season.sail(fates.of(16))
  }

  expect calls == [
    "July, Petrel, 12",
    "August, Petrel, 16",
    "September, Corinna, 12",
    "October, Corinna, 16",
    "November, Northern Star, 12",
    "December, Northern Star, 16",
  ]

  expect season.delivered() == 84 and not season.is_contract_lost()
}

test "a sack that's missed waits once, and is then returned" {
  var season = Season.new()
  expect season.sail([]) == [0, 0, 0, 12] and season.lost() == 0
  expect season.sail([]) == [0, 0, 12, 16] and season.lost() == 12
  expect season.sail([]) == [0, 0, 28, 0] and season.lost() == 40
  expect season.is_over() and season.is_contract_lost()
}

test "the fifteenth sack that's lost ends the season, and the fourteenth doesn't" {
  (soaked, row) = each((2, [0, 2, 0, 14]), (3, [0, 3, 13, 0]))
  var season = Season.new()
  _ = season.sail(fates.of(0, 12))
  expect season.sail(fates.of(0, soaked)) == row and season.is_over() == (soaked == 3)
}

test "a sack that's missed in December is returned, and can lose the contract" {
  soaked = each(13, 14)
  var season = Season.new()
  _ = season.sail(fates.of(0, 12))
  _ = season.sail(fates.of(28 - soaked, soaked - 12))
  for _ in 0..3 { _ = season.sail(fates.of(16)) }
  expect season.sail(fates.of(15)) == [15, 0, 1, 0] and season.is_over()
  expect season.is_contract_lost() == (soaked == 14)
}

// A plain model of the contract, which follows each sack by its name.
type Item { name: Text, misses: Int = 0 }

const names: List<Text> = [
  "↑ Letters", "↓ Newspapers", "↑ Parcels", "↓ Medicines", "↑ Knitted socks", "↓ Pension money",
  "↑ Postcards", "↓ Seed catalogs", "↑ Smoked herring", "↓ School books", "↑ Tax returns", "↓ Tea",
  "↑ Wool", "↓ Lamp oil", "↑ Lace", "↓ Almanacs",
]

fn name_of(sack: Sack, month: Month) -> Text {
  "{if sack.from is :launch { "↑" } else { "↓" }} {sack.label} {Int(sack.late_from else month)}"
}

// How many sacks in a hundred a player soaks or misses.
type Percent = Int where 0 <= it <= 60

test "any season goes as a plain model of the contract does" (
  seed: u64,
  soaks: Percent,
  misses: Percent,
) {
  var season = Season.new(), rng = random.new(seed), pile = List<Item>(), lost = 0, delivered = 0
  for turn, month in Month.all {
    expect season.next_month() == month
    for name in names[..if turn % 2 == 0 { 12 } else { 16 }] {
      pile.push(Item { name: "{name} {turn}" })
    }

    expect season.load().map(sack => name_of(sack, month)) == pile.map(item => item.name)

    var row = [0; 4], ends = List<Fate>()
    for item in replace(edit pile, []) {
      if rng.below(300) < soaks {
        ends.push(:soaked)
        row[1] += 1
      } else if rng.below(100) >= misses {
        ends.push(:exchanged)
        row[0] += 1
      } else {
        ends.push(:missed)
        if item.misses == 1 { row[2] += 1 } else { pile.push(Item { ..item, misses: 1 }) }
      }
    }

    is_last = turn == 5 or lost + row[1] + row[2] >= 15
    row[if is_last { 2 } else { 3 }] += pile.size
    delivered += row[0]
    lost += row[1] + row[2]
    expect season.sail(ends) == row and season.delivered() == delivered and season.lost() == lost
    expect season.is_over() == is_last and season.is_contract_lost() == (lost >= 15)
    if is_last { return }
  }
}
