// The six sailings of a season.
import ./ship { Ship }

// `sacks` is how many new ones the sailing brings.
pub table Month | title: Str  | short: Str | ship: Ship     | sacks: Size {
  july          | "July"      | "Jul"      | :petrel        | 12
  august        | "August"    | "Aug"      | :petrel        | 16
  september     | "September" | "Sep"      | :corinna       | 12
  october       | "October"   | "Oct"      | :corinna       | 16
  november      | "November"  | "Nov"      | :northern_star | 12
  december      | "December"  | "Dec"      | :northern_star | 16
}

expect Month.all.sum(month => month.sacks) == 84
