// The town's calendar, and the five eras that it builds in.

// Time is counted in months since the founding.
pub type Month = Int where it >= 0

pub type HalfWidth = Int where 0 < it <= 100

pub const founding_year = 1200
pub const last_year = 2000
pub const last_month = (last_year - founding_year) * 12

// `half_width` is from the middle of a street to its curb, in decimeters. `street_price` is for
// each meter over level ground, and `tax_rate` is what a meter of frontage pays each year.
pub table Era | title: Str | first_year: Int | half_width: HalfWidth | street_price: Int
    | tax_rate: F32 {
  charter | "Charter lanes"    | 1200 | 24 | 10 | 0.55
  guild   | "Guild rings"      | 1400 | 30 | 11 | 0.7
  crown   | "Crown avenues"    | 1570 | 50 | 17 | 1.0
  iron    | "Iron grid"        | 1730 | 42 | 8  | 1.6
  garden  | "Garden crescents" | 1900 | 34 | 11 | 1.4
}

pub fn year_of(month: Month) -> Int { founding_year + month / 12 }

pub fn Era.at(month: Month) -> Era {
  Era.all.last_where(era => era.first_year <= year_of(month)) else :charter
}

pub fn Era.years(self) -> Int {
  (Era.all.get(Int(self) + 1)?.first_year else last_year) - @first_year
}

expect Era.charter.years() == 200 and Era.garden.years() == 100
expect Era.at(0) == :charter and Era.at(200 * 12 - 1) == :charter and Era.at(200 * 12) == :guild
expect Era.at(5000 * 12) == :garden
