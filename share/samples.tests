// Days and scopes for any test. Every helper takes a date in full, as "2027-03-31".
import time { Date }
import ./rights { Day, Period, Scope, Territories, Uses }

pub fn date(text: Str) -> Date { Date.parse(text) else panic("not a date") }

pub fn day(text: Str) -> Day { date(text).day_number() }

pub fn scope(territories: Territories, uses: Uses, first: Str, last: Str) -> Scope {
  Scope { territories, uses, period: Period { first: day(first), last: day(last) } }
}

pub fn french_ads(first: Str, last: Str) -> Scope { scope([:france], [:advertising], first, last) }

pub fn book_covers(territories: Territories, first: Str, last: Str) -> Scope {
  scope(territories, [:book_covers], first, last)
}
