// What can be licensed. A right is one use of a picture, in one territory, on one day. A scope is
// how people ask for many at once: some territories, some uses and a period.
import json { Json }
import time

pub table Region | label: Str {
  europe         | "Europe"
  americas       | "Americas"
  asia_pacific   | "Asia-Pacific"
  africa_mideast | "Africa & Middle East"
}

// These cover the world and never overlap, so two scopes can only meet in a territory that both
// name. Saved licenses depend on that, so never add one that lies inside another.
pub table Territory | label: Str                  | region: Region {
  uk_ireland        | "UK & Ireland"              | :europe
  france            | "France"                    | :europe
  germany           | "Germany"                   | :europe
  nordics           | "Nordics"                   | :europe
  rest_of_europe    | "Rest of Europe"            | :europe
  united_states     | "United States"             | :americas
  canada            | "Canada"                    | :americas
  latin_america     | "Latin America & Caribbean" | :americas
  china             | "China"                     | :asia_pacific
  japan             | "Japan"                     | :asia_pacific
  rest_of_asia      | "Rest of Asia"              | :asia_pacific
  oceania           | "Oceania"                   | :asia_pacific
  africa            | "Africa"                    | :africa_mideast
  middle_east       | "Middle East"               | :africa_mideast
}

pub table Use    | label: Str {
  advertising    | "Advertising"
  book_covers    | "Book covers"
  book_interiors | "Book interiors"
  editorial      | "Editorial"
  packaging      | "Packaging"
  merchandise    | "Merchandise"
  film_tv        | "Film & TV"
  web_social     | "Web & social"
}

pub fn Region.territories(self) -> List<Territory> {
  Territory.all.filter(territory => territory.region == self)
}

// Days are counted from January 1, 1970, so the day after one is `day + 1`.
pub type Day = time.DayNumber

// Licenses cover the whole world, so everyone goes by the date in UTC.
pub fn day_of(moment: Moment) -> Day { time.date(moment).day_number() }

pub data Right { territory: Territory, use: Use, day: Day }

// Both `first` and `last` are included.
pub data Period { first: Day, last: Day } where first <= last

pub fn Period.has(self, day: Int) -> Bool { @first <= day <= @last }
pub fn Period.days(self) -> Int { Int(@last) - @first + 1 }

pub fn Period.overlaps(self, other: Period) -> Bool {
  @first <= other.last and other.first <= @last
}

pub type Territories = List<Territory> where not it.is_empty(), "Choose at least one territory."
pub type Uses = List<Use> where not it.is_empty(), "Choose at least one use."

pub data Scope { territories: Territories, uses: Uses, period: Period }

Scope is Json  // for the page, which keeps the ones that she has ticked

// Every right from this day on.
pub fn everything_from(first: Day) -> Scope {
  Scope { territories: Territory.all, uses: Use.all, period: Period { first, last: last_day } }
}

pub const last_day = time.Date { year: 9999, month: 12, day: 31 }.day_number()

pub fn Scope.covers(self, right: Right) -> Bool {
  @territories.has(right.territory) and @uses.has(right.use) and @period.has(right.day)
}

// A scope is never empty. Proofs use this right to show it.
pub spec fn Scope.first_right(self) -> Right {
  claim @covers(result)

  Right { territory: @territories[0], use: @uses[0], day: @period.first }
}

// The same rights, with the territories and uses in their usual order, and none twice.
pub fn Scope.tidied(self) -> Scope {
  claim every right: Right { result.covers(right) == @covers(right) }

  // So however much a caller repeats, a saved request is small.
  claim result.territories.size <= Territory.all.size and result.uses.size <= Use.all.size

  Scope {
    territories: Territory.all.filter(territory => @territories.has(territory)),
    uses: Use.all.filter(use => @uses.has(use)),
    period: @period,
  }
}

pub fn Scope.overlaps(self, other: Scope) -> Bool {
  claim result == any right: Right { @covers(right) and other.covers(right) }

  @shared_right(other) is not none
}

// Returns a right that both scopes cover, if there is one.
fn Scope.shared_right(self, other: Scope) -> Right? {
  claim match result {
    some(right) => @covers(right) and other.covers(right)
    none => every right: Right { not (@covers(right) and other.covers(right)) }
  }

  if not @period.overlaps(other.period) { return none }
  Right {
    territory: try @territories.first_where(territory => other.territories.has(territory)),
    use: try @uses.first_where(use => other.uses.has(use)),
    day: max(@period.first, other.period.first),
  }
}

pub fn Scope.is_within(self, other: Scope) -> Bool {
  claim result == every right: Right {
    if @covers(right) { other.covers(right) }
  }

  // If it isn't within, one of these rights lies outside.
  spec first = @first_right()
  prove @covers(first) and @covers(Right { ..first, day: @period.last })
  prove every territory in @territories { @covers(Right { ..first, territory }) }
  prove every use in @uses { @covers(Right { ..first, use }) }

  @territories.all(territory => other.territories.has(territory))
    and @uses.all(use => other.uses.has(use))
    and other.period.first <= @period.first
    and @period.last <= other.period.last
}

// Returns the part that comes before `day`, if there is any.
pub fn Scope.before(self, day: Day) -> Scope? {
  claim every right: Right {
    (result is some(part) and part.covers(right)) == (@covers(right) and right.day < day)
  }

  if day <= @period.first { return none }
  Scope { ..self, period: Period { first: @period.first, last: min(@period.last, day - 1) } }
}

// Returns the part from `first` to `last`, if there is any. Either can be left open.
pub fn Scope.between(self, first: Day?, last: Day?) -> Scope? {
  claim every right: Right {
    (result is some(part) and part.covers(right))
      == (@covers(right) and (first else right.day) <= right.day <= (last else right.day))
  }

  start = max(@period.first, first else @period.first)
  end = min(@period.last, last else @period.last)
  if start > end { return none }
  Scope { ..self, period: Period { first: start, last: end } }
}

// Returns the scope that covers just what these two do. That's none unless they lie side by side
// and differ in only their dates, only their territories or only their uses.
pub fn Scope.joined(self, other: Scope) -> Scope? {
  claim if result is some(both) {
    every right: Right {
      both.covers(right) == (@covers(right) or other.covers(right))
        and not (@covers(right) and other.covers(right))
    }
  }

  if @overlaps(other) { return none }
  match (@territories == other.territories, @uses == other.uses, @period == other.period) {
    (true, true, _) if other.period.first - 1 == @period.last => {
      Scope { ..self, period: Period { first: @period.first, last: other.period.last } }
    }
    (_, true, true) => Scope { ..self, territories: @territories + other.territories }
    (true, _, true) => Scope { ..self, uses: @uses + other.uses }
    else => none
  }
}
