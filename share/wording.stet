// Rights in words, so that the page and the mail say them the same way.
import time
import ./rights { Day, Period, Region, Scope, Territory, Use }

// Such as "1 Mar 2027", which reads the same in every territory.
pub fn date(day: Day) -> Text { "{time.Date.from_day_number(day).day} {month(day)}" }

pub fn month(day: Day) -> Text {
  on = time.Date.from_day_number(day)
  "{time.month_names[on.month - 1].first_bytes(3)} {on.year}"
}

pub fn dates(period: Period) -> Text {
  if period.days() == 1 { date(period.first) } else { "{date(period.first)} – {date(period.last)}" }
}

// An offer is open for all of its last day.
pub fn deadline(day: Day) -> Text { "the end of {date(day)} (UTC)" }

// It warns even if no offered day has passed yet, since midnight may come before they accept.
pub fn lost_days(scopes: [Scope], today: Day) -> Text {
  rule = "Offered days that pass before it's accepted are lost, and the fee stays the same."
  first = scopes.map(scope => scope.period.first).min() else return rule
  if first >= today { return rule }
  days = Period { first, last: today - 1 }
  "{dates(days)} {if days.days() == 1 { "has" } else { "have" }} passed. {rule}"
}

pub fn length(period: Period) -> Text { period.days().with_noun("day", "days") }

pub fn territories(chosen: [Territory]) -> Text {
  rest = Territory.all.filter(territory => not chosen.has(territory))
  if rest.is_empty() { return "Worldwide" }
  if rest.size == 1 { return "Worldwide except {rest[0].label}" }
  if Region.all.first_where(region => region.territories() == rest) is some(region) {
    return "Worldwide except {region.label}"
  }

  Region.all.flat_map(region => names_in(region, chosen)).join(", ")
}

fn names_in(region: Region, chosen: [Territory]) -> List<Text> {
  inside = region.territories().filter(territory => chosen.has(territory))
  rest = region.territories().filter(territory => not chosen.has(territory))
  if rest.is_empty() { return [region.label] }

  // "Rest of Europe" means little without the others beside it.
  if rest.size == 1 and inside.size > 2 and rest[0] is not :rest_of_europe | :rest_of_asia {
    return ["{region.label} (except {rest[0].label})"]
  }

  inside.map(territory => Text(territory.label))
}

pub fn uses(chosen: [Use]) -> Text {
  rest = Use.all.filter(use => not chosen.has(use))
  if rest.is_empty() { return "All uses" }
  if rest.size == 1 { return "All uses except {rest[0].label}" }
  Use.all.filter(use => chosen.has(use)).map(use => Text(use.label)).join(", ")
}

pub fn what_and_where(scope: Scope) -> Text {
  "{uses(scope.uses)} · {territories(scope.territories)}"
}

pub fn exclusivity(is_exclusive: Bool) -> Str {
  if is_exclusive { "Exclusive" } else { "Shared" }
}
