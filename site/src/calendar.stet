// Draws a picture's licenses and holds along the months ahead.
import time { Date }
import ../../share/offering
import ../../share/rights { Day, Period, Scope, last_day }
import ../../share/wording
import ../../src/licenses { ListedLicense }
import ../../src/offers { ListedOffer }
import ./carving { Bar }

// `taken` is drawn with no names.
pub view Calendar(licenses: [ListedLicense], offers: [ListedOffer], taken: [Scope], today: Day) {
  live window = window_for(
    licenses.filter_map(license => license.in_force)
      + offers.flat_map(offer => offer.scopes)
      + taken,
    today,
  )

  <div class="calendar">
    <div class="line" aria-hidden="true">
      <span></span>
      <div class="months">
        for day in month_marks(@window) key day {
          <span style.left="{carving.percent(day - today, @window)}%">{wording.month(day)}</span>
        }
      </div>
    </div>
    for license in licenses.sorted_by(it => it.scope.period.first) {
      scope = license.in_force else continue
      <Line
        scope={scope}
        window={@window}
        class="is-granted"
        class.shared={not license.is_exclusive}
      >
        <a href="/licenses/{license.id}">
          "{license.client} · {wording.exclusivity(license.is_exclusive)}"
        </a>
      </Line>
    }
    for offer in offers {
      for scope in offering.cut(offer.scopes, today, none).sorted_by(it => it.period.first)
          key scope {
        <Line scope={scope} window={@window} class="is-offered">
          <a href="/requests/{offer.request_id}">
            "{offer.client} · {wording.exclusivity(offer.is_exclusive)}"
          </a>
          <small class="hold">"On hold until {wording.deadline(offer.deadline)}"</small>
        </Line>
      }
    }
    for scope in taken.sorted_by(it => it.period.first) key scope {
      <Line scope={scope} window={@window} class="is-clash">
        "Held exclusively by someone else"
      </Line>
    }
  </div>
}

view Line(scope: Scope, window: Period, children: view(), ...div) {
  <div class="line" ...>
    <div class="words">
      children()
      <small>{wording.what_and_where(scope)}</small>
      <small>{wording.dates(scope.period)}</small>
    </div>
    <div class="track" aria-hidden="true">
      if scope.period.overlaps(window) {
        shown = Period {
          first: max(scope.period.first, window.first),
          last: min(scope.period.last, window.last),
        }
        <Bar period={shown} whole={window}/>
      }
    </div>
  </div>
}

// From one year to three, so that a very long license doesn't squeeze the others out of sight.
fn window_for(scopes: [Scope], today: Day) -> Period {
  latest = scopes.map(scope => scope.period.last).max() else today
  Period { first: today, last: min(today + (latest - today).clamp(364, 3 * 365), last_day) }
}

// The first days of about four months, evenly spaced, and none too near the end for its label.
fn month_marks(window: Period) -> List<Day> {
  start = Date.from_day_number(window.first).with_day(1)
  step = (window.days() + 60) / 120
  [0, 1, 2, 3]
    .filter_map(i => start.plus_months(1 + i * step)?.day_number())
    .filter(day => (day - window.first) * 8 < window.days() * 7)
}
