// What a request or a license covers, in words.
import ../../share/rights { Scope }
import ../../share/wording
import ../../src/licenses { ListedLicense }

// What's left after any ending. A canceled license has nothing left, so it's shown as granted.
pub fn shown_scope(license: ListedLicense) -> Scope { license.in_force else license.scope }

// `children` adds more terms and descriptions.
pub view Facts(is_exclusive: Bool, scope: Scope, children: view()) {
  <dl class="facts">
    <dt>"Kind"</dt>
    <dd>{wording.exclusivity(is_exclusive)}</dd>
    <dt>"Uses"</dt>
    <dd>{wording.uses(scope.uses)}</dd>
    <dt>"Territories"</dt>
    <dd>{wording.territories(scope.territories)}</dd>
    <dt>"Dates"</dt>
    <dd>"{wording.dates(scope.period)} ({wording.length(scope.period)})"</dd>
    children()
  </dl>
}

pub view DayOf(moment: Moment) { <time>{wording.date(rights.day_of(moment))}</time> }
