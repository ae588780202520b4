// The photographer ticks and grants the pieces of one request, while they change under her.
import test_tabs { BrowserTab, css }
import server/scenarios { TestClient, wait }
import ../share/pieces { Status }
import ../share/rights { Day, Period, Scope }
import ../share/wording
import ./account { joined, photographer }
import ./licenses { ending, licensed }
import ./main { play }
import ./offers { covers }
import ./pictures { add_picture }
import ./requests { ask, french_ads, request }

with scenarios, test_tabs

type Pick = Int where 0 <= it <= 5  // It wraps around the pieces or the licenses that there are.
type Step = toggle(Pick) | grant | next_day | license_to_another(Pick) | end_license(Pick)
type Steps = List<Step> where 3 <= it.size <= 7

// `withheld` has the days that she has unticked, and hasn't ticked since.
data Sitting { mara: TestClient, desk: BrowserTab, id: Text, withheld: List<Day> = [] }

test "she grants what's ticked, never a day that she unticked, and can tick whatever is free" (
  first: Pick,
  steps: Steps,
) {
  set_time_limit(2m)
  play(() => {
    (mara, ann, bo) = (photographer(), joined("ann"), joined("bo"))
    fog = add_picture(mara, "Fog")
    var held = ["03-12", "03-20"].map(date => licensed(ann, fog, french_ads(date, date)))
    id = ask(bo, fog, french_ads("03-01", "03-31"))
    var sitting = Sitting { mara, desk: mara.open_tab("/requests/{id}"), id }
    sitting.toggle(first)
    for step in steps {
      match step {
        :toggle(pick) => sitting.toggle(pick)
        :grant => sitting.grant()
        :next_day => wait(24h)
        :license_to_another(pick) => if sitting.free_piece(pick) is some(scope) {
          _ = licensed(ann, fog, scope)
        }
        :end_license(pick) => if not held.is_empty() {
          mara.send(ending(held.remove(pick % held.size), "03-10"))
        }
      }

      wait(3s)
    }

    sitting.grant()
    for pick, scope in sitting.scopes(:available) {
      if not sitting.is_ticked(scope) { sitting.toggle(pick) }
    }

    sitting.grant()
    expect sitting.scopes(:available).is_empty()
  })
}

fn Sitting.scopes(self, status: Status) -> List<Scope> {
  request(@mara, @id).pieces.filter(piece => piece.status == status).map(piece => piece.scope)
}

fn Sitting.free_piece(self, pick: Int) -> Scope? {
  free = @scopes(:available)
  if free.is_empty() { none } else { free[pick % free.size] }
}

fn box_for(scope: Scope) -> Text { "Grant Advertising · France, {wording.dates(scope.period)}" }

// A piece that has no box is granted by the button alone.
fn Sitting.is_ticked(self, scope: Scope) -> Bool {
  not @desk.is_visible(box_for(scope)) or @desk.is_checked(box_for(scope))
}

fn Sitting.toggle(edit self, pick: Int) {
  scope = @free_piece(pick) else return
  if not @desk.is_visible(box_for(scope)) { return }
  @withheld.retain(day => not scope.period.has(day))
  if @is_ticked(scope) { @withheld.extend(days_in([scope])) }
  @desk.click(box_for(scope))
}

fn Sitting.grant(self) {
  (earlier, ticked) = (@scopes(:granted), @scopes(:available).filter(scope => @is_ticked(scope)))
  if ticked.is_empty() { return }

  // The page stops her first press after a change that someone else made.
  for _ in 0..2 {
    if @scopes(:granted) == earlier {
      @desk.click("Grant {ticked.size.with_noun("piece", "pieces")}")
    }

    wait(3s)
  }

  granted = days_in(@scopes(:granted))
  expect granted == days_in(earlier + ticked)
  expect not granted.any(day => @withheld.has(day))
}

fn days_in(scopes: [Scope]) -> List<Day> {
  var days = List<Day>()
  for scope in scopes {
    for day in scope.period.first..=scope.period.last { days.push(day) }
  }

  days.sorted()
}

// ## Back, Forward and reloading

const germany = "Grant Book covers · Germany, 1 Apr 2027 – 31 Mar 2028"
const france = "Grant Book covers · France, 1 Jun 2027 – 31 Mar 2028"
const japan = "Grant Book covers · Japan, 1 Aug 2027 – 31 Mar 2028"

// Returns Bo, and her page for his request, which has those three boxes.
fn three_pieces() -> (TestClient, BrowserTab) {
  (mara, ann, bo, cy) = (photographer(), joined("ann"), joined("bo"), joined("cy"))
  fog = add_picture(mara, "Fog")
  _ = licensed(ann, fog, covers([:france], "2027-03-01", "2027-05-31"))
  _ = licensed(cy, fog, covers([:japan], "2027-03-01", "2027-07-31"))
  id = ask(bo, fog, covers([:france, :germany, :japan], "2027-04-01", "2028-03-31"))
  (bo, mara.open_tab("/requests/{id}"))
}

fn ticks(desk: BrowserTab, boxes: [Str] = [germany, france, japan]) -> List<Bool> {
  boxes.map(box => desk.is_checked(box))
}

test "two pieces that she unticked stay so after Back and a reload, and aren't granted" {
  play(() => {
    (bo, desk) = three_pieces()
    for target in [france, japan, "ann · Exclusive"] { desk.click(target) }
    desk.back()
    expect ticks(desk) == [true, false, false] and desk.is_visible("Grant 1 piece")
    desk.reload()
    expect ticks(desk) == [true, false, false]
    desk.click("Grant 1 piece")
    expect bo.send(Server.licenses.list()).map(license => license.scope)
      == [covers([:germany], "2027-04-01", "2028-03-31")]
  })
}

test "a piece that has grown while she was away is unticked, unless she had used no box" {
  (unticked, expected): (List<Str>, List<Bool>) = each(
    ([germany], [false, false, true]),
    ([france], [true, false, true]),
    ([], [true, true, true]),
  )
  play(() => {
    (_, desk) = three_pieces()
    for box in unticked { desk.click(box) }
    for target in ["ann · Exclusive", "End early"] { desk.click(target) }
    desk.type("Free the rights from", "2027-05-01")
    desk.click("End the license")
    desk.back()
    expect ticks(desk, [germany, france.replace("1 Jun", "1 May"), japan]) == expected
  })
}
