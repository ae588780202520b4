// The photographer ticks and grants the pieces of one request, while they change under her.
import test_tabs { BrowserTab, css }
import server/scenarios { TestClient, move_clock, wait }
import ../share/pieces { Status }
import ../share/rights { Day, Scope }
import ../share/samples { book_covers, french_ads }
import ../share/wording
import ./helpers/accounts { joined, photographer, sign_in_by_form }
import ./helpers/actions { add_picture, ask, ending, licensed, request }
import ./helpers/cast { Cast, partly_clashing }
import ./licenses { ListedLicense }
import ./main { play }

with scenarios, test_tabs

type Pick = Int where 0 <= it <= 5  // It wraps around the pieces or the licenses that there are.
type Step = toggle(Pick) | grant | next_day | license_to_another(Pick) | end_license(Pick)
type Steps = List<Step> where 3 <= it.size <= 7

data Sitting {
  mara: TestClient,
  ann: TestClient,
  desk: BrowserTab,
  picture_id: Text,
  id: Text,
  held: List<ListedLicense>,       // Ann's, which cut Bo's request into three pieces
  withheld: List<Day> = [],        // the days that she has unticked, and hasn't ticked since
  left_ticked: List<Day>? = none,  // the days that were ticked just after she last used a box
}

fn Sitting.new() -> Sitting {
  (mara, ann, bo) = (photographer(), joined("ann"), joined("bo"))
  picture_id = add_picture(mara, "Fog")
  held = ["2027-03-12", "2027-03-20"].map(only => licensed(ann, picture_id, french_ads(only, only)))
  id = ask(bo, picture_id, french_ads("2027-03-01", "2027-03-31"))
  desk = mara.open_tab("/")
  desk.click("Fog for bo")
  Sitting { mara, ann, desk, picture_id, id, held }
}

test "she grants what's ticked, never a day that she unticked, and can tick whatever is free" (
  first: Pick,
  steps: Steps,
) {
  set_time_limit(2m)
  play(() => {
    var sitting = Sitting()
    sitting.toggle(first)
    for step in steps { sitting.take_step(step) }
    sitting.grant()
    for pick, scope in sitting.scopes(:available) {
      if not sitting.is_ticked(scope) { sitting.toggle(pick) }
    }

    sitting.grant()
    expect sitting.scopes(:available).is_empty()
  })
}

fn Sitting.take_step(edit self, step: Step) {
  match step {
    :toggle(pick) => @toggle(pick)
    :grant => @grant()
    :next_day => wait(24h)
    :license_to_another(pick) => if @free_piece(pick) is some(scope) {
      _ = licensed(@ann, @picture_id, scope)
    }
    :end_license(pick) => if not @held.is_empty() {
      license = @held.remove(pick % @held.size)
      @mara.send(ending(license, "2027-03-10"))
    }
  }

  wait(3s)
}

fn Sitting.scopes(self, status: Status) -> List<Scope> {
  request(@mara, @id).pieces.filter(piece => piece.status == status).map(piece => piece.scope)
}

fn Sitting.free_piece(self, pick: Int) -> Scope? {
  free = @scopes(:available)
  if free.is_empty() { none } else { free[pick % free.size] }
}

fn box_for(scope: Scope) -> Text { "Grant Advertising · France, {wording.dates(scope.period)}" }

// A piece that has no box is granted by the button alone.
fn Sitting.is_ticked(self, scope: Scope) -> Bool {
  not @desk.is_visible(box_for(scope)) or @desk.is_checked(box_for(scope))
}

fn Sitting.toggle(edit self, pick: Int) {
  scope = @free_piece(pick) else return
  if not @desk.is_visible(box_for(scope)) { return }
  @withheld.retain(day => not scope.period.has(day))
  if @is_ticked(scope) { @withheld.extend(days_in([scope])) }
  @desk.click(box_for(scope))
  @left_ticked = days_in(@scopes(:available).filter(free => @is_ticked(free)))
}

fn Sitting.grant(self) {
  (earlier, ticked) = (@scopes(:granted), @scopes(:available).filter(scope => @is_ticked(scope)))
  if ticked.is_empty() { return }

  // The page stops her first press after a change that someone else made.
  for _ in 0..2 {
    if @scopes(:granted) == earlier {
      @desk.click("Grant {ticked.size.with_noun("piece", "pieces")}")
    }

    wait(3s)
  }

  granted = days_in(@scopes(:granted))
  expect granted == days_in(earlier + ticked)
  expect not granted.any(day => @withheld.has(day))
}

fn days_in(scopes: [Scope]) -> List<Day> {
  var days = List<Day>()
  for scope in scopes {
    for day in scope.period.first..=scope.period.last { days.push(day) }
  }

  days.sorted()
}

// ## Back, Forward and reloading

const germany = "Grant Book covers · Germany, 1 Apr 2027 – 31 Mar 2028"
const france = "Grant Book covers · France, 1 Jun 2027 – 31 Mar 2028"
const japan = "Grant Book covers · Japan, 1 Aug 2027 – 31 Mar 2028"

// Returns Bo, and her page for his request, which has those three boxes.
fn three_pieces() -> (TestClient, BrowserTab) {
  Cast { mara, ann, bo, cy, fog } = Cast()
  _ = licensed(ann, fog, book_covers([:france], "2027-03-01", "2027-05-31"))
  _ = licensed(cy, fog, book_covers([:japan], "2027-03-01", "2027-07-31"))
  id = ask(bo, fog, book_covers([:france, :germany, :japan], "2027-04-01", "2028-03-31"))
  (bo, mara.open_tab("/requests/{id}"))
}

fn ticks(desk: BrowserTab, boxes: [Str] = [germany, france, japan]) -> List<Bool> {
  boxes.map(box => desk.is_checked(box))
}

test "two pieces that she unticked stay so after Back and a reload, and aren't granted" {
  play(() => {
    (bo, desk) = three_pieces()
    for target in [france, japan, "ann · Exclusive"] { desk.click(target) }
    desk.back()
    expect ticks(desk) == [true, false, false] and desk.is_visible("Grant 1 piece")
    desk.reload()
    expect ticks(desk) == [true, false, false]
    desk.click("Grant 1 piece")
    expect bo.send(Server.licenses.list()).map(license => license.scope)
      == [book_covers([:germany], "2027-04-01", "2028-03-31")]
  })
}

test "a piece that has grown while she was away is unticked, unless she had used no box" {
  (unticked, expected): (List<Str>, List<Bool>) = each(
    ([germany], [false, false, true]),
    ([france], [true, false, true]),
    ([], [true, true, true]),
  )
  play(() => {
    (_, desk) = three_pieces()
    for box in unticked { desk.click(box) }
    for target in ["ann · Exclusive", "End early"] { desk.click(target) }
    desk.type("Free the rights from", "2027-05-01")
    desk.click("End the license")
    desk.back()
    expect ticks(desk, [germany, france.replace("1 Jun", "1 May"), japan]) == expected
  })
}

// With `earlier_visit` she opens the request again by a link, uses boxes there, and goes Back to
// where she had it open before.
type Way = reload | back | forward | earlier_visit(Picks)
type Picks = List<Pick> where it.size <= 3

type Change = Step where it is not :toggle(_) | :grant  // what can happen while she's away
data Trip { toggles: Picks, way: Way, meanwhile: Change? }
type Trips = List<Trip> where 4 <= it.size <= 8

test "however she comes back, a piece is ticked just if she left all of it ticked" (trips: Trips) {
  set_time_limit(2m)
  play(() => {
    var sitting = Sitting()
    for trip in trips {
      for pick in trip.toggles { sitting.toggle(pick) }
      sitting.leave_and_return(trip.way, trip.meanwhile)
      for scope in sitting.scopes(:available) {
        expect sitting.is_ticked(scope)
          == days_in([scope]).all(day => sitting.left_ticked?.has(day) else true)
      }
    }

    sitting.grant()
  })
}

fn Sitting.leave_and_return(edit self, way: Way, meanwhile: Change?) {
  match way {
    :reload => {}
    :back => @desk.click("Desk")
    :forward => @desk.back()
    :earlier_visit(toggles) => {
      for link in ["Desk", "Fog for bo"] { @desk.click(link) }
      for pick in toggles { @toggle(pick) }
      @desk.back()
    }
  }

  match meanwhile {
    none => {}
    some(:next_day) => move_clock(24h)  // It's slow to wait out a day with a page open.
    some(change) => @take_step(change)
  }

  match way {
    :reload => @desk.reload()
    :back | :earlier_visit(_) => @desk.back()
    :forward => @desk.forward()
  }

  wait(3s)
}

test "if the browser can't keep her choice, no box is ticked when she comes back" {
  is_signed_out = each(true, false)
  play(() => {
    (_, desk) = three_pieces()
    desk.click(france)
    if is_signed_out {
      for target in ["Desk", "Sign out"] { desk.click(target) }
      desk.back()
      sign_in_by_form(desk, "mara", "a-password")
    } else {
      desk.set_storage_full(true)
      desk.click(japan)
      expect ticks(desk) == [true, false, false]
      desk.reload()
    }

    expect ticks(desk) == [false, false, false]
  })
}

// The page puts fields back by itself after Back, as each visit left them.
test "a piece that she unticked on a later visit stays so on an earlier one that had ticked it" {
  is_reloaded = each(false, true)
  play(() => {
    (_, desk) = three_pieces()
    for target in [france, "Desk", "Fog for bo", france] { desk.click(target) }
    expect ticks(desk) == [true, true, true]
    for target in ["Desk", "Fog for bo", france] { desk.click(target) }
    if is_reloaded { desk.reload() }
    for _ in 0..2 { desk.back() }
    expect ticks(desk) == [true, false, true]
  })
}

test "a tab keeps each request's ticks apart, and a new tab starts afresh" {
  play(() => {
    (Cast { mara, cy, fog, .. }, bos) = partly_clashing()
    _ = ask(cy, fog, request(mara, bos).scope)
    box = "Grant Book covers · Germany, 1 Apr 2027 – 31 Mar 2030"
    desk = mara.open_tab("/requests/{bos}")
    for target in [box, "Desk", "Fog for cy"] { desk.click(target) }
    expect desk.is_visible("Grant 2 pieces")
    for link in ["Desk", "Fog for bo"] { desk.click(link) }
    expect not desk.is_checked(box) and desk.is_visible("Grant 1 piece")

    desk.reload()
    desk.click("Make an offer")
    expect desk.texts(css("dialog .pieces .words"))
      == ["Book covers · France 1 Jun 2027 – 31 Mar 2030 · 1,035 days"]
    expect mara.open_tab("/requests/{bos}").is_visible("Grant 2 pieces")
  })
}
