// Runs generated actions on the real server and on a model that's written from NOTES.md, and
// compares them after each. The model keeps a list of single rights, and does no carving. This
// covers what the proofs leave out: the routes, the clock, restarts, and which rows each list has.
import calls { Seen }
import time
import server/scenarios { TestClient, kill, start, wait }
import ../share/fees { Fee }
import ../share/pieces { Piece, Status }
import ../share/rights { Day, Period, Right, Scope, Territory }
import ../share/samples { day }
import ../share/stages { OfferStanding }
import ./decisions { Carved, Proposal }
import ./desk
import ./helpers/accounts { id_of, joined, photographer, signed_in }
import ./helpers/actions { add_picture, look_at }
import ./license_page
import ./licenses { SeenLicense }
import ./licensing { Wanted }
import ./main { play }
import ./offers { ListedOffer }
import ./people
import ./picture_page
import ./request_page
import ./requests { ListedRequest }

with scenarios

// Few choices, so that requests often meet.
type Client = ann | bo | cy
type Places = france | japan | both
type Offset = Int where 0 <= it <= 4  // days from today
type Pick = Int where 0 <= it <= 11   // It wraps around the rows that there are.

data Asking {
  client: Client,
  is_of_dunes: Bool,
  is_exclusive: Bool,
  places: Places,
  days: (Offset, Offset),
}

data Offering { is_partial: Bool, first: Offset?, last: Offset?, deadline: Offset, fee: Fee }

// What happens to a lapsed offer's rights before she tries to extend it.
type Meanwhile = nothing | granted(Asking) | offered(Asking) | offered_again(Offering)

// `grant`, `offer` and `decline` use the screen that she last opened, however old that is.
type Action =
  | ask(Asking)
  | ask_and_grant(Asking)
  | ask_and_offer(Asking, Fee)
  | open_screen(Pick)
  | grant(Pick, is_partial: Bool)
  | offer(Pick, Offering)
  | accept(Pick)
  | turn_down(Pick)
  | retract(Pick)
  | extend(Pick, Offset)
  | lapse_and_extend(Asking, Meanwhile)
  | decline(Pick)
  | withdraw(Pick)
  | end(Pick, Offset)
  | disable_or_enable(Client)
  | next_day
  | crash

type Actions = List<Action> where 16 <= it.size <= 30

data ModelRequest {
  id: Text,
  asking: Asking,
  rights: List<Right>,
  closed_as: Status? = none,
  last_open: Int? = none,  // which of the offers was its open one most recently
}

data ModelLicense { request: Int, granted: List<Right>, held: List<Right>, fee: Fee? = none }

data ModelOffer {
  id: Text,
  request: Int,
  pieces: List<List<Right>>,
  fee: Fee,
  deadline: Day,
  standing: OfferStanding = :open,
  earlier_deadlines: List<Day> = [],
}

fn ModelOffer.holds(self, right: Right) -> Bool {
  @standing is :open and @pieces.any(piece => piece.has(right))
}

data Model {
  today: Day,
  requests: List<ModelRequest> = [],
  licenses: List<ModelLicense> = [],
  offers: List<ModelOffer> = [],
  disabled: List<Client> = [],
}

fn Model.status(self, index: Int, right: Right) -> Status {
  own = @licenses.filter(license => license.request == index)
  if own.any(license => license.held.has(right)) { return :granted }
  if own.any(license => license.granted.has(right)) { return :ended }
  if @requests[index].closed_as is some(status) { return status }
  if right.day < @today { return :passed }
  if @offers.any(offer => offer.request == index and offer.holds(right)) { return :offered }
  wanted = @requests[index].asking
  is_blocked = @licenses.any(license => {
    license.held.has(right) and compete(@requests[license.request].asking, wanted)
  })

  is_on_hold =
    @offers.any(offer => offer.holds(right) and compete(@requests[offer.request].asking, wanted))
  if is_blocked or is_on_hold { :clash } else { :available }
}

fn compete(one: Asking, other: Asking) -> Bool {
  one.is_of_dunes == other.is_of_dunes
    and one.client != other.client
    and (one.is_exclusive or other.is_exclusive)
}

fn Model.statuses(self, index: Int) -> List<Status> {
  @requests[index].rights.map(right => @status(index, right))
}

fn Model.is_waiting(self, index: Int) -> Bool {
  @statuses(index).any(status => status is :available | :offered | :clash)
}

fn Model.has_open_offer(self, index: Int) -> Bool {
  @offers.any(offer => offer.request == index and offer.standing is :open)
}

fn Model.end_offers(edit self, standing: OfferStanding, is_ended: fn(ModelOffer) -> Bool) {
  for edit offer in @offers {
    if offer.standing is :open and is_ended(offer) { offer.standing = standing }
  }
}

fn Model.is_disabled(self, index: Int) -> Bool { @disabled.has(@requests[index].asking.client) }

fn Model.rights_with(self, index: Int, statuses: [Status]) -> List<Right> {
  @requests[index].rights.filter(right => statuses.has(@status(index, right)))
}

// The ids of the requests that are on her desk, and for which `is_wanted` is true.
fn Model.waiting_ids(self, is_wanted: fn(Int) -> Bool) -> List<Text> {
  var found = List<Text>()
  for index, request in @requests {
    if @is_waiting(index) and not @is_disabled(index) and is_wanted(index) {
      found.push(request.id)
    }
  }

  found
}

fn rights_in(scope: Scope) -> List<Right> {
  var found = List<Right>()
  for territory in scope.territories {
    for use in scope.uses {
      for number in scope.period.first..=scope.period.last {
        found.push(Right { territory, use, day: number })
      }
    }
  }

  found
}

// A request as the photographer's screen shows it, and as the model had it then.
data Screen { carved: Carved, statuses: List<Status> }

data Run {
  mara: TestClient,
  clients: List<TestClient>,
  picture_ids: List<Text>,
  model: Model,
  screens: List<Screen> = [],  // one for each request
}

test "the server agrees with a plain list of rights" (actions: Actions) {
  set_time_limit(2m)
  play(() => {
    mara = photographer()
    var run = Run {
      mara,
      clients: Client.all.map(client => joined(client.name)),
      picture_ids: [add_picture(mara, "Fog"), add_picture(mara, "Dunes")],
      model: Model { today: day("2027-03-01") },
    }

    for action in actions {
      run.take_action(action)
      run.compare()
      if action is :disable_or_enable(_) | :ask_and_offer(_, _) | :lapse_and_extend(_, _) {
        run.compare_pages()
      }
    }

    run.compare_pages()
  })
}

fn Run.take_action(edit self, action: Action) {
  (count, offer_count) = (@model.requests.size, @model.offers.size)
  match action {
    :ask(asking) => @ask(asking)
    :ask_and_grant(asking) => {
      @ask(asking)
      @grant(count, is_partial: false)
    }
    :ask_and_offer(asking, fee) => {
      @ask(asking)
      deadline = min(max(asking.days.0, asking.days.1) + 1, 3)
      @offer(count, Offering { is_partial: false, first: none, last: none, deadline, fee })
    }
    :open_screen(pick) => if count > 0 { @screens[pick % count] = @screen(pick % count) }
    :grant(pick, is_partial) => if count > 0 { @grant(pick % count, is_partial) }
    :offer(pick, offering) => if count > 0 { @offer(pick % count, offering) }
    :accept(pick) => if offer_count > 0 { @answer(pick % offer_count, :accepted) }
    :turn_down(pick) => if offer_count > 0 { @answer(pick % offer_count, :turned_down) }
    :retract(pick) => if offer_count > 0 { @answer(pick % offer_count, :retracted) }
    :extend(pick, offset) => if offer_count > 0 {
      @extend(pick % offer_count, @model.today + offset - 1)
    }
    :lapse_and_extend(asking, meanwhile) => @lapse_and_extend(asking, meanwhile)
    :decline(pick) => if count > 0 { @decline(pick % count) }
    :withdraw(pick) => if count > 0 { @withdraw(pick % count) }
    :end(pick, offset) => if not @model.licenses.is_empty() {
      @end(pick % @model.licenses.size, @model.today + offset - 1)
    }
    :disable_or_enable(client) => @disable_or_enable(client)
    :next_day => {
      wait(24h)
      yesterday = @model.today
      @model.end_offers(:lapsed, offer => offer.deadline == yesterday)
      @model.today += 1
    }
    :crash => {
      kill()
      start([])
    }
  }
}

fn Run.screen(self, index: Int) -> Screen {
  Screen { carved: look_at(@mara, @model.requests[index].id), statuses: @model.statuses(index) }
}

fn Run.ask(edit self, asking: Asking) {
  territories: List<Territory> = match asking.places {
    :france => [:france]
    :japan => [:japan]
    :both => [:france, :japan]
  }

  (one, other) = (@model.today + asking.days.0, @model.today + asking.days.1)
  period = Period { first: min(one, other), last: max(one, other) }
  scope = Scope { territories, uses: [:editorial], period }
  picture_id = @picture_ids[if asking.is_of_dunes { 1 } else { 0 }]
  wanted = Wanted { picture_id, is_exclusive: asking.is_exclusive, scope }
  id = if @model.disabled.has(asking.client) {
    @mara.send(
      Server.requests.make(Wanted { ..wanted, client_id: id_of(@mara, asking.client.name) }, "")
    )
  } else {
    @clients[Int(asking.client)].send(Server.requests.make(wanted, ""))
  }

  @model.requests.push(ModelRequest { id, asking, rights: rights_in(scope) })
  @screens.push(@screen(@model.requests.size - 1))
}

fn Run.may_decide(self, index: Int) -> Bool {
  @model.is_waiting(index) and @screens[index].statuses == @model.statuses(index)
}

fn tick(seen: Carved, is_partial: Bool) -> List<Scope> {
  var chosen = seen.pieces.filter(piece => piece.status is :available).map(piece => piece.scope)
  if is_partial { chosen.truncate(1) }
  chosen
}

fn Run.grant(edit self, index: Int, is_partial: Bool) {
  seen = @screens[index].carved
  chosen = tick(seen, is_partial)
  is_fair = @may_decide(index) and not chosen.is_empty() and not @model.has_open_offer(index)
  expect_answer(@mara, Server.decisions.grant(Seen.of(seen), chosen), is_fair)
  if not is_fair { return }
  for scope in chosen {
    granted = rights_in(scope)
    @model.licenses.push(ModelLicense { request: index, granted, held: granted })
  }
}

fn Run.offer(edit self, index: Int, offering: Offering) {
  (seen, today) = (@screens[index].carved, @model.today)
  (first, last) = (offering.first.map(it => today + it), offering.last.map(it => today + it))
  (chosen, fee, deadline) =
    (tick(seen, offering.is_partial), offering.fee, today + offering.deadline - 1)
  pieces = chosen
    .map(
      scope => rights_in(scope).filter(it => (first else it.day) <= it.day <= (last else it.day))
    )
    .filter(piece => not piece.is_empty())
  is_fair = @may_decide(index)
    and not @model.has_open_offer(index)
    and not @model.is_disabled(index)
    and deadline >= today
    and pieces.any(piece => piece.any(right => right.day >= deadline))
  proposal = Proposal {
    first: first.map(it => time.Date.from_day_number(it)),
    last: last.map(it => time.Date.from_day_number(it)),
    fee,
    deadline: time.Date.from_day_number(deadline),
    message: "",
  }

  call = Server.decisions.offer(Seen.of(seen), chosen, proposal)
  if is_fair {
    @model.requests[index].last_open = @model.offers.size
    @model.offers.push(ModelOffer { id: @mara.send(call), request: index, pieces, fee, deadline })
  } else {
    expect @mara.post_call(call).status() == 400
  }
}

// An open offer can always be accepted, whatever has happened since it was made.
fn Run.answer(edit self, index: Int, answer: OfferStanding) {
  ModelOffer { id, request, pieces, fee, standing, .. } = copy @model.offers[index]
  if answer is not :retracted and @model.is_disabled(request) { return }  // They can't sign in.
  client = @clients[Int(@model.requests[request].asking.client)]
  match answer {
    :accepted => expect_answer(client, Server.offers.accept(id), standing is :open)
    :turned_down => expect_answer(client, Server.offers.turn_down(id), standing is :open)
    else => expect_answer(@mara, Server.decisions.retract(id), standing is :open)
  }

  @model.end_offers(answer, offer => offer.id == id)
  if standing is not :open or answer is not :accepted { return }
  for piece in pieces {
    granted = piece.filter(right => right.day >= @model.today)
    if not granted.is_empty() {
      @model.licenses.push(ModelLicense { request, granted, held: granted, fee })
    }
  }
}

fn Run.extend(edit self, index: Int, deadline: Day) {
  (offer, today) = (copy @model.offers[index], @model.today)
  left = offer.pieces.flat_map(piece => piece.filter(right => right.day >= today))
  can_reopen = offer.standing is :lapsed
    and today - offer.deadline <= 14
    and not @model.has_open_offer(offer.request)
    and left.all(right => @model.status(offer.request, right) is :available)
  is_fair = (offer.standing is :open or can_reopen)
    and not @model.is_disabled(offer.request)
    and deadline > offer.deadline
    and deadline >= today
    and left.any(right => right.day >= deadline)
  expect_answer(
    @mara,
    Server.decisions.extend(offer.id, time.Date.from_day_number(deadline)),
    is_fair,
  )
  if not is_fair { return }
  earlier_deadlines = offer.earlier_deadlines + [offer.deadline]
  @model.offers[index] = ModelOffer { ..offer, deadline, standing: :open, earlier_deadlines }
  @model.requests[offer.request].last_open = index
}

// Single actions seldom come in this order by chance.
fn Run.lapse_and_extend(edit self, asking: Asking, meanwhile: Meanwhile) {
  (request, offer) = (@model.requests.size, @model.offers.size)
  fee = Fee { amount: 1, currency: :eur }
  @ask(asking)
  @offer(request, Offering { is_partial: false, first: none, last: none, deadline: 1, fee })
  if @model.offers.size == offer { return }
  @take_action(:next_day)
  match meanwhile {
    :nothing => {}
    :granted(other) => @take_action(:ask_and_grant(other))
    :offered(other) => @take_action(:ask_and_offer(other, fee))
    :offered_again(offering) => {
      @screens[request] = @screen(request)
      @offer(request, offering)
    }
  }

  @compare()
  @extend(offer, @model.today)
}

fn Run.decline(edit self, index: Int) {
  is_fair = @may_decide(index)
  expect_answer(@mara, Server.decisions.decline(Seen.of(@screens[index].carved), ""), is_fair)
  if not is_fair { return }
  @model.requests[index].closed_as = :declined
  @model.end_offers(:declined, offer => offer.request == index)
}

fn Run.withdraw(edit self, index: Int) {
  if @model.is_disabled(index) { return }  // They can't sign in.
  (request, is_fair) = (@model.requests[index], @model.is_waiting(index))
  expect_answer(@clients[Int(request.asking.client)], Server.requests.withdraw(request.id), is_fair)
  if not is_fair { return }
  @model.requests[index].closed_as = :withdrawn
  @model.end_offers(:withdrawn, offer => offer.request == index)
}

fn Run.end(edit self, index: Int, free_from: Day) {
  listed = @mara.send(Server.licenses.list())[index]
  seen = Seen.of(SeenLicense { id: listed.id, in_force: listed.in_force })
  is_fair =
    free_from >= @model.today and @model.licenses[index].held.any(right => right.day >= free_from)
  date = time.Date.from_day_number(free_from)
  expect_answer(@mara, Server.licenses.end(seen, date, ""), is_fair)
  if is_fair {
    @model.licenses[index].held.retain(right => right.day < free_from)
  }
}

fn Run.disable_or_enable(edit self, client: Client) {
  was_disabled = @model.disabled.has(client)
  @mara.send(Server.people.set_disabled(id_of(@mara, client.name), not was_disabled))
  if was_disabled {
    @model.disabled.retain(other => other != client)
    @clients[Int(client)] = signed_in(client.name)
  } else {
    @model.disabled.push(client)
  }
}

// A 500 would mean that only a rule or a panic had stopped the call.
fn expect_answer(caller: TestClient, call: calls.ExportCall<()>, is_fair: Bool) {
  expect caller.post_call(call).status() == if is_fair { 200 } else { 400 }
}

fn Run.compare(self) {
  @compare_lists(@mara, _ => true)
  for client in Client.all {
    if @model.disabled.has(client) { continue }
    @compare_lists(@clients[Int(client)], asking => asking.client == client)
  }

  // The harm itself, read from what the server says is in force.
  all = @mara.send(Server.licenses.list())
  for one in all {
    for other in all {
      if not one.is_exclusive or one.client == other.client or one.picture != other.picture {
        continue
      }

      expect not held_in(one.in_force).any(right => held_in(other.in_force).has(right))
    }
  }
}

fn held_in(in_force: Scope?) -> List<Right> { in_force.map(rights_in) else [] }

fn Run.compare_lists(self, viewer: TestClient, may_see: fn(Asking) -> Bool) {
  var indexes = List<Int>()
  for index, request in @model.requests {
    was_granted = @model.licenses.any(license => license.request == index)
    if may_see(request.asking) and (was_granted or not @model.is_disabled(index)) {
      indexes.push(index)
    }
  }

  listed = viewer.send(Server.requests.list())
  expect ids(listed) == indexes.map(index => @model.requests[index].id)
  for at, index in indexes {
    (pieces, rights) = (listed[at].pieces, @model.requests[index].rights)
    expect pieces.sum(piece => rights_in(piece.scope).size) == rights.size
    for right in rights {
      expect statuses_of(right, pieces) == [@model.status(index, right)]
    }
  }

  waiting = indexes.filter(index => {
    @model.is_waiting(index) and not @model.is_disabled(index) and not @model.has_open_offer(index)
  })

  desk_lists = viewer.send(Server.desk.get())
  for (rows, is_ready) in [(desk_lists.ready, true), (desk_lists.blocked, false)] {
    expected = waiting.filter(index => @model.statuses(index).has(:available) == is_ready)
    expect ids(rows) == expected.map(index => @model.requests[index].id)
  }

  for index in waiting {
    latest = @model.requests[index].last_open.map(at => copy @model.offers[at])
    expect desk_lists.lapses.get(@model.requests[index].id)
      == if latest?.standing == :lapsed { latest?.deadline } else { none }
  }

  open =
    @model.offers.filter(it => it.standing is :open and may_see(@model.requests[it.request].asking))
  expect desk_lists.offers.map(it => it.id) == open.sorted_by(it => it.deadline).map(it => it.id)

  licenses = @model.licenses.filter(license => indexes.has(license.request))
  expect viewer.send(Server.licenses.list())
      .map(it => (it.request_id, held_in(it.in_force), it.fee))
    == licenses.map(it => (@model.requests[it.request].id, it.held, it.fee))
}

// The waiting requests and the offers that she's shown beside each picture, request and license.
fn Run.compare_pages(self) {
  requests = @model.requests
  for at, picture_id in @picture_ids {
    page = @mara.send(Server.picture_page.get(picture_id))
    expect ids(page.waiting)
      == @model.waiting_ids(index => requests[index].asking.is_of_dunes == (at == 1))
    expect_offers(page.offers, @model.offers.filter(offer => {
      offer.standing is :open and requests[offer.request].asking.is_of_dunes == (at == 1)
    }))
  }

  for at, request in requests {
    page = @mara.send(Server.request_page.get(request.id))
    expect_offers(page.offers, @model.offers.filter(offer => offer.request == at))
    expect_offers(page.offers_in_the_way, @model.offers.filter(offer => {
      compete(requests[offer.request].asking, request.asking)
        and @model.rights_with(at, [:clash]).any(right => offer.holds(right))
    }))

    free = @model.rights_with(at, [:available])
    expect ids(page.rivals) == @model.waiting_ids(index => {
      compete(requests[index].asking, request.asking)
        and @model.rights_with(index, [:available]).any(right => free.has(right))
    })
  }

  for at, listed in @mara.send(Server.licenses.list()) {
    license = @model.licenses[at]
    expect ids(@mara.send(Server.license_page.get(listed.id)).waiting)
      == @model.waiting_ids(index => {
        compete(requests[index].asking, requests[license.request].asking)
          and @model.rights_with(index, [:available, :offered, :clash])
            .any(right => license.granted.has(right))
      })
  }
}

fn expect_offers(listed: [ListedOffer], expected: [ModelOffer]) {
  expect listed.map(it => (it.id, it.scopes.map(rights_in), it.fee, it.deadline, it.standing))
    == expected.map(it => (it.id, it.pieces, it.fee, it.deadline, it.standing))
  expect listed.map(it => it.original_deadline) == expected.map(it => it.earlier_deadlines.first())
}

fn ids(rows: [ListedRequest]) -> List<Text> { rows.map(row => row.id) }

fn statuses_of(right: Right, pieces: [Piece]) -> List<Status> {
  pieces.filter(piece => rights_in(piece.scope).has(right)).map(piece => piece.status)
}
