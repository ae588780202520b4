// These tests break each rule on purpose. The mutations never do, so nothing else would notice if
// one were weakened or removed.
import ../share/fees { Fee }
import ../share/samples { date, day, french_ads }
import ./licensing { Cause, Closing, license_for, offer_for, terms_of }

fn request_by(client_id: Str) -> Request {
  Request {
    terms: terms_of(client_id, true, french_ads("2027-03-01", "2027-03-31")),
    contact: "{client_id}@example.com",
    note: "",
    made_at: Moment.epoch(),
    made_by: client_id,
  }
}

fn closed(request: Request, is_declined: Bool) -> Request {
  Request { ..request, closing: Closing { is_declined, note: "", at: Moment.epoch() } }
}

fn anns_license(free_from: Str) -> License { license_for(request_by("ann").terms, day(free_from)) }

// Ann and Bo have asked for the same rights, and Cy has withdrawn. A request's id is its client's.
// Ann was granted hers, and it has been cut to ten days. Eve awaits approval.
fn sample_state() -> State {
  var sample = State {}
  sample.names.insert("ann", "ann")
  join_as("eve", edit sample)
  sample.pictures.insert("fog", Picture { title: "Harbor Fog", caption: "" })
  for client_id in ["ann", "bo"] { sample.put_request(client_id, request_by(client_id)) }
  sample.put_request("cy", closed(request_by("cy"), false))
  sample.licenses.insert("anns", anns_license(free_from: "2027-03-11"))
  sample
}

fn join_as(member_id: Str, edit current: State) {
  current.names.insert(member_id, "Someone")
  current.applicants.insert(member_id, ())
}

// Returns whether the rules let `user_id` make this edit. It's March 5, and Mara is the
// photographer.
fn is_allowed(user_id: Str, make_edit: fn(edit State)) -> Bool {
  is_allowed_from(sample_state(), user_id, make_edit)
}

fn is_allowed_from(before: State, user_id: Str, make_edit: fn(edit State)) -> Bool {
  now = date("2027-03-05").start_of_day()
  role: Role = if user_id == "mara" { :photographer } else { :client }
  var after = copy before, tx = saved_state.fake_tx(user_id, now, role.rank())
  make_edit(edit after)
  saved_state.run_rules(before, after, edit tx)
  tx.broken_rule is none
}

test "only the photographer names someone else" {
  expect is_allowed(each("ann", "mara"), current => current.names.put("ann", "Ann"))
  expect not is_allowed("bo", current => current.names.put("ann", "Ann"))
}

test "whoever joins by themselves awaits approval" {
  expect is_allowed("flo", current => join_as("flo", edit current))
  expect not is_allowed("flo", current => current.names.insert("flo", "Flo"))
  expect is_allowed("mara", current => current.names.insert("flo", "Flo"))
}

test "only the photographer approves someone, and it isn't taken back" {
  user_id = each("eve", "ann", "mara")
  expect is_allowed(user_id, current => current.applicants.remove("eve")) == (user_id == "mara")
  expect not is_allowed(user_id, current => current.applicants.insert("ann", ()))
}

test "an account that isn't disabled can't be marked as if it were" {
  expect not is_allowed(each("ann", "bo", "mara"), current => current.disabled.insert("bo", ()))
}

test "only the photographer changes a picture, and none is removed" {
  (id, dunes) = (each("fog", "new"), Picture { title: "Dunes", caption: "" })
  expect is_allowed("mara", current => current.pictures.put(id, dunes))
  expect not is_allowed("ann", current => current.pictures.put(id, dunes))
  expect not is_allowed("mara", current => current.pictures.remove("fog"))
}

test "a picture is never given a title that another has, though it may keep one" {
  var before = sample_state()
  for (id, title) in [("dotted", Title("İzmir")), ("plain", Title("izmir"))] {
    before.pictures.insert(id, Picture { title, caption: "" })
  }

  (id, title, is_fair): (Str, Title, Bool) = each(
    ("new", "HARBOR FOG", false),
    ("fog", "HARBOR FOG", true),
    ("fog", "izmir", false),
    ("plain", "İzmir", false),
    ("plain", "izmir", true),
  )
  picture = Picture { title, caption: "At dawn" }
  expect is_allowed_from(before, "mara", current => current.pictures.put(id, picture)) == is_fair
}

test "nobody can put a request in another client's name" {
  expect is_allowed("ann", current => current.put_request("new", request_by("ann")))
  expect not is_allowed("bo", current => current.put_request("new", request_by("ann")))
  expect not is_allowed(
    "bo",
    current => current.requests.put("new", Private("bo", request_by("ann"))),
  )
}

test "only the photographer enters a request for a client, and it says that she did" {
  user_id = each("mara", "bo")
  entered = Request { ..request_by("ann"), made_by: user_id }
  expect is_allowed(user_id, current => current.put_request("new", entered)) == (user_id == "mara")
  expect not is_allowed("mara", current => current.put_request("new", request_by("ann")))
}

test "a request is added only for someone who has been approved, whoever enters it" {
  user_id = each("eve", "mara")
  entered = Request { ..request_by("eve"), made_by: user_id }
  expect not is_allowed(user_id, current => current.put_request("new", entered))
}

test "only its client withdraws a request, and only the photographer declines one" {
  (user_id, is_declined) = (each("ann", "bo", "mara"), each(true, false))
  expect is_allowed(
    user_id,
    current => current.put_request("ann", closed(request_by("ann"), is_declined)),
  ) == (user_id == if is_declined { "mara" } else { "ann" })
}

test "a request isn't edited, reopened, closed twice or removed" {
  var edited = request_by("ann")
  edited.terms.is_exclusive = false
  expect not is_allowed("ann", current => current.put_request("ann", edited))
  expect not is_allowed("ann", current => current.put_request("ann", closed(edited, false)))
  expect not is_allowed("cy", current => current.put_request("cy", request_by("cy")))
  expect not is_allowed(
    "mara",
    current => current.put_request("cy", closed(request_by("cy"), true)),
  )
  expect not is_allowed(each("ann", "mara"), current => current.requests.remove("ann"))
}

test "a client adds a request only within their allowance, which doesn't bind the photographer" {
  (user_id, made) = (each("bo", "mara"), each(99, 100))
  var before = State {}
  for number in 0..made {
    before.put_request("{number}", closed(request_by("bo"), false))
  }

  var after = copy before
  after.put_request("new", Request { ..request_by("bo"), made_by: user_id })
  role: Role = if user_id == "mara" { :photographer } else { :client }
  var tx = saved_state.fake_tx(user_id, Moment.epoch(), role.rank())
  saved_state.run_rules(before, after, edit tx)
  expect (tx.broken_rule is none) == (made < 100 or user_id == "mara")
}

fn is_granted(user_id: Str, terms: Terms) -> Bool {
  is_allowed(user_id, current => current.licenses.put("new", license_for(terms)))
}

test "only the photographer grants a license" {
  free = terms_of("bo", true, french_ads("2027-03-11", "2027-03-31"))
  expect is_granted("mara", free) and not is_granted("bo", free)
}

test "an exclusive license never overlaps another client's" {
  expect not is_granted("mara", terms_of("bo", true, french_ads("2027-03-10", "2027-03-31")))
  expect is_granted("mara", terms_of("ann", true, french_ads("2027-03-10", "2027-03-31")))
}

test "two licenses that come into an empty table together can't overlap either" {
  var before = State {}
  for client_id in ["ann", "bo"] { before.put_request(client_id, request_by(client_id)) }
  bos_first = each("2027-03-10", "2027-03-11")
  var after = copy before
  after.licenses.insert(
    "anns",
    license_for(terms_of("ann", true, french_ads("2027-03-01", "2027-03-10"))),
  )
  after.licenses.insert(
    "bos",
    license_for(terms_of("bo", true, french_ads(bos_first, "2027-03-31"))),
  )
  var tx = saved_state.fake_tx("mara", Moment.epoch(), Role.photographer.rank())
  saved_state.run_rules(before, after, edit tx)
  expect (tx.broken_rule is none) == (bos_first == "2027-03-11")
}

test "a license is granted within an open request, and for no past day" {
  expect not is_granted("mara", terms_of("bo", true, french_ads("2027-03-11", "2027-04-01")))
  expect not is_granted("mara", terms_of("bo", false, french_ads("2027-03-11", "2027-03-31")))
  expect not is_granted(
    "mara",
    terms_of(each("cy", "di"), true, french_ads("2027-03-11", "2027-03-31")),
  )
  expect not is_granted("mara", terms_of("ann", true, french_ads("2027-03-04", "2027-03-31")))
  expect is_granted("mara", terms_of("ann", true, french_ads("2027-03-05", "2027-03-31")))
}

test "a license can only get shorter, and keeps its past days" {
  expect is_allowed("mara", current => current.licenses.put("anns", anns_license("2027-03-05")))
  expect not is_allowed("ann", current => current.licenses.put("anns", anns_license("2027-03-05")))
  expect not is_allowed("mara", current => current.licenses.remove("anns"))

  var handed_over = anns_license("2027-03-05")
  handed_over.terms.client_id = "bo"
  restored = License { ..anns_license("2027-03-11"), ending: none }
  for edited in [anns_license("2027-03-04"), anns_license("2027-03-12"), handed_over, restored] {
    expect not is_allowed("mara", current => current.licenses.put("anns", edited))
  }
}

// ## Offers

// An offer from the client's request, of its days from `first` to `last`.
fn offer_to(client_id: Str, first: Str, last: Str, deadline: Str = "2027-03-08") -> Offer {
  Offer { ..offer_for(request_by(client_id).terms, deadline), scopes: [french_ads(first, last)] }
}

fn ended(offer: Offer, cause: Cause) -> Offer {
  Offer { ..offer, outcome: Outcome { cause, at: Moment.epoch() } }
}

fn bos_offer(deadline: Str = "2027-03-05") -> Offer {
  offer_to("bo", "2027-03-11", "2027-03-20", deadline)
}

fn state_with(offer: Offer) -> State {
  var sample = sample_state()
  sample.offers.insert("bos", offer)
  sample
}

fn is_made(offer: Offer, before: State = sample_state()) -> Bool {
  is_allowed_from(before, "mara", current => current.offers.put("new", offer))
}

test "only the photographer makes an offer, within an open request and with a fair deadline" {
  expect is_made(bos_offer())
  expect not is_allowed(each("bo", "ann"), current => current.offers.put("new", bos_offer()))
  for unfair in [
    bos_offer("2027-03-04"),
    bos_offer("2027-03-21"),
    ended(bos_offer(), :accepted),
    Offer { ..bos_offer(), scopes: [] },
    Offer { ..bos_offer(), scopes: [french_ads("2027-03-11", "2027-04-01")] },
    Offer { ..bos_offer(), request_id: "ann" },
    offer_to("ann", "2027-03-04", "2027-03-20"),
    offer_to("cy", "2027-03-11", "2027-03-20"),
  ] {
    expect not is_made(unfair)
  }
}

test "no offer is made to a disabled client" {
  var before = sample_state()
  before.disabled.insert("bo", ())
  expect not is_made(bos_offer(), before)
}

test "a new offer clashes with no license or open offer, and is its request's only open one" {
  expect not is_made(offer_to("bo", "2027-03-10", "2027-03-20"))
  (open, lapsed) = (state_with(bos_offer()), state_with(bos_offer("2027-03-04")))
  expect is_made(offer_to("ann", "2027-03-21", "2027-03-31"), open)
  for offer in [
    offer_to("ann", "2027-03-20", "2027-03-31"),
    offer_to("bo", "2027-03-21", "2027-03-31"),
  ] {
    expect not is_made(offer, open) and is_made(offer, lapsed)
  }
}

test "nothing is granted from a request with an open offer, or that clashes with one" {
  (client_id, first) = each(("ann", "2027-03-20"), ("ann", "2027-03-21"), ("bo", "2027-03-21"))
  license = license_for(terms_of(client_id, true, french_ads(first, "2027-03-31")))
  (open, lapsed) = (state_with(bos_offer()), state_with(bos_offer("2027-03-04")))
  expect is_allowed_from(open, "mara", current => current.licenses.put("new", license))
    == ((client_id, first) == ("ann", "2027-03-21"))
  expect is_allowed_from(lapsed, "mara", current => current.licenses.put("new", license))
}

fn is_replaced(user_id: Str, previous: Offer, offer: Offer) -> Bool {
  is_allowed_from(state_with(previous), user_id, current => current.offers.put("bos", offer))
}

test "only the photographer retracts an offer, and only its client turns it down" {
  user_id = each("mara", "bo", "ann")
  expect is_replaced(user_id, bos_offer(), ended(bos_offer(), :retracted)) == (user_id == "mara")
  expect is_replaced(user_id, bos_offer(), ended(bos_offer(), :turned_down)) == (user_id == "bo")
}

fn sold(first: Str, last: Str, offer_id: Str = "bos") -> License {
  license = license_for(terms_of("bo", true, french_ads(first, last)))
  License { ..license, sale: Sale { offer_id, fee: bos_offer().fee } }
}

fn is_accepted(user_id: Str, offer: Offer, license: License) -> Bool {
  is_allowed_from(state_with(offer), user_id, current => {
    current.offers.put("bos", ended(offer, :accepted))
    current.licenses.put("new", license)
  })
}

test "a client gets a license only by accepting their open offer, once, as it was made" {
  (user_id, fair) = (each("bo", "ann", "mara"), sold("2027-03-11", "2027-03-20"))
  expect is_accepted(user_id, bos_offer(), fair) == (user_id == "bo")
  for offer in [bos_offer("2027-03-04"), ended(bos_offer(), each(Cause.all))] {
    expect not is_accepted(user_id, offer, fair)
  }

  cheaper = License {
    ..fair,
    sale: Sale { offer_id: "bos", fee: Fee { amount: 8, currency: :usd } },
  }

  for license in [
    sold("2027-03-11", "2027-03-21"),
    sold("2027-03-11", "2027-03-19"),
    sold("2027-03-11", "2027-03-20", "other"),
    cheaper,
    License { ..fair, sale: none },
  ] {
    expect not is_accepted(user_id, bos_offer(), license)
  }

  // The offer would still be open.
  expect not is_allowed_from(state_with(bos_offer()), user_id, it => it.licenses.put("new", fair))
}

test "a request and its open offer are closed together, and in the same way" {
  (user_id, cause) = each(("mara", Cause.declined), ("bo", Cause.withdrawn))
  (closes, ends_as) = (each(true, false), each(none, some(Cause.declined), some(Cause.withdrawn)))
  is_saved = is_allowed_from(state_with(bos_offer()), user_id, current => {
    if closes {
      current.put_request("bo", closed(request_by("bo"), cause is :declined))
    }

    if ends_as is some(given) { current.offers.put("bos", ended(bos_offer(), given)) }
  })

  expect is_saved == if closes { ends_as == cause } else { ends_as is none }
}

// Bo's offer, which was made with a deadline of `original`, and now has `deadline`.
fn extended(original: Str, deadline: Str) -> Offer {
  Offer { ..bos_offer(deadline), original_deadline: day(original) }
}

test "only the photographer extends an offer, and it keeps its original deadline" {
  user_id = each("mara", "bo", "ann")
  for previous in [bos_offer("2027-03-04"), extended("2027-03-04", "2027-03-06")] {
    expect is_replaced(user_id, previous, extended("2027-03-04", "2027-03-09"))
      == (user_id == "mara")
    expect not is_replaced(user_id, previous, extended("2027-03-06", "2027-03-09"))
    expect not is_replaced(user_id, previous, bos_offer("2027-03-09"))
  }

  expect not is_made(extended("2027-03-04", "2027-03-09"))
}

test "an extension only moves the deadline later, within its limits, and changes nothing else" {
  (previous, fair) = (extended("2027-03-04", "2027-03-07"), extended("2027-03-04", "2027-03-09"))
  for unfair in [
    extended("2027-03-04", "2027-03-06"),
    extended("2027-03-04", "2027-03-21"),
    Offer { ..fair, fee: Fee { amount: 81, currency: :usd } },
    Offer { ..fair, message: "More" },
    Offer { ..fair, scopes: offer_to("bo", "2027-03-11", "2027-03-19").scopes },
    ended(fair, :retracted),
  ] {
    expect not is_replaced("mara", previous, unfair)
  }

  expect not is_replaced("mara", ended(previous, each(Cause.all)), fair)
  for (deadline, is_recent) in [("2027-02-18", false), ("2027-02-19", true)] {
    lapsed = bos_offer(deadline)
    expect is_replaced("mara", lapsed, lapsed.extended_to(day("2027-03-09"))) == is_recent
  }
}

type Obstacle = nothing | disabled | withdrawn | license | rival_offer | own_offer

test "a lapsed offer isn't extended if anything has come in its way" {
  obstacle = each(Obstacle.all)
  var before = state_with(bos_offer("2027-03-04"))
  match obstacle {
    :nothing => {}
    :disabled => before.disabled.insert("bo", ())
    :withdrawn => before.put_request("bo", closed(request_by("bo"), false))
    :license => before.licenses.put("anns", anns_license(free_from: "2027-03-12"))
    :rival_offer => before.offers.insert("new", offer_to("ann", "2027-03-20", "2027-03-31"))
    :own_offer => before.offers.insert("new", offer_to("bo", "2027-03-21", "2027-03-31"))
  }

  expect is_allowed_from(
    before,
    "mara",
    it => it.offers.put("bos", extended("2027-03-04", "2027-03-09")),
  ) == (obstacle is :nothing)
}

test "an offer isn't edited, reopened, ended twice, ended after it lapses, or removed" {
  (open, lapsed) = (bos_offer(), bos_offer("2027-03-04"))
  var dearer = copy open
  dearer.fee.amount = 81
  for (previous, offer) in [
    (open, dearer),
    (open, ended(dearer, :retracted)),
    (lapsed, open),
    (lapsed, ended(lapsed, :retracted)),
    (ended(open, :retracted), open),
    (ended(open, :turned_down), ended(open, :retracted)),
  ] {
    expect not is_replaced("mara", previous, offer)
  }

  expect not is_allowed_from(state_with(open), "mara", current => current.offers.remove("bos"))
}
