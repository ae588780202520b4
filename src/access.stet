// Who may see what. State's requests, offers and licenses are private to its module, so queries and
// mutations get their rows from these functions, and don't test the user themselves.
part of state

pub fn is_photographer(user: User) -> Bool { user.role >= Role.photographer.rank() }

// ## Approval
// Someone who joins by themselves can only browse the pictures until she approves them.

pub fn State.is_approved(self, member_id: Str) -> Bool {
  claim result == (@applicants.row(member_id) is none)

  not @applicants.has(member_id)
}

// Whether the user may know anything about requests, offers and licenses.
pub fn State.may_deal(self, user: User) -> Bool {
  claim result == (user.role >= Role.photographer.rank() or @applicants.row(user.id) is none)

  is_photographer(user) or @is_approved(user.id)
}

// One whom she has disabled has been turned down, and isn't waiting.
pub fn State.count_awaiting_approval(self, user: User) -> Int {
  if not is_photographer(user) { return 0 }
  @applicants.all().keys().count(id => not @disabled.has(id))
}

// ## Pictures
// Everyone who is signed in may see them. A retired one leaves a client's catalog, but can still be
// opened from its licenses.

pub fn State.catalog(self, user: User) -> List<(Text, Picture)> {
  @pictures.all()
    .to_list()
    .filter(((_, picture)) => is_photographer(user) or not picture.is_retired)
}

pub fn State.picture(self, _user: User, id: Str) -> Picture {
  @pictures.get(id) else fail no_such_picture()
}

pub fn no_such_picture() -> calls.CallError { calls.not_found("There's no such picture.") }

// ## Requests
// A client sees their own, and the photographer sees them all.

pub fn read_request(user: User, stored: Private<Request>) -> Request? {
  claim (result is not none) == (stored.owner == user.id or user.role >= Role.photographer.rank())
  claim if result is some(request) { request.terms.client_id == stored.owner }

  reader = private_rows.read_as(if is_photographer(user) { stored.owner } else { user.id })
  request = try stored.read(reader)

  // No change can save such a row, but a proof starts from any rows at all.
  if request.terms.client_id != stored.owner { panic("a request is saved under another client") }
  request
}

pub spec fn State.may_see_request(self, user: User, id: Str) -> Bool {
  @may_deal(user)
    and @requests.row(id) is some(stored)
    and (stored.owner == user.id or user.role >= Role.photographer.rank())
}

// Another client's request gets the same answer as one that doesn't exist.
pub fn State.request(self, user: User, id: Str) -> Request {
  claim succeeds == @may_see_request(user, id)
  claim if succeeds { @saved_request(id) == result }

  if @may_deal(user)
      and @requests.get(id) is some(stored)
      and read_request(user, stored) is some(found) {
    return found
  }

  fail calls.not_found("There's no such request.")
}

// Oldest first, with their ids. Of a disabled client's, it has only those that she has granted
// something from.
pub fn State.requests_for(self, user: User) -> List<(Text, Request)> {
  @request_rows(user).filter_map(((id, stored)) => (id, try read_request(user, stored)))
}

// Those of them that may be waiting for a decision. She isn't asked to decide a disabled client's.
pub fn State.open_requests_for(self, user: User) -> List<(Text, Request)> {
  unclosed = @requests_for(user).filter(((_, request)) => request.closing is none)
  if not is_photographer(user) { return unclosed }
  unclosed.filter(((_, request)) => not @disabled.has(request.terms.client_id))
}

fn State.request_rows(self, user: User) -> List<(Text, Private<Request>)> {
  claim every (id, stored) in result {
    @may_see_request(user, id) and identical(@requests.row(id), some(stored))
  }

  claim every id: Text {
    if @may_see_request(user, id) and not (is_photographer(user) and @is_left_out(id)) {
      result.any(row => row.0 == id)
    }
  }

  claim result.strictly_sorted((a, b) => a.0 < b.0)

  if not @may_deal(user) { return [] }
  if is_photographer(user) {
    @rows_for_her_lists()
  } else {
    @requests.all_with_key(it => it.client, user.id).to_list()
  }
}

// Thousands of large rows may be left out, so this doesn't copy one until it's wanted.
fn State.rows_for_her_lists(self) -> List<(Text, Private<Request>)> {
  claim every (id, stored) in result {
    not @is_left_out(id) and identical(@requests.row(id), some(stored))
  }

  claim every id: Text {
    if @requests.row(id) is not none and not @is_left_out(id) { result.any(row => row.0 == id) }
  }

  claim result.strictly_sorted((a, b) => a.0 < b.0)

  ids = @requests.all().keys().filter(id => not @is_left_out(id))
  ids.map(id => (id, @requests.get(id) else panic("that's one of its keys")))
}

// Such a request still opens by its id.
fn State.is_left_out(self, id: Str) -> Bool {
  claim result
    == (@requests.row(id) is some(stored)
      and @disabled.row(stored.owner) is not none
      and not any license_id: Text { @licenses.row(license_id)?.request_id == id })

  @requests.read(id, stored => @disabled.has(stored.owner)) == true
    and @licenses_from(id).is_empty()
}

// This counts those that her lists leave out.
pub fn State.has_requests(self, _: Staff, client_id: Str) -> Bool {
  @requests.count_by(it => it.client, client_id) > 0
}

pub fn State.own_request(self, user: User, id: Str) -> Request {
  found = @request(user, id)
  if found.terms.client_id != user.id {
    fail calls.forbidden("Only its client can withdraw a request.")
  }

  found
}

// The photographer's screens carve every request. So a client can make only this many after the
// newest one that she has granted anything from. Those that were withdrawn or declined count too,
// since they're kept.
pub const request_allowance = 100

pub fn State.may_add_request(self, user: User) -> Bool {
  is_photographer(user) or @has_allowance(user.id)
}

// A request's id sorts after those of earlier ones.
fn State.has_allowance(self, client_id: Str) -> Bool {
  granted = @licenses.all_with_key(it => it.client, client_id).to_list()
  last_granted = granted.map(((_, license)) => license.request_id).max() else ""
  asked = @requests.all_with_key(it => it.client, client_id).to_list()
  asked.count(((id, _)) => id > last_granted) < request_allowance
}

pub spec fn State.may_ask(self, user: User, wanted: Wanted) -> Bool {
  is_for_another = (wanted.client_id else user.id) != user.id
  is_for_another == (user.role >= Role.photographer.rank())
    and @applicants.row(wanted.client_id else user.id) is none
    and @pictures.row(wanted.picture_id) is some(picture)
    and not picture.is_retired
}

// A client can only ask in their own name, since carving on another's terms would show what that
// one holds. The photographer asks in a client's.
pub fn State.terms_for(self, user: User, wanted: Wanted) -> Terms {
  claim succeeds == @may_ask(user, wanted)
  claim if succeeds {
    wanted.means(result, user.id) and result.scope.period == wanted.scope.period
  }

  claim if succeeds {
    result.client_id == user.id or user.role >= Role.photographer.rank()
  }

  Wanted { picture_id, is_exclusive, scope, .. } = wanted
  client_id = wanted.client_id else user.id
  if client_id != user.id and not is_photographer(user) {
    fail calls.forbidden("You can only ask for a license in your own name.")
  }

  if client_id == user.id and is_photographer(user) { fail calls.invalid("Choose a client.") }
  if not @is_approved(client_id) {
    if is_photographer(user) {
      fail calls.invalid(
        "You haven't approved this client. Approve them first, on the People screen."
      )
    }

    fail calls.forbidden("The photographer has to approve you before you can ask for a license.")
  }

  if @picture(user, picture_id).is_retired {
    fail calls.invalid("The photographer has retired this picture, so it takes no new requests.")
  }

  Terms { picture_id, client_id, is_exclusive, scope: scope.tidied() }
}

// ## Licenses
// A client sees their own, and the photographer sees them all.

pub fn State.license(self, user: User, id: Str) -> License {
  claim if succeeds {
    result.terms.client_id == user.id or user.role >= Role.photographer.rank()
  }

  if @may_deal(user)
      and @licenses.get(id) is some(found)
      and (is_photographer(user) or found.terms.client_id == user.id) {
    return found
  }

  fail calls.not_found("There's no such license.")
}

// Oldest first, with their ids.
pub fn State.licenses_for(self, user: User) -> List<(Text, License)> {
  claim every row in result {
    row.1.terms.client_id == user.id or user.role >= Role.photographer.rank()
  }

  claim every (id, license) in result { identical(@licenses.row(id), some(license)) }
  claim every id: Text {
    if @may_deal(user)
        and @licenses.row(id) is some(license)
        and (license.terms.client_id == user.id or is_photographer(user)) {
      result.has((id, license))
    }
  }

  claim result.strictly_sorted((a, b) => a.0 < b.0)

  if not @may_deal(user) { return [] }
  if is_photographer(user) {
    @licenses.all().to_list()
  } else {
    @licenses.all_with_key(it => it.client, user.id).to_list()
  }
}

// ## Offers
// A client sees their own, and the photographer sees them all, even a disabled client's.

pub spec fn State.may_see_offer(self, user: User, id: Str) -> Bool {
  @may_deal(user)
    and @offers.row(id) is some(offer)
    and (offer.asked.client_id == user.id or user.role >= Role.photographer.rank())
}

// Another client's offer gets the same answer as one that doesn't exist.
pub fn State.offer(self, user: User, id: Str) -> Offer {
  claim succeeds == @may_see_offer(user, id)
  claim if succeeds { identical(@offers.row(id), some(result)) }

  if @may_deal(user)
      and @offers.get(id) is some(found)
      and (is_photographer(user) or found.asked.client_id == user.id) {
    return found
  }

  fail calls.not_found("There's no such offer.")
}

pub fn State.own_offer(self, user: User, id: Str) -> Offer {
  found = @offer(user, id)
  if found.asked.client_id != user.id {
    fail calls.forbidden("Only its client can accept or turn down an offer.")
  }

  found
}

// Oldest first, with their ids.
pub fn State.offers_for(self, user: User) -> List<(Text, Offer)> {
  claim every (id, offer) in result {
    @may_see_offer(user, id) and identical(@offers.row(id), some(offer))
  }

  claim every id: Text {
    if @may_see_offer(user, id) and @offers.row(id) is some(offer) { result.has((id, offer)) }
  }

  claim result.strictly_sorted((a, b) => a.0 < b.0)

  if not @may_deal(user) { return [] }
  if is_photographer(user) {
    @offers.all().to_list()
  } else {
    @offers.all_with_key(it => it.client, user.id).to_list()
  }
}

// ## Pieces
// These are worked out from every client's licenses and offers, but have nothing to say whose those
// are.

pub fn State.pieces(self, user: User, request_id: Str, today: Day) -> List<Piece> {
  claim succeeds == @may_see_request(user, request_id)
  claim if succeeds { @is_carving(result, request_id, today) }
  claim if succeeds and result.any(piece => piece.status is :available | :offered | :clash) {
    @saved_request(request_id) is some(request) and request.closing is none
  }

  found = @carve(request_id, @request(user, request_id), today)
  prove every piece in found { piece.scope.covers(piece.scope.first_right()) }
  found
}

pub fn State.trial_pieces(self, user: User, wanted: Wanted, today: Day) -> List<Piece> {
  claim succeeds == @may_ask(user, wanted)
  claim if succeeds { @is_trial_carving(result, user, wanted, today) }

  licensing.carve(@terms_for(user, wanted), Progress {}, @dealings_in(wanted.picture_id), today)
}

// The rights that others hold exclusively, which are those that even a shared request clashes with.
// Someone who may not know gets none, since an empty list would say that everything is free.
pub fn State.taken_by_others(self, user: User, picture_id: Str, today: Day) -> List<Scope>? {
  claim (result is not none) == @may_deal(user)
  claim if result is some(taken) { @is_calendar(taken, user, picture_id, today) }

  if not @may_deal(user) { return none }
  wanted = Terms {
    picture_id,
    client_id: user.id,
    is_exclusive: false,
    scope: rights.everything_from(today),
  }

  pieces = licensing.carve(wanted, Progress {}, @dealings_in(picture_id), today)
  pieces.filter(piece => piece.status is :clash).map(piece => piece.scope)
}

// ## All that a client may know

// Whether the two States agree on the catalog and on this client's account. If they've been
// approved, the States also have to agree on what's their own, and on which rights they can't have.
// Everything else may differ, such as who holds those, and whether by a license or an offer.
pub spec fn State.looks_like(self, other: State, client: User, today: Day) -> Bool {
  opaque
  client.role < Role.photographer.rank()
    and identical(@pictures, other.pictures)
    and @names.row(client.id) == other.names.row(client.id)
    and (@applicants.row(client.id) is none) == (other.applicants.row(client.id) is none)
    and if @applicants.row(client.id) is none { @deals_like(other, client, today) }
}

spec fn State.deals_like(self, other: State, client: User, today: Day) -> Bool {
  every id: Text {
    identical(@request_of(client, id), other.request_of(client, id))
  }
    and every id: Text {
      identical(@license_of(client, id), other.license_of(client, id))
    }
    and every id: Text { identical(@offer_of(client, id), other.offer_of(client, id)) }
    and every wanted: Terms {
      every right: Right {
        if wanted.client_id == client.id and right.day >= today {
          @is_taken(right, wanted, today) == other.is_taken(right, wanted, today)
        }
      }
    }
}

spec fn State.request_of(self, client: User, id: Str) -> Private<Request>? {
  stored = try @requests.row(id)
  if stored.owner == client.id { stored } else { none }
}

// A license from one of their requests is always in their name, as the rules prove.
spec fn State.license_of(self, client: User, id: Str) -> License? {
  license = try @licenses.row(id)
  is_theirs =
    license.terms.client_id == client.id or @request_of(client, license.request_id) is not none
  if is_theirs { license } else { none }
}

// So is an offer.
spec fn State.offer_of(self, client: User, id: Str) -> Offer? {
  offer = try @offers.row(id)
  is_theirs =
    offer.asked.client_id == client.id or @request_of(client, offer.request_id) is not none
  if is_theirs { offer } else { none }
}
