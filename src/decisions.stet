// The photographer's answers to a request.
import calls { Seen }
import time { Date }
import server/backend { Staff, Tx, User }
import ../share/fees { Fee }
import ../share/offering
import ../share/pieces { Piece }
import ../share/rights { Day, Right, Scope, day_of }
import ./licensing { Closing, Note, Offer, Outcome, Request }
import ./notices
import ./offers
import ./requests
import ./state { State }

// A request as she saw it when she decided.
pub data Carved { key id: Text, pieces: List<Piece> }

// `chosen` has the scopes of the available pieces that she grants. The rest go on waiting.
export mutation grant(
  staff: Staff,
  edit db: State,
  edit tx: Tx,
  seen: Seen<Carved>,
  chosen: List<Scope>,
) {
  spec id = seen.value.id
  spec today = day_of((old tx).now)

  // It saves the chosen pieces and nothing else, and only if all that she saw is still true.
  claim if succeeds { (old db).is_carving(seen.value.pieces, id, today) }
  claim if succeeds {
    (old db).saved_request(id) is some(request)
      and db.grants_only(old db, id, request, chosen, tx.now)
      and every scope in chosen { db.grants(old db, scope) }
  }

  // Any choice of available pieces from an up-to-date screen is granted, unless an offer is open.
  claim if requests.listed(old db, User.of_staff(staff), id, today) returns current {
    is_free_choice = not chosen.is_empty()
      and every scope in chosen { current.pieces.has(Piece { scope, status: :available }) }
    succeeds
      == (current.pieces == seen.value.pieces
        and is_free_choice
        and not (old db).is_under_offer(id, today))
  }

  // Whatever she may choose is still waiting, so `undecided` lets it by.
  prove if chosen.first() is some(scope)
      and seen.value.pieces.has(Piece { scope, status: :available }) {
    seen.value.pieces.any(piece => piece.status is :available | :offered | :clash)
  }

  user = User.of_staff(staff)
  request = undecided(db, user, seen, tx.now)
  check_choice(db, seen.value, chosen, day_of(tx.now))
  db.grant(edit tx, seen.value.id, request, chosen)
  notices.about(db, user, seen.value.id).tell_of_grant(edit tx, chosen)
}

// An offer's terms, as the page sends them. Each chosen piece is cut to `first` and `last`.
pub data Proposal { first: Date?, last: Date?, fee: Fee, deadline: Date, message: Note }

// Whether the offer has these terms, and just the chosen rights that are on the days given.
spec fn Proposal.means(self, made: Offer, chosen: [Scope]) -> Bool {
  (made.fee, made.deadline, made.message) == (@fee, @deadline.day_number(), @message)
    and made.original_deadline is none
    and every right: Right {
      made.scopes.any(scope => scope.covers(right))
        == (chosen.any(scope => scope.covers(right))
          and (@first?.day_number() else right.day)
            <= right.day
            <= (@last?.day_number() else right.day))
    }
}

spec fn Proposal.is_fair(
  self,
  db: State,
  carved: Carved,
  request: Request,
  chosen: [Scope],
  today: Day,
) -> Bool {
  deadline = @deadline.day_number()
  not db.is_under_offer(carved.id, today)
    and db.disabled.row(request.terms.client_id) is none
    and every scope in chosen { carved.pieces.has(Piece { scope, status: :available }) }
    and today <= deadline <= today + 60
    and any scope in chosen {
      scope.between(@first?.day_number(), @last?.day_number()) is some(left)
        and deadline <= left.period.last
    }
}

// Offers the available pieces whose scopes are in `chosen`, and returns the offer's id.
export mutation offer(
  staff: Staff,
  edit db: State,
  edit tx: Tx,
  seen: Seen<Carved>,
  chosen: List<Scope>,
  proposal: Proposal,
) -> Text {
  spec request_id = seen.value.id
  spec today = day_of((old tx).now)

  // It saves her terms and nothing else, and only if all that she saw is still true.
  claim if succeeds { (old db).is_carving(seen.value.pieces, request_id, today) }
  claim if succeeds {
    db.saved_offer(result) is some(saved)
      and db.offers_only(old db, result, saved)
      and (old db).may_hold(saved, today)
      and (saved.request_id, saved.made_at) == (request_id, tx.now)
      and proposal.means(saved, chosen)
      and offering.may_offer(saved.scopes, saved.deadline, today)
  }

  // From an up-to-date screen, it's refused only for a reason that `is_fair` gives.
  claim if requests.listed(old db, User.of_staff(staff), request_id, today) returns current
      and (old db).saved_request(request_id) is some(request) {
    succeeds
      == (current.pieces == seen.value.pieces
        and proposal.is_fair(old db, seen.value, request, chosen, today))
  }

  prove if chosen.first() is some(scope)
      and seen.value.pieces.has(Piece { scope, status: :available }) {
    seen.value.pieces.any(piece => piece.status is :available | :offered | :clash)
  }

  user = User.of_staff(staff)
  request = undecided(db, user, seen, tx.now)
  made = draft(db, seen.value, request, chosen, proposal, tx.now)
  id = tx.new_id()
  db.add_offer(id, made)
  notices.about(db, user, made.request_id).tell_of_offer(edit tx, made)
  id
}

fn draft(
  db: State,
  carved: Carved,
  request: Request,
  chosen: [Scope],
  proposal: Proposal,
  now: Moment,
) -> Offer {
  proved require db.saved_request(carved.id) == request
    and request.closing is none
    and db.is_carving(carved.pieces, carved.id, day_of(now))
  claim if succeeds {
    db.may_hold(result, day_of(now))
      and (result.request_id, result.made_at) == (carved.id, now)
      and offering.may_offer(result.scopes, result.deadline, day_of(now))
  }

  claim if succeeds { proposal.means(result, chosen) }
  claim succeeds == proposal.is_fair(db, carved, request, chosen, day_of(now))

  today = day_of(now)
  check_choice(db, carved, chosen, today)
  check_enabled(db, request)

  // These come from the pieces, so that a scope that's sent twice is offered once.
  ticked = carved.pieces.map(piece => piece.scope).filter(scope => chosen.has(scope))
  prove every scope: Scope { ticked.has(scope) == chosen.has(scope) }
  prove every right: Right {
    ticked.any(scope => scope.covers(right)) == chosen.any(scope => scope.covers(right))
  }

  prove every scope in ticked { db.is_available(scope, carved.id, request, today) } by {
    prove scope.covers(scope.first_right())
  }

  scopes = offering.cut(ticked, proposal.first?.day_number(), proposal.last?.day_number())
  deadline = proposal.deadline.day_number()
  if offering.objection(scopes, deadline, today) is some(reason) { fail calls.invalid(reason) }
  Offer {
    request_id: carved.id,
    asked: request.terms,
    scopes,
    fee: proposal.fee,
    deadline,
    message: proposal.message,
    made_at: now,
  }
}

// Gives an open or lapsed offer a later deadline. Its rights and fee never change, so its id says
// just what she's offering again.
export mutation extend(staff: Staff, edit db: State, edit tx: Tx, id: Text, deadline: Date) {
  spec day = day_of((old tx).now)
  claim if succeeds { db.extends_only(old db, id, deadline.day_number()) }

  claim if offers.can_tell_of(old db, User.of_staff(staff), id)
      and (old db).saved_offer(id) is some(saved)
      and (old db).saved_request(saved.request_id) is some(asked) {
    is_fair = saved.outcome is none
      and (old db).disabled.row(asked.terms.client_id) is none
      and offering.may_extend(saved.scopes, saved.deadline, deadline.day_number(), day)
    succeeds == (is_fair and (old db).may_go_on_holding(id, saved, asked, day))
      // Nothing can have come in an open offer's way.
      and if (old db).can_honor_offers(day) and saved.is_open(day) { succeeds == is_fair }
  }

  (user, today) = (User.of_staff(staff), day_of(tx.now))
  found = db.offer(user, id)
  request = db.request(user, found.request_id)
  if found.outcome is not none {
    label = offers.standing(found, today).label
    fail calls.invalid("This offer can't be extended. It's marked “{label}”.")
  }

  if offering.objection_to_extending(found.scopes, found.deadline, deadline.day_number(), today)
      is some(reason) {
    fail calls.invalid(reason)
  }

  check_enabled(db, request)
  db.extend_offer(id, found, request, deadline.day_number(), today)
  notices.about(db, user, found.request_id).tell_of_extension(edit tx, found, deadline.day_number())
}

// An offer's rights and fee never change, so its id says just what she's taking back.
export mutation retract(staff: Staff, edit db: State, edit tx: Tx, id: Text) {
  claim if succeeds {
    db.ends_offer_only(old db, id, Outcome { cause: :retracted, at: tx.now })
  }

  claim if offers.can_tell_of(old db, User.of_staff(staff), id)
      and (old db).saved_offer(id) is some(saved) {
    succeeds == saved.is_open(day_of(tx.now))
  }

  user = User.of_staff(staff)
  found = db.offer(user, id)
  offers.check_open(found, day_of(tx.now))
  db.end_offer(id, Outcome { cause: :retracted, at: tx.now })
  notices.about(db, user, found.request_id).tell_of_retraction(edit tx, found)
}

// Declines whatever hasn't been granted.
export mutation decline(staff: Staff, edit db: State, edit tx: Tx, seen: Seen<Carved>, note: Note) {
  claim if succeeds {
    (old db).is_carving(seen.value.pieces, seen.value.id, day_of(tx.now))
  }

  claim if succeeds {
    db.closes_only(old db, seen.value.id, Closing { is_declined: true, note, at: tx.now })
  }

  claim if requests.can_list(old db, User.of_staff(staff), seen.value.id)
      and undecided(old db, User.of_staff(staff), seen, tx.now) returns _ {
    succeeds
  }

  user = User.of_staff(staff)
  request = undecided(db, user, seen, tx.now)
  closing = Closing { is_declined: true, note, at: tx.now }
  ends_offer = db.has_open_offer(seen.value.id, day_of(tx.now))
  db.close_request(seen.value.id, request, closing)

  // So the mail can't be refused for want of its request or its picture.
  prove if requests.can_list(old db, user, seen.value.id) {
    requests.can_list(db, user, seen.value.id)
  }

  notices.about(db, user, seen.value.id).tell_of_refusal(edit tx, note, ends_offer)
}

// Returns the request if it's still waiting, in the same pieces that she saw.
fn undecided(db: State, user: User, seen: Seen<Carved>, now: Moment) -> Request {
  claim if succeeds {
    db.saved_request(seen.value.id) == result and result.closing is none
  }

  claim if succeeds { db.is_carving(seen.value.pieces, seen.value.id, day_of(now)) }
  claim if db.pieces(user, seen.value.id, day_of(now)) returns current {
    succeeds
      == (current == seen.value.pieces
        and current.any(piece => piece.status is :available | :offered | :clash))
  }

  id = seen.value.id
  pieces = db.pieces(user, id, day_of(now))
  requests.check_waiting(pieces)
  seen.check_unchanged(
    Carved { id, pieces },
    "This request's pieces have changed since you saw them. Look again, and then decide.",
  )
  db.request(user, id)
}

fn check_choice(db: State, carved: Carved, chosen: [Scope], today: Day) {
  if db.has_open_offer(carved.id, today) {
    fail calls.invalid(
      "This request has an open offer. Retract that before you grant or offer more."
    )
  }

  if chosen.is_empty() { fail calls.invalid("Choose at least one piece.") }
  if not chosen.all(scope => carved.pieces.has(Piece { scope, status: :available })) {
    fail calls.invalid("Only this request's available pieces can be granted or offered.")
  }
}

fn check_enabled(db: State, request: Request) {
  if db.disabled.has(request.terms.client_id) {
    fail calls.invalid("This client's account is disabled, so they couldn't answer an offer.")
  }
}
