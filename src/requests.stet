// Making a request, following it and withdrawing it.
import calls
import server/backend { Now, Tx, User }
import ../share/pieces { Piece }
import ../share/rights { Day, Scope, day_of }
import ../share/stages { Stage, stage_of }
import ./account
import ./licensing { Closing, Note, Request, Terms, Wanted }
import ./notices
import ./state { State }

pub data ListedRequest {
  key id: Text,
  picture_id: Text,
  picture: Text,
  preview_version: Text?,
  client: Text,
  contact: Text,
  is_exclusive: Bool,
  scope: Scope,
  note: Text,
  made_at: Moment,
  is_entered_for_client: Bool,
  closing: Closing?,
  stage: Stage,
  pieces: List<Piece>,
}

// Whether it has the saved request's picture, exclusivity and scope, in the pieces that the saved
// licenses make of it.
pub spec fn ListedRequest.is_true(self, db: State, today: Day) -> Bool {
  db.saved_request(@id)?.terms is some(terms)
    and (terms.picture_id, terms.is_exclusive, terms.scope) == (@picture_id, @is_exclusive, @scope)
    and db.is_carving(@pieces, @id, today)
}

pub spec fn are_true(rows: [ListedRequest], db: State, today: Day) -> Bool {
  every row in rows { row.is_true(db, today) }
}

pub spec fn can_list(db: State, user: User, id: Str) -> Bool {
  db.may_see_request(user, id)
    and db.saved_request(id) is some(request)
    and db.pictures.row(request.terms.picture_id) is not none
}

pub fn listed(db: State, user: User, id: Str, today: Day) -> ListedRequest {
  claim succeeds == can_list(db, user, id)
  claim if succeeds { result.id == id and result.is_true(db, today) }

  Request { terms, contact, note, made_at, made_by, closing } = db.request(user, id)
  (picture, pieces) = (db.picture(user, terms.picture_id), db.pieces(user, id, today))
  ListedRequest {
    id,
    picture_id: terms.picture_id,
    picture: picture.title,
    preview_version: picture.preview?.version,
    client: account.name_of(db, terms.client_id),
    contact,
    is_exclusive: terms.is_exclusive,
    scope: terms.scope,
    note,
    made_at,
    is_entered_for_client: made_by != terms.client_id,
    closing,
    stage: stage_of(pieces),
    pieces,
  }
}

pub fn all_listed(
  db: State,
  user: User,
  rows: [(Text, Request)],
  today: Day,
) -> List<ListedRequest> {
  claim succeeds == every row in rows { can_list(db, user, row.0) }
  claim if fails refusal and every row in rows { db.may_see_request(user, row.0) } {
    identical(refusal, state.no_such_picture())
  }

  rows.map(((id, _)) => listed(db, user, id, today))
}

export query list(user: User, db: State, now: Now) -> List<ListedRequest> {
  claim if succeeds { are_true(result, db, day_of(now)) }

  all_listed(db, user, db.requests_for(user), day_of(now))
}

// The waiting requests that the user may see and for whose terms `is_wanted` is true, oldest first.
// A disabled client's are left out.
pub fn waiting_where(
  db: State,
  user: User,
  today: Day,
  is_wanted: fn(Terms) -> Bool,
) -> List<ListedRequest> {
  claim if succeeds { are_true(result, db, today) }

  unclosed = db.open_requests_for(user).filter(((_, request)) => is_wanted(request.terms))
  all_listed(db, user, unclosed, today).filter(request => request.stage.is_waiting)
}

// How a request would be carved if it were made now.
pub data TrialCarving { scope: Scope, pieces: List<Piece> }

// This is named for its address, which open pages call. Anywhere else, a preview is a picture's.
export query preview(user: User, db: State, now: Now, wanted: Wanted) -> TrialCarving {
  claim succeeds == db.may_ask(user, wanted)
  claim if succeeds {
    db.is_trial_carving(result.pieces, user, wanted, day_of(now))
  }

  TrialCarving { scope: wanted.scope.tidied(), pieces: db.trial_pieces(user, wanted, day_of(now)) }
}

export mutation make(user: User, edit db: State, edit tx: Tx, wanted: Wanted, note: Note) -> Text {
  claim succeeds
    == ((old db).may_ask(user, wanted)
      and wanted.scope.period.first >= day_of(tx.now)
      and (old db).may_add_request(user)
      and (old tx).members.get(wanted.client_id else user.id) is not none)

  // It saves just what was asked for, so it can't copy a secret to where the client would see it.
  claim if succeeds {
    db.saved_request(result) is some(request)
      and db.makes_only(old db, result, request)
      and (request.note, request.made_at, request.made_by) == (note, tx.now, tx.user_id)
      and (old tx).members.get(request.terms.client_id)?.name == request.contact
      and wanted.means(request.terms, user.id)
  }

  terms = db.terms_for(user, wanted)
  if terms.scope.period.first < day_of(tx.now) {
    fail calls.invalid("That first day has passed. Choose today or a later day.")
  }

  if not db.may_add_request(user) {
    fail calls.invalid(
      "Nothing has been granted from your last {state.request_allowance} requests. Wait for the photographer to grant one, or ask her to enter this one for you."
    )
  }

  contact =
    tx.members.get(terms.client_id)?.name else fail calls.not_found("There's no such client.")

  // One mail is enough for a run of requests, and a stranger mustn't be able to flood her.
  is_news = terms.client_id == user.id and db.requests_for(user)
    .all(((_, earlier)) => { earlier.made_by != user.id or earlier.made_at + 1h <= tx.now })

  id = tx.new_id()
  db.add_request(id, Request { terms, contact, note, made_at: tx.now, made_by: tx.user_id })

  // So the mail can't be refused for want of its request or its picture.
  prove can_list(db, user, id)
  if is_news {
    notices.about(db, user, id).tell_of_request(edit tx, account.name_of(db, user.id))
  }

  id
}

// Whatever has been granted by now stays granted.
export mutation withdraw(user: User, edit db: State, edit tx: Tx, id: Text) {
  claim if succeeds { (old db).saved_request(id)?.terms.client_id == user.id }
  claim if succeeds {
    db.closes_only(old db, id, Closing { is_declined: false, note: "", at: tx.now })
  }

  claim if listed(old db, user, id, day_of(tx.now)) returns current
      and (old db).saved_request(id)?.terms.client_id == user.id {
    succeeds == current.stage.is_waiting
  }

  request = db.own_request(user, id)
  check_waiting(db.pieces(user, id, day_of(tx.now)))
  ends_offer = db.has_open_offer(id, day_of(tx.now))
  db.close_request(id, request, Closing { is_declined: false, note: "", at: tx.now })
  if ends_offer {
    notices.about(db, user, id).tell_of_withdrawal(edit tx, account.name_of(db, user.id))
  }
}

pub fn check_waiting(pieces: [Piece]) {
  stage = stage_of(pieces)
  if not stage.is_waiting {
    fail calls.invalid("This request isn't waiting any more. It's marked “{stage.label}”.")
  }
}
