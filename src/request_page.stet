// One request, with what bears on deciding it. The related rows come from those that the user may
// see, so a client is never sent another's.
import server/backend { Now, User }
import ../share/pieces { Piece, Status }
import ../share/rights { Day, Scope, day_of }
import ./licenses { ListedLicense }
import ./licensing { License, Offer, Terms }
import ./offers { ListedOffer }
import ./requests { ListedRequest }
import ./state { State }

pub data RequestPage {
  request: ListedRequest,
  offers: List<ListedOffer>,  // all that were made from it, oldest first
  granted: List<ListedLicense>,
  in_the_way: List<ListedLicense>,       // the licenses behind the pieces that clash
  offers_in_the_way: List<ListedOffer>,  // the open offers behind them
  // the client's own, where they repeat what's available or offered
  already_held: List<ListedLicense>,
  rivals: List<ListedRequest>,  // the requests that would lose something if this one were granted
  today: Day,
}

export query get(user: User, db: State, now: Now, id: Text) -> RequestPage {
  claim if succeeds {
    result.request.id == id and result.request.is_true(db, day_of(now))
  }

  claim if succeeds { requests.are_true(result.rivals, db, day_of(now)) }

  (today, terms) = (day_of(now), db.request(user, id).terms)
  request = requests.listed(db, user, id, today)
  RequestPage {
    request,
    offers: offers.listed_where(db, user, today, offer => offer.request_id == id),
    granted: licenses.listed_where(db, user, today, license => license.request_id == id),
    in_the_way: licenses.listed_where(db, user, today, license => {
      license.terms.excludes(terms) and reaches(license, request.pieces, :clash)
    }),
    offers_in_the_way: offers.listed_where(db, user, today, offer => {
      is_in_the_way(offer, terms, request.pieces, today)
    }),
    already_held: licenses.listed_where(db, user, today, license => {
      repeats(license, terms, request.pieces)
    }),
    rivals: rivals(db, user, terms, request.pieces, today),
    today,
  }
}

// Whether the license still holds any right in the pieces that have this status.
pub fn reaches(license: License, pieces: [Piece], status: Status) -> Bool {
  license.in_force() is some(scope) and touches(scope, pieces, status)
}

fn touches(scope: Scope, pieces: [Piece], status: Status) -> Bool {
  pieces.any(piece => piece.status == status and piece.scope.overlaps(scope))
}

pub fn is_in_the_way(offer: Offer, wanted: Terms, pieces: [Piece], today: Day) -> Bool {
  offer.is_open(today)
    and offer.asked.excludes(wanted)
    and offer.scopes.any(scope => touches(scope, pieces, :clash))
}

// Whether the client already has, by this license, some of what's available or offered to them.
pub fn repeats(license: License, wanted: Terms, pieces: [Piece]) -> Bool {
  licensed = license.terms
  (licensed.picture_id, licensed.client_id) == (wanted.picture_id, wanted.client_id)
    and (licensed.is_exclusive or not wanted.is_exclusive)
    and (reaches(license, pieces, :available) or reaches(license, pieces, :offered))
}

pub fn rivals(
  db: State,
  user: User,
  terms: Terms,
  pieces: [Piece],
  today: Day,
) -> List<ListedRequest> {
  requests.waiting_where(db, user, today, other => other.excludes(terms)).filter(other => {
    other.pieces.any(
      piece => piece.status is :available and touches(piece.scope, pieces, :available)
    )
  })
}
