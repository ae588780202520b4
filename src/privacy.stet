// Proves that no reply tells a client who holds another license, or anything about another client's
// requests or offers. Each proof makes one call on two States that look alike to the client, as
// access.stet defines that, and claims that both give the same reply or the same refusal. Nothing
// calls this code. Add a proof for each new export that a client can call and that reads the State.
part proofs/privacy

import calls { CallError }
import error
import server/backend { Now, Tx, User }
import ../share/pieces { Piece }
import ../share/rights { Day, day_of }
import ./account
import ./desk
import ./license_page
import ./licenses
import ./licensing { License, Note, Offer, Request, Terms, Wanted }
import ./offers
import ./picture_page
import ./pictures
import ./request_page
import ./requests
import ./state { State }

type Outcome<T> = replied(T) | refused(CallError) | failed(error.Error)

fn outcome<T>(reply: fn() -> T fails CallError | error.Error) -> Outcome<T> {
  :replied(reply() catch failure {
    return match failure {
      CallError(refusal) => :refused(refusal)
      error.Error(cause) => :failed(cause)
    }
  })
}

// ## Queries
// A step that passes a closure has to repeat the one that its query passes.

pub proof fn own_account(one: State, other: State, user: User, today: Day) {
  require one.looks_like(other, user, today)
  claim if outcome(() => account.me(user, one)) returns this
      and outcome(() => account.me(user, other)) returns that {
    identical(this, that)
  }
}

pub proof fn picture_list(one: State, other: State, user: User, today: Day) {
  require one.looks_like(other, user, today)
  claim if outcome(() => pictures.list(user, one)) returns this
      and outcome(() => pictures.list(user, other)) returns that {
    identical(this, that)
  }
}

pub proof fn request_list(one: State, other: State, user: User, now: Now) {
  require one.looks_like(other, user, day_of(now))
  claim if outcome(() => requests.list(user, one, now)) returns this
      and outcome(() => requests.list(user, other, now)) returns that {
    identical(this, that)
  }

  state.same_requests(one, other, user, day_of(now))
  if one.requests_for(user) returns rows { same_request_rows(one, other, user, rows, day_of(now)) }
}

pub proof fn license_list(one: State, other: State, user: User, now: Now) {
  require one.looks_like(other, user, day_of(now))
  claim if outcome(() => licenses.list(user, one, now)) returns this
      and outcome(() => licenses.list(user, other, now)) returns that {
    identical(this, that)
  }

  same_license_rows(one, other, user, day_of(now), _ => true)
}

pub proof fn trial_carving(one: State, other: State, user: User, now: Now, wanted: Wanted) {
  require one.looks_like(other, user, day_of(now))
  claim if outcome(() => requests.preview(user, one, now, wanted)) returns this
      and outcome(() => requests.preview(user, other, now, wanted)) returns that {
    identical(this, that)
  }

  state.same_trial_carving(one, other, user, wanted, day_of(now))
}

pub proof fn desk_lists(one: State, other: State, user: User, now: Now) {
  require one.looks_like(other, user, day_of(now))
  claim if outcome(() => desk.get(user, one, now)) returns this
      and outcome(() => desk.get(user, other, now)) returns that {
    identical(this, that)
  }

  today = day_of(now)
  same_waiting(one, other, user, today, _ => true)
  state.same_offers(one, other, user, today)
  same_offer_rows(one, other, user, today, offer => offer.is_open(today))
  same_license_rows(one, other, user, today, license => {
    license.in_force() is some(scope) and scope.period.has(today)
  })
}

pub proof fn one_picture(one: State, other: State, user: User, now: Now, id: Text) {
  require one.looks_like(other, user, day_of(now))
  claim if outcome(() => picture_page.get(user, one, now, id)) returns this
      and outcome(() => picture_page.get(user, other, now, id)) returns that {
    identical(this, that)
  }

  today = day_of(now)
  same_license_rows(one, other, user, today, license => license.terms.picture_id == id)
  same_offer_rows(one, other, user, today, offer => {
    offer.asked.picture_id == id and offer.is_open(today)
  })

  state.same_calendar(one, other, user, id, today)
  same_waiting(one, other, user, today, terms => terms.picture_id == id)
}

pub proof fn one_request(one: State, other: State, user: User, now: Now, id: Text) {
  require one.looks_like(other, user, day_of(now))
  claim if outcome(() => request_page.get(user, one, now, id)) returns this
      and outcome(() => request_page.get(user, other, now, id)) returns that {
    identical(this, that)
  }

  today = day_of(now)
  state.same_request(one, other, user, id, today)
  same_request_row(one, other, user, id, today)
  if one.request(user, id) returns saved and requests.listed(one, user, id, today) returns request {
    terms = saved.terms
    same_offer_rows(one, other, user, today, offer => offer.request_id == id)
    same_offer_rows(one, other, user, today, offer => {
      request_page.is_in_the_way(offer, terms, request.pieces, today)
    })

    same_license_rows(one, other, user, today, license => license.request_id == id)
    same_license_rows(one, other, user, today, license => {
      license.terms.excludes(terms) and request_page.reaches(license, request.pieces, :clash)
    })

    same_license_rows(one, other, user, today, license => {
      request_page.repeats(license, terms, request.pieces)
    })

    same_rivals(one, other, user, terms, request.pieces, today)
  }
}

pub proof fn one_license(one: State, other: State, user: User, now: Now, id: Text) {
  require one.looks_like(other, user, day_of(now))
  claim if outcome(() => license_page.get(user, one, now, id)) returns this
      and outcome(() => license_page.get(user, other, now, id)) returns that {
    identical(this, that)
  }
}

// ## Mutations

pub fn withdrawing(
  edit one: State,
  edit other: State,
  edit tx: Tx,
  edit other_tx: Tx,
  user: User,
  id: Text,
) -> ProofOnly<Bool> fails nothing {
  proved require one.looks_like(other, user, day_of(tx.now)) and tx.now == other_tx.now
  claim result

  proof state.same_request(one, other, user, id, day_of(tx.now))
  proof state.same_pieces(one, other, user, id, day_of(tx.now))
  this = outcome(() => requests.withdraw(user, edit one, edit tx, id))
  that = outcome(() => requests.withdraw(user, edit other, edit other_tx, id))
  proof_only(identical(this, that))
}

pub fn accepting(
  edit one: State,
  edit other: State,
  edit tx: Tx,
  edit other_tx: Tx,
  user: User,
  id: Text,
) -> ProofOnly<Bool> fails nothing {
  proved require one.looks_like(other, user, day_of(tx.now)) and tx.now == other_tx.now
  claim result

  proof same_answerable(one, other, user, id, day_of(tx.now))
  this = outcome(() => offers.accept(user, edit one, edit tx, id))
  that = outcome(() => offers.accept(user, edit other, edit other_tx, id))
  prove (this is :replied(_)) == (that is :replied(_))
  proof_only(identical(this, that))
}

pub fn turning_down(
  edit one: State,
  edit other: State,
  edit tx: Tx,
  edit other_tx: Tx,
  user: User,
  id: Text,
) -> ProofOnly<Bool> fails nothing {
  proved require one.looks_like(other, user, day_of(tx.now)) and tx.now == other_tx.now
  claim result

  proof same_answerable(one, other, user, id, day_of(tx.now))
  this = outcome(() => offers.turn_down(user, edit one, edit tx, id))
  that = outcome(() => offers.turn_down(user, edit other, edit other_tx, id))
  proof_only(identical(this, that))
}

// A new request's id is random, so this compares only whether it's refused, and why.
pub fn making(
  edit one: State,
  edit other: State,
  edit tx: Tx,
  edit other_tx: Tx,
  user: User,
  wanted: Wanted,
  note: Note,
) -> ProofOnly<Bool> fails nothing {
  proved require one.looks_like(other, user, day_of(tx.now)) and identical(tx, other_tx)
  claim result

  proof state.same_requests(one, other, user, day_of(tx.now))
  proof if one.may_deal(user) { state.same_allowance(one, other, user, day_of(tx.now)) }
  prove if outcome(() => one.terms_for(user, wanted)) returns a
      and outcome(() => other.terms_for(user, wanted)) returns b {
    identical(a, b)
  }

  this = outcome(() => { _ = requests.make(user, edit one, edit tx, wanted, note) })
  that = outcome(() => {
    _ = requests.make(user, edit other, edit other_tx, wanted, note)
  })

  // `make` claims when it succeeds, which leaves only the refusals to compare.
  prove (this is :replied(_)) == (that is :replied(_))
  proof_only(identical(this, that))
}
