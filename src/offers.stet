// Listing offers, and a client's answer to one. decisions.stet makes, extends and retracts them.
import calls
import server/backend { Tx, User }
import ../share/fees { Fee }
import ../share/rights { Day, Scope, day_of }
import ../share/stages { OfferStanding }
import ./account
import ./licensing { Offer, Outcome, Request }
import ./notices { Topic }
import ./requests
import ./state { State }

pub data ListedOffer {
  key id: Text,
  request_id: Text,
  picture: Text,
  client: Text,
  is_own: Bool,  // whether the user is its client, who may answer it
  is_exclusive: Bool,
  scopes: List<Scope>,
  fee: Fee,
  deadline: Day,
  original_deadline: Day?,  // It's none unless the offer has been extended.
  message: Text,
  made_at: Moment,
  standing: OfferStanding,
  ended_at: Moment?,  // It's none if the offer is open, or has lapsed.
}

pub fn listed(db: State, user: User, id: Str, offer: Offer, today: Day) -> ListedOffer {
  ListedOffer {
    id,
    request_id: offer.request_id,
    picture: db.picture(user, offer.asked.picture_id).title,
    client: account.name_of(db, offer.asked.client_id),
    is_own: offer.asked.client_id == user.id,
    is_exclusive: offer.asked.is_exclusive,
    scopes: offer.scopes,
    fee: offer.fee,
    deadline: offer.deadline,
    original_deadline: offer.original_deadline,
    message: offer.message,
    made_at: offer.made_at,
    standing: standing(offer, today),
    ended_at: offer.outcome?.at,
  }
}

pub fn standing(offer: Offer, today: Day) -> OfferStanding {
  claim (result is :open) == offer.is_open(today)

  match offer.outcome?.cause {
    none => if today <= offer.deadline { :open } else { :lapsed }
    some(:accepted) => :accepted
    some(:turned_down) => :turned_down
    some(:retracted) => :retracted
    some(:declined) => :declined
    some(:withdrawn) => :withdrawn
  }
}

// Those of the offers that the user may see for which `is_wanted` is true, oldest first.
pub fn listed_where(
  db: State,
  user: User,
  today: Day,
  is_wanted: fn(Offer) -> Bool,
) -> List<ListedOffer> {
  db.offers_for(user)
    .filter(((_, offer)) => is_wanted(offer))
    .map(((id, offer)) => listed(db, user, id, offer, today))
}

// Whether the user may see the offer, and the request and picture that its mail is about.
pub spec fn can_tell_of(db: State, user: User, id: Str) -> Bool {
  db.may_see_offer(user, id)
    and db.saved_offer(id) is some(offer)
    and requests.can_list(db, user, offer.request_id)
}

pub spec fn may_answer(db: State, user: User, id: Str, today: Day) -> Bool {
  db.saved_offer(id) is some(offer)
    and offer.asked.client_id == user.id
    and offer.outcome is none
    and today <= offer.deadline
}

// An offer's rights and fee never change, so its id says just what the client is agreeing to.
export mutation accept(user: User, edit db: State, edit tx: Tx, id: Text) {
  spec today = day_of((old tx).now)
  claim if succeeds {
    may_answer(old db, user, id, today)
      and (old db).saved_offer(id) is some(saved)
      and db.accepts_only(old db, id, saved, tx.now)
  }

  // Once it's known to await this client's answer, there's only one way to be refused.
  claim if awaiting_answer(old db, user, id, today) returns found {
    succeeds == (old db).still_offers(found.0, found.1, today)
      and if fails calls.CallError(refusal) { identical(refusal, state.rights_have_gone()) }
  }

  // Its client can count on accepting an open offer, since every change keeps `can_honor_offers`.
  claim if (old db).can_honor_offers(today)
      and can_tell_of(old db, user, id)
      and may_answer(old db, user, id, today) {
    succeeds
  }

  (offer, request, topic) = awaiting_answer(db, user, id, day_of(tx.now))
  db.accept_offer(edit tx, id, offer, request)
  granted = offer.remaining(day_of(tx.now))
  topic.tell_of_grant(edit tx, granted, offer.fee)
  topic.tell_of_answer(edit tx, account.name_of(db, user.id), is_accepted: true, granted, offer.fee)
}

export mutation turn_down(user: User, edit db: State, edit tx: Tx, id: Text) {
  claim if succeeds {
    db.ends_offer_only(old db, id, Outcome { cause: :turned_down, at: tx.now })
  }

  claim if can_tell_of(old db, user, id) {
    succeeds == may_answer(old db, user, id, day_of(tx.now))
  }

  (offer, _, topic) = awaiting_answer(db, user, id, day_of(tx.now))
  db.end_offer(id, Outcome { cause: :turned_down, at: tx.now })
  topic.tell_of_answer(
    edit tx,
    account.name_of(db, user.id),
    is_accepted: false,
    offer.scopes,
    offer.fee,
  )
}

// Returns the user's own open offer, its request, and the topic for the mail about their answer.
pub fn awaiting_answer(db: State, user: User, id: Str, today: Day) -> (Offer, Request, Topic) {
  offer = db.own_offer(user, id)
  check_open(offer, today)
  (offer, db.request(user, offer.request_id), notices.about(db, user, offer.request_id))
}

pub fn check_open(offer: Offer, today: Day) {
  claim succeeds == offer.is_open(today)

  found = standing(offer, today)
  if found is not :open {
    fail calls.invalid("This offer isn't open any more. It's marked “{found.label}”.")
  }
}
