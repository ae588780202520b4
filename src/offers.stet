// Listing offers, and a client's answer to one. decisions.stet makes and retracts them.
import calls
import server/backend { Tx, User }
import ../share/fees { Fee }
import ../share/rights { Day, Scope, day_of }
import ../share/stages { OfferStanding }
import ./account
import ./licensing { Offer, Outcome }
import ./notices
import ./state { State }

pub data ListedOffer {
  key id: Text,
  request_id: Text,
  picture: Text,
  client: Text,
  is_own: Bool,  // whether the user is its client, who may answer it
  is_exclusive: Bool,
  scopes: List<Scope>,
  fee: Fee,
  deadline: Day,
  message: Text,
  made_at: Moment,
  standing: OfferStanding,
  ended_at: Moment?,  // It's none if the offer is open, or has lapsed.
}

pub fn listed(db: State, user: User, id: Str, offer: Offer, today: Day) -> ListedOffer {
  ListedOffer {
    id,
    request_id: offer.request_id,
    picture: db.picture(user, offer.asked.picture_id).title,
    client: account.name_of(db, offer.asked.client_id),
    is_own: offer.asked.client_id == user.id,
    is_exclusive: offer.asked.is_exclusive,
    scopes: offer.scopes,
    fee: offer.fee,
    deadline: offer.deadline,
    message: offer.message,
    made_at: offer.made_at,
    standing: standing(offer, today),
    ended_at: offer.outcome?.at,
  }
}

fn standing(offer: Offer, today: Day) -> OfferStanding {
  claim (result is :open) == offer.is_open(today)

  match offer.outcome?.cause {
    none => if today <= offer.deadline { :open } else { :lapsed }
    some(:accepted) => :accepted
    some(:turned_down) => :turned_down
    some(:retracted) => :retracted
    some(:declined) => :declined
    some(:withdrawn) => :withdrawn
  }
}

// Those of the offers that the user may see for which `is_wanted` is true, oldest first.
pub fn listed_where(
  db: State,
  user: User,
  today: Day,
  is_wanted: fn(Offer) -> Bool,
) -> List<ListedOffer> {
  db.offers_for(user)
    .filter(((_, offer)) => is_wanted(offer))
    .map(((id, offer)) => listed(db, user, id, offer, today))
}

// An offer's terms never change, so its id says all that the client saw, including the fee.
export mutation accept(user: User, edit db: State, edit tx: Tx, id: Text) {
  offer = db.own_offer(user, id)
  check_open(offer, day_of(tx.now))
  db.accept_offer(edit tx, id, offer, db.request(user, offer.request_id))

  (topic, granted) = (notices.about(db, user, offer.request_id), offer.remaining(day_of(tx.now)))
  topic.tell_of_grant(edit tx, granted, offer.fee)
  topic.tell_of_answer(edit tx, account.name_of(db, user.id), is_accepted: true, granted, offer.fee)
}

export mutation turn_down(user: User, edit db: State, edit tx: Tx, id: Text) {
  offer = db.own_offer(user, id)
  check_open(offer, day_of(tx.now))
  db.end_offer(id, Outcome { cause: :turned_down, at: tx.now })

  topic = notices.about(db, user, offer.request_id)
  topic.tell_of_answer(
    edit tx,
    account.name_of(db, user.id),
    is_accepted: false,
    offer.scopes,
    offer.fee,
  )
}

pub fn check_open(offer: Offer, today: Day) {
  claim succeeds == offer.is_open(today)

  found = standing(offer, today)
  if found is not :open {
    fail calls.invalid("This offer isn't open any more. It's marked “{found.label}”.")
  }
}
