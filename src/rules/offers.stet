// How the offers may change. proofs/offers.stet says why a client can count on accepting one.
part of state

fn check_offers(before: State, after: State, edit tx: saved_state.Tx) {
  by_photographer = is_by_photographer(tx)

  fair_offers = after.offers.all_changes(before.offers, (_, old_row, new_row) => {
    offer = new_row else return false
    stored = after.requests.get(offer.request_id) else return false
    request = unsealed(stored) else return false
    may_open = by_photographer and not after.disabled.has(offer.asked.client_id)
    previous = old_row else return may_open and is_fair_offer(offer, request, day_of(tx.now))
    is_fair_outcome(previous, offer, request, tx.user_id, by_photographer, day_of(tx.now))
      or (may_open and is_fair_extension(previous, offer, request, day_of(tx.now)))
  })

  kept_fair_offers = tx.keeps_rule(
    "the photographer makes an offer within an open request, and it can then only be extended by her, or ended",
    fair_offers,
  )
  proved require kept_fair_offers

  terms_stand = after.offers.all_changes(before.offers, (_, old_row, new_row) => {
    previous = old_row else return true
    offer = new_row else return false
    (offer.asked, offer.fee, offer.message) == (previous.asked, previous.fee, previous.message)
      and offer.scopes == previous.scopes
      and (offer.deadline == previous.deadline
        or (by_photographer and offer.deadline > previous.deadline))
  })

  kept_terms_stand = tx.keeps_rule(
    "an offer keeps its rights, fee and message, and its deadline only moves later, by her",
    terms_stand,
  )
  proved require kept_terms_stand

  offers_are_free = after.offers.all_changes(before.offers, (id, old_row, new_row) => {
    offer = new_row else return true
    is_ending = old_row is not none and offer.outcome is not none
    is_ending or after.stands_alone(id, offer, day_of(tx.now))
  })

  kept_offers_are_free = tx.keeps_rule(
    "a new or extended offer clashes with nothing, and is its request's only open one",
    offers_are_free,
  )
  proved require kept_offers_are_free
}

fn is_fair_offer(offer: Offer, request: Request, today: Day) -> Bool {
  request.closing is none
    and offer.outcome is none
    and offer.original_deadline is none
    and offer.asked == request.terms
    and offer.scopes.all(
      scope => scope.is_within(request.terms.scope) and scope.period.first >= today
    )
    and offering.objection(offer.scopes, offer.deadline, today) is none
}

fn is_fair_extension(previous: Offer, offer: Offer, request: Request, today: Day) -> Bool {
  original_deadline = previous.original_deadline else previous.deadline
  request.closing is none
    and previous.outcome is none
    and offer == Offer { ..previous, deadline: offer.deadline, original_deadline }
    and offering.objection_to_extending(offer.scopes, previous.deadline, offer.deadline, today)
      is none
}

fn is_fair_outcome(
  previous: Offer,
  offer: Offer,
  request: Request,
  user_id: Str,
  by_photographer: Bool,
  today: Day,
) -> Bool {
  outcome = offer.outcome else return false
  previous.is_open(today) and previous == Offer { ..offer, outcome: none } and match outcome.cause {
    :accepted | :turned_down => offer.asked.client_id == user_id
    :retracted => by_photographer
    :declined | :withdrawn => request.closing?.outcome() == outcome
  }
}

// Days that have passed don't count, since another may have had those while the offer had lapsed.
spec fn State.has_no_rival(self, id: Str, offer: Offer, today: Day) -> Bool {
  every other_id: Text {
    if @offers.row(other_id) is some(other) and other.is_open(today) {
      other.request_id != offer.request_id or other_id == id
    }
  }
    and every scope in offer.scopes {
      every right: Right {
        not (scope.covers(right) and right.day >= today and @is_taken(right, offer.asked, today))
      }
    }
}

fn State.stands_alone(self, id: Str, offer: Offer, today: Day) -> Bool {
  claim result == @has_no_rival(id, offer, today)

  dealings = @dealings_in(offer.asked.picture_id)
  @open_offer_ids(offer.request_id, today).all(other_id => other_id == id)
    and offer.remaining(today)
      .all(scope => not dealings.blocks(Terms { ..offer.asked, scope }, today))
}
