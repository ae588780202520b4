// Proves that a client can count on accepting an open offer. Nothing here runs.
part of state

// Whether nothing that's on offer has gone elsewhere. That's true of a State with no offers, the
// passing of time keeps it true, and so does every change, as the end of `State.rules` proves.
pub spec fn State.can_honor_offers(self, today: Day) -> Bool {
  every id: Text {
    if @offers.row(id) is some(offer) and offer.is_open(today) { @can_honor(id, offer, today) }
  }
}

spec fn State.can_honor(self, id: Str, offer: Offer, today: Day) -> Bool {
  @saved_request(offer.request_id) is some(request)
    and request.closing is none
    and offer.asked == request.terms
    and @has_no_rival(id, offer, today)
    and every right: Right {
      if offer.holds(right, today) and right.day >= today {
        request.terms.scope.covers(right) and not @was_granted(right, offer.request_id)
      }
    }
}

pub proof fn offers_can_be_honored_at_first(current: State, today: Day) {
  require every id: Text { current.offers.row(id) is none }
  claim current.can_honor_offers(today)
}

pub proof fn offers_can_be_honored_later(current: State, today: Day, later: Day) {
  require current.can_honor_offers(today) and today <= later
  claim current.can_honor_offers(later)
}

proof fn accepting_honors_the_rest(
  before: State,
  after: State,
  id: Str,
  offer: Offer,
  now: Moment,
) {
  require before.can_honor_offers(day_of(now))
  require before.offers.row(id) == offer and offer.is_open(day_of(now))
  require after.accepts_only(before, id, offer, now)
  claim after.can_honor_offers(day_of(now))
}
