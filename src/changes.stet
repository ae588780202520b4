// What each decision does to the saved rows, for the claims in ledger.stet and on the mutations.
// Nothing here runs.
part of state

// ## Granting

// The license under `id`, if `before` didn't have it.
spec fn State.new_license(self, before: State, id: Str) -> License? {
  if before.licenses.row(id) is none { @licenses.row(id) } else { none }
}

// Whether all that differs from `before` is new licenses, each for a scope in `chosen`. They're on
// the request's own terms, hold only rights that were available to it, and hold none twice.
pub spec fn State.grants_only(
  self,
  before: State,
  request_id: Str,
  request: Request,
  chosen: [Scope],
  now: Moment,
) -> Bool {
  identical(self, State { ..before, licenses: @licenses })
    and @adds_no_right_twice(before)
    and every id: Text {
      if @new_license(before, id) is some(license) {
        scope = license.terms.scope
        chosen.has(scope)
          and license
            == License { terms: Terms { ..request.terms, scope }, request_id, granted_at: now }
          and before.is_available(scope, request_id, request, day_of(now))
      } else {
        @licenses.row(id) == before.licenses.row(id)
      }
    }
}

pub spec fn State.is_available(
  self,
  scope: Scope,
  request_id: Str,
  request: Request,
  today: Day,
) -> Bool {
  request.closing is none
    and scope.is_within(request.terms.scope)
    and scope.period.first >= today
    and every right: Right {
      if scope.covers(right) { @due_status(right, request_id, request, today) is :available }
    }
}

spec fn State.adds_no_right_twice(self, before: State) -> Bool {
  every id: Text {
    every other_id: Text {
      if id != other_id
          and @new_license(before, id) is some(license)
          and @new_license(before, other_id) is some(other) {
        every right: Right { not (license.holds(right) and other.holds(right)) }
      }
    }
  }
}

// Whether there's a license for just this scope, which `before` didn't have.
pub spec fn State.grants(self, before: State, scope: Scope) -> Bool {
  any id: Text { @new_license(before, id)?.terms.scope == scope }
}

// ## Offers

// Whether all that differs from `before` is that this offer is saved under `id`.
spec fn State.saves_only_offer(self, before: State, id: Str, offer: Offer) -> Bool {
  identical(self, State { ..before, offers: @offers })
    and @offers.differs_only_at(before.offers, id)
    and @offers.row(id) == offer
}

// Whether no license that's new since `before` clashes with an open offer.
pub spec fn State.spares_holds(self, before: State, today: Day) -> Bool {
  every id: Text {
    if @new_license(before, id) is some(license) { @is_clear_of_holds(license.terms, today) }
  }
}

spec fn State.is_clear_of_holds(self, terms: Terms, today: Day) -> Bool {
  every right: Right {
    not (terms.scope.covers(right) and @is_on_hold(right, terms, today))
  }
}

// Whether the offer is of available rights, from a request that has no other open one, to a client
// who isn't disabled.
pub spec fn State.may_hold(self, offer: Offer, today: Day) -> Bool {
  @saved_request(offer.request_id) is some(request)
    and request.closing is none
    and offer.asked == request.terms
    and offer.outcome is none
    and @disabled.row(request.terms.client_id) is none
    and not @is_under_offer(offer.request_id, today)
    and every scope in offer.scopes { @is_available(scope, offer.request_id, request, today) }
}

pub spec fn State.still_offers(self, offer: Offer, request: Request, today: Day) -> Bool {
  @shows_offer_as(:offered, offer, request, today)
}

// Whether all that's left of the offer has this status in its request.
spec fn State.shows_offer_as(
  self,
  status: Status,
  offer: Offer,
  request: Request,
  today: Day,
) -> Bool {
  request.closing is none
    and offer.asked == request.terms
    and every scope in offer.remaining(today) {
      scope.is_within(request.terms.scope) and every right: Right {
        if scope.covers(right) {
          @due_status(right, offer.request_id, request, today) == status
        }
      }
    }
}

pub spec fn State.offers_only(self, before: State, id: Str, offer: Offer) -> Bool {
  before.offers.row(id) is none and offer.outcome is none and @saves_only_offer(before, id, offer)
}

// Whether all that differs from `before` is that this offer has a later deadline, and keeps the one
// that it was made with.
pub spec fn State.extends_only(self, before: State, id: Str, deadline: Day) -> Bool {
  before.offers.row(id) is some(offer)
    and offer.deadline < deadline
    and @saves_only_offer(before, id, Offer {
      ..offer,
      deadline,
      original_deadline: offer.original_deadline else offer.deadline,
    })
}

// Whether no other offer from its request is open, and all that's left of this one is still held
// for it, or is available if it has lapsed.
pub spec fn State.may_go_on_holding(
  self,
  id: Str,
  offer: Offer,
  request: Request,
  today: Day,
) -> Bool {
  @shows_offer_as(
    if today <= offer.deadline { :offered } else { :available },
    offer,
    request,
    today,
  )
    and every other_id: Text {
      if @offers.row(other_id) is some(other) and other.is_open(today) {
        other.request_id != offer.request_id or other_id == id
      }
    }
}

pub spec fn State.ends_offer_only(self, before: State, id: Str, outcome: Outcome) -> Bool {
  before.offers.row(id) is some(offer)
    and offer.is_open(day_of(outcome.at))
    and @saves_only_offer(before, id, Offer { ..offer, outcome })
}

// Whether all that differs from `before` is that this offer is accepted, and new licenses on its
// terms and at its fee. Between them, those hold just its rights that haven't passed.
pub spec fn State.accepts_only(self, before: State, id: Str, offer: Offer, now: Moment) -> Bool {
  identical(self, State { ..before, offers: @offers, licenses: @licenses })
    and @offers.differs_only_at(before.offers, id)
    and @offers.row(id) == Offer { ..offer, outcome: Outcome { cause: :accepted, at: now } }
    and @sells_only(before, id, offer, now)
    and every right: Right {
      (any license_id: Text {
        @new_license(before, license_id) is some(license) and license.holds(right)
      }) == (offer.holds(right, day_of(now)) and right.day >= day_of(now))
    }
}

spec fn State.sells_only(self, before: State, id: Str, offer: Offer, now: Moment) -> Bool {
  every license_id: Text {
    if @new_license(before, license_id) is some(license) {
      scope = license.terms.scope
      offer.remaining(day_of(now)).has(scope)
        and license == License {
          terms: Terms { ..offer.asked, scope },
          request_id: offer.request_id,
          granted_at: now,
          sale: Sale { offer_id: id, fee: offer.fee },
        }
    } else {
      @licenses.row(license_id) == before.licenses.row(license_id)
    }
  }
}

// ## Ending

// Whether all that differs from `before` is that this license has this ending.
pub spec fn State.ends_only(self, before: State, id: Str, ending: Ending) -> Bool {
  identical(self, State { ..before, licenses: @licenses })
    and @licenses.differs_only_at(before.licenses, id)
    and before.licenses.row(id) is some(license)
    and @licenses.row(id) == License { ..license, ending }
}

// The same change as any request sees it, on any day. A clash becomes available just when it's from
// `free_from` on and no other license or open offer is in its way. Apart from that, only the
// license's own request notices, and only on those days.
pub spec fn State.frees_only(self, before: State, id: Str, free_from: Day) -> Bool {
  every request_id: Text {
    every today: Day {
      every right: Right {
        if before.saved_request(request_id) is some(request) {
          is_lost = right.day >= free_from
            and before.licenses.row(id) is some(license)
            and license.holds(right)
          status = @due_status(right, request_id, request, today)
          match before.due_status(right, request_id, request, today) {
            :clash if is_lost and before.is_only_obstacle(id, right, request.terms, today) => status
              == if @is_offered(right, request_id, today) { :offered } else { :available }
            :granted if is_lost and before.licenses.row(id)?.request_id == request_id =>
              status is :ended | :granted
            earlier => status == earlier
          }
        }
      }
    }
  }
}

spec fn State.is_only_obstacle(self, id: Str, right: Right, wanted: Terms, today: Day) -> Bool {
  not @is_on_hold(right, wanted, today) and every other_id: Text {
    if @licenses.row(other_id) is some(other) and licensing.is_licensed(right, wanted, [other]) {
      other_id == id
    }
  }
}

// ## Requests

// Whether all that differs from `before`, apart from offers, is that this request is saved under
// `id`.
spec fn State.saves_only(self, before: State, id: Str, request: Request) -> Bool {
  identical(self, State { ..before, requests: @requests, offers: @offers })
    and @requests.differs_only_at(before.requests, id)
    and @saved_request(id) == request
}

pub spec fn State.makes_only(self, before: State, id: Str, request: Request) -> Bool {
  before.requests.row(id) is none
    and request.closing is none
    and @saves_only(before, id, request)
    and identical(@offers, before.offers)
}

// The request's open offer ends with it, and no other offer changes.
pub spec fn State.closes_only(self, before: State, id: Str, closing: Closing) -> Bool {
  before.saved_request(id) is some(request)
    and request.closing is none
    and @saves_only(before, id, Request { ..request, closing })
    and every offer_id: Text {
      if before.offers.row(offer_id) is some(offer)
          and offer.request_id == id
          and offer.is_open(day_of(closing.at)) {
        @offers.row(offer_id) == Offer { ..offer, outcome: closing.outcome() }
      } else {
        @offers.row(offer_id) == before.offers.row(offer_id)
      }
    }
}

// ## People

// Whether all that differs from `before` is whether this one account is approved or disabled. So
// every request, offer and license is as it was, and no right has been freed.
pub spec fn State.changes_only_standing(self, before: State, member_id: Str) -> Bool {
  identical(self, State { ..before, applicants: @applicants, disabled: @disabled })
    and @applicants.differs_only_at(before.applicants, member_id)
    and @disabled.differs_only_at(before.disabled, member_id)
}
