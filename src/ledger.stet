// The only code that writes licenses and offers.
part of state

fn State.licenses_of(self, picture_id: Str) -> List<License> {
  claim every id: Text {
    if @licenses.row(id) is some(license) and license.terms.picture_id == picture_id {
      result.has(license)
    }
  }

  claim every license in result {
    any id: Text { @licenses.row(id) == license }
  }

  @licenses.all_with_key(it => it.picture, picture_id).values()
}

fn State.licenses_from(self, request_id: Str) -> List<License> {
  claim every id: Text {
    if @licenses.row(id) is some(license) and license.request_id == request_id {
      result.has(license)
    }
  }

  claim every license in result {
    license.request_id == request_id and any id: Text { @licenses.row(id) == license }
  }

  @licenses.all_with_key(it => it.request, request_id).values()
}

fn State.open_or_lapsed_offers_of(self, picture_id: Str) -> List<Offer> {
  claim every id: Text {
    if @offers.row(id) is some(offer)
        and offer.asked.picture_id == picture_id
        and offer.outcome is none {
      result.has(offer)
    }
  }

  claim every offer in result {
    any id: Text { @offers.row(id) == offer }
  }

  @offers.all_with_key(it => it.picture, picture_id).values()
}

fn State.open_or_lapsed_offers_from(self, request_id: Str) -> List<Offer> {
  claim every id: Text {
    if @offers.row(id) is some(offer) and offer.request_id == request_id and offer.outcome is none {
      result.has(offer)
    }
  }

  claim every offer in result {
    offer.request_id == request_id and any id: Text { @offers.row(id) == offer }
  }

  @offers.all_with_key(it => it.request, request_id).values()
}

fn State.dealings_in(self, picture_id: Str) -> Dealings {
  Dealings { licenses: @licenses_of(picture_id), offers: @open_or_lapsed_offers_of(picture_id) }
}

fn State.progress_of(self, request_id: Str, request: Request) -> Progress {
  Progress {
    granted: @licenses_from(request_id),
    offers: @open_or_lapsed_offers_from(request_id),
    closing: request.closing,
  }
}

// Whether no saved license holds any right in `scope` in a way that rules out these terms.
spec fn State.has_room(self, terms: Terms, scope: Scope) -> Bool {
  every id: Text {
    if @licenses.row(id) is some(other) and other.terms.excludes(terms) {
      every right: Right { not (scope.covers(right) and other.holds(right)) }
    }
  }
}

fn State.carve(self, request_id: Str, request: Request, today: Day) -> List<Piece> {
  claim every piece in result {
    if piece.status is :available { @has_room(request.terms, piece.scope) }
  }

  claim pieces.make_up(result, request.terms.scope)
  claim every piece in result {
    every right: Right {
      if piece.scope.covers(right) {
        piece.status == @due_status(right, request_id, request, today)
      }
    }
  }

  progress = @progress_of(request_id, request)
  licensing.carve(request.terms, progress, @dealings_in(request.terms.picture_id), today)
}

// Makes a license of each available piece whose scope is in `chosen`. The request is carved here,
// in the change that saves them, so it doesn't matter how old the caller's idea of it is.
pub fn State.grant(
  edit self,
  edit tx: saved_state.Tx,
  request_id: Str,
  request: Request,
  chosen: [Scope],
) {
  claim if (old self).has_no_overlap() { @has_no_overlap() }
  claim @grants_only(old self, request_id, request, chosen, tx.now)
  claim @spares_holds(old self, day_of(tx.now))
  claim every piece in (old self).carve(request_id, request, day_of(tx.now)) {
    if piece.status is :available and chosen.has(piece.scope) { @grants(old self, piece.scope) }
  }

  pieces = @carve(request_id, request, day_of(tx.now))
  prove every piece in pieces {
    if piece.status is :available {
      @is_available(piece.scope, request_id, request, day_of(tx.now))
    }
  } by {
    prove piece.scope.covers(piece.scope.first_right())
  }

  proof share_no_right(pieces, request.terms.scope)
  for done, piece in pieces {
    invariant every id: Text {
      if @new_license(old self, id) is some(license) {
        any i in 0..done { pieces[i].scope == license.terms.scope }
      }
    }

    invariant @grants_only(old self, request_id, request, chosen, tx.now)
    invariant every it in pieces[..done] {
      if it.status is :available and chosen.has(it.scope) { @grants(old self, it.scope) }
    }

    // Saving one piece takes no room from the others, since they're all for one client.
    invariant every it in pieces {
      if it.status is :available { @has_room(request.terms, it.scope) }
    }

    if piece.status is not :available or not chosen.has(piece.scope) { continue }
    @add_license(tx.new_id(), request_id, request.terms, piece.scope, tx.now)
  }
}

fn State.add_license(
  edit self,
  id: Str,
  request_id: Str,
  asked: Terms,
  scope: Scope,
  granted_at: Moment,
  sale: Sale? = none,
) {
  proved require @has_room(asked, scope)
  claim if (old self).has_no_overlap() { @has_no_overlap() }

  // A client's own license takes no room from their other pieces.
  claim every other: Scope {
    if (old self).has_room(asked, other) { @has_room(asked, other) }
  }

  @licenses.insert(id, License { terms: Terms { ..asked, scope }, request_id, granted_at, sale })
}

pub fn State.end_license(edit self, id: Str, ending: Ending) {
  _ = @licenses.update(id, license => { license.ending = ending })
}

pub fn State.has_open_offer(self, request_id: Str, today: Day) -> Bool {
  claim result == @is_under_offer(request_id, today)

  not @open_offer_ids(request_id, today).is_empty()
}

fn State.open_offer_ids(self, request_id: Str, today: Day) -> List<Text> {
  claim every id: Text {
    result.has(id)
      == (@offers.row(id) is some(offer)
        and offer.request_id == request_id
        and offer.is_open(today))
  }

  @offers
    .all_with_key(it => it.request, request_id)
    .keys()
    .filter(id => @offers.read(id, offer => offer.is_open(today)) == true)
}

pub fn State.add_offer(edit self, id: Str, offer: Offer) {
  spec today = day_of(offer.made_at)
  proved require @may_hold(offer, today)
  claim @offers_only(old self, id, offer) and @has_no_rival(id, offer, today)
  claim if (old self).can_honor_offers(today) { @can_honor_offers(today) }

  @offers.insert(id, offer)
}

// A lapsed offer has held nothing since its deadline, so anything may have happened to its request
// and its rights.
pub fn State.extend_offer(
  edit self,
  id: Str,
  offer: Offer,
  request: Request,
  deadline: Day,
  today: Day,
) {
  proved require @offers.row(id) == offer
    and offer.outcome is none
    and @saved_request(offer.request_id) == request
    and offer.deadline < deadline
    and today <= deadline
  claim succeeds == (old self).may_go_on_holding(id, offer, request, today)
  claim if succeeds {
    @extends_only(old self, id, deadline) and @has_no_rival(id, offer, today)
  }

  claim if succeeds and (old self).can_honor_offers(today) { @can_honor_offers(today) }

  if request.closing is not none {
    fail calls.invalid("This request has been declined or withdrawn, so it takes no more offers.")
  }

  if @open_offer_ids(offer.request_id, today).any(other_id => other_id != id) {
    fail calls.invalid("This request has another open offer. Retract that before you extend this.")
  }

  status: Status = if offer.is_open(today) { :offered } else { :available }
  if not @is_intact(offer, request, today, status) {
    fail calls.invalid(
      "Some of this offer's rights have been granted or offered since it lapsed. Make a new offer of what's left."
    )
  }

  @offers.put(id, offer.extended_to(deadline))
}

pub fn State.end_offer(edit self, id: Str, outcome: Outcome) {
  _ = @offers.update(id, offer => { offer.outcome = outcome })
}

// Makes a license of what's left of each offered piece.
pub fn State.accept_offer(
  edit self,
  edit tx: saved_state.Tx,
  id: Str,
  offer: Offer,
  request: Request,
) {
  spec day = day_of((old tx).now)
  proved require @offers.row(id) == offer
    and offer.is_open(day_of(tx.now))
    and @saved_request(offer.request_id) == request
  claim if (old self).has_no_overlap() { @has_no_overlap() }
  claim if succeeds { @accepts_only(old self, id, offer, tx.now) }

  claim if succeeds { @spares_holds(old self, day) }
  claim succeeds == (old self).still_offers(offer, request, day)
  claim if fails refusal { identical(refusal, rights_have_gone()) }

  claim if (old self).can_honor_offers(day) { succeeds and @can_honor_offers(day) }

  // The hold sees to this, unless the offer lapsed and the clock has since been put back.
  today = day_of(tx.now)
  if not @is_intact(offer, request, today, :offered) { fail rights_have_gone() }

  @sell(edit tx, id, offer)
  @end_offer(id, Outcome { cause: :accepted, at: tx.now })
  prove @accepts_only(old self, id, offer, tx.now)
  proof if (old self).can_honor_offers(today) {
    accepting_honors_the_rest(old self, self, id, offer, tx.now)
  }
}

pub fn rights_have_gone() -> calls.CallError {
  calls.invalid("Some of these rights have gone. Ask the photographer for a new offer.")
}

fn State.is_intact(self, offer: Offer, request: Request, today: Day, status: Status) -> Bool {
  claim result == @shows_offer_as(status, offer, request, today)

  pieces = @carve(offer.request_id, request, today)
  prove every right: Right {
    if request.terms.scope.covers(right) { pieces.any(piece => piece.scope.covers(right)) }
  }

  request.closing is none and offer.asked == request.terms and offer.remaining(today).all(scope => {
    scope.is_within(request.terms.scope)
      and pieces.all(piece => piece.status == status or not piece.scope.overlaps(scope))
  })
}

fn State.sell(edit self, edit tx: saved_state.Tx, id: Str, offer: Offer) {
  proved require every scope in offer.remaining(day_of(tx.now)) { @has_room(offer.asked, scope) }
  claim if (old self).has_no_overlap() { @has_no_overlap() }
  claim identical(self, State { ..old self, licenses: @licenses })
  claim @sells_only(old self, id, offer, tx.now)
  claim every scope in offer.remaining(day_of(tx.now)) { @grants(old self, scope) }

  (scopes, sale) = (offer.remaining(day_of(tx.now)), Sale { offer_id: id, fee: offer.fee })
  for done, scope in scopes {
    invariant @sells_only(old self, id, offer, tx.now)
    invariant every it in scopes[..done] { @grants(old self, it) }
    invariant every it in scopes { @has_room(offer.asked, it) }

    @add_license(tx.new_id(), offer.request_id, offer.asked, scope, tx.now, sale)
  }
}

// Declines or withdraws the request, which ends its open offer too.
pub fn State.close_request(edit self, id: Str, request: Request, closing: Closing) {
  proved require @saved_request(id) == request and request.closing is none
  claim @closes_only(old self, id, closing)

  ids = @open_offer_ids(id, day_of(closing.at))
  for done, offer_id in ids {
    invariant identical(self, State { ..old self, offers: @offers })
    invariant every other_id: Text {
      if ids[..done].has(other_id) and (old self).offers.row(other_id) is some(offer) {
        @offers.row(other_id) == Offer { ..offer, outcome: closing.outcome() }
      } else {
        @offers.row(other_id) == (old self).offers.row(other_id)
      }
    }

    @end_offer(offer_id, closing.outcome())
  }

  @put_request(id, Request { ..request, closing })
}
