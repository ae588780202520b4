// The only code that writes licenses and offers.
part of state

fn State.licenses_of(self, picture_id: Str) -> List<License> {
  claim every id: Text {
    if @licenses.row(id) is some(license) and license.terms.picture_id == picture_id {
      result.has(license)
    }
  }

  claim every license in result {
    any id: Text { @licenses.row(id) == license }
  }

  @licenses.all_with_key(it => it.picture, picture_id).values()
}

fn State.licenses_from(self, request_id: Str) -> List<License> {
  claim every id: Text {
    if @licenses.row(id) is some(license) and license.request_id == request_id {
      result.has(license)
    }
  }

  claim every license in result {
    license.request_id == request_id and any id: Text { @licenses.row(id) == license }
  }

  @licenses.all_with_key(it => it.request, request_id).values()
}

// Those that have no outcome.
fn State.offers_of(self, picture_id: Str) -> List<Offer> {
  claim every id: Text {
    if @offers.row(id) is some(offer)
        and offer.asked.picture_id == picture_id
        and offer.outcome is none {
      result.has(offer)
    }
  }

  claim every offer in result {
    any id: Text { @offers.row(id) == offer }
  }

  @offers.all_with_key(it => it.picture, picture_id).values()
}

// Those that have no outcome.
fn State.offers_from(self, request_id: Str) -> List<Offer> {
  claim every id: Text {
    if @offers.row(id) is some(offer) and offer.request_id == request_id and offer.outcome is none {
      result.has(offer)
    }
  }

  claim every offer in result {
    offer.request_id == request_id and any id: Text { @offers.row(id) == offer }
  }

  @offers.all_with_key(it => it.request, request_id).values()
}

fn State.dealings_in(self, picture_id: Str) -> Dealings {
  Dealings { licenses: @licenses_of(picture_id), offers: @offers_of(picture_id) }
}

fn State.progress_of(self, request_id: Str, request: Request) -> Progress {
  Progress {
    granted: @licenses_from(request_id),
    offers: @offers_from(request_id),
    closing: request.closing,
  }
}

// Whether no saved license holds any right in `scope` in a way that rules out these terms.
spec fn State.has_room(self, terms: Terms, scope: Scope) -> Bool {
  every id: Text {
    if @licenses.row(id) is some(other) and other.terms.excludes(terms) {
      every right: Right { not (scope.covers(right) and other.holds(right)) }
    }
  }
}

fn State.carve(self, request_id: Str, request: Request, today: Day) -> List<Piece> {
  claim every piece in result {
    if piece.status is :available { @has_room(request.terms, piece.scope) }
  }

  claim pieces.make_up(result, request.terms.scope)
  claim every piece in result {
    every right: Right {
      if piece.scope.covers(right) {
        piece.status == @due_status(right, request_id, request, today)
      }
    }
  }

  progress = @progress_of(request_id, request)
  licensing.carve(request.terms, progress, @dealings_in(request.terms.picture_id), today)
}

// Makes a license of each available piece whose scope is in `chosen`. The request is carved here,
// in the change that saves them, so it doesn't matter how old the caller's idea of it is.
pub fn State.grant(
  edit self,
  edit tx: saved_state.Tx,
  request_id: Str,
  request: Request,
  chosen: [Scope],
) {
  claim if (old self).has_no_overlap() { @has_no_overlap() }
  claim @grants_only(old self, request_id, request, chosen, tx.now)
  claim every piece in (old self).carve(request_id, request, day_of(tx.now)) {
    if piece.status is :available and chosen.has(piece.scope) { @grants(old self, piece.scope) }
  }

  pieces = @carve(request_id, request, day_of(tx.now))
  prove every piece in pieces {
    if piece.status is :available {
      @is_available(piece.scope, request_id, request, day_of(tx.now))
    }
  } by {
    prove piece.scope.covers(piece.scope.first_right())
  }

  proof share_no_right(pieces, request.terms.scope)
  for done, piece in pieces {
    invariant every id: Text {
      if @new_license(old self, id) is some(license) {
        any i in 0..done { pieces[i].scope == license.terms.scope }
      }
    }

    invariant @grants_only(old self, request_id, request, chosen, tx.now)
    invariant every it in pieces[..done] {
      if it.status is :available and chosen.has(it.scope) { @grants(old self, it.scope) }
    }

    // Saving one piece takes no room from the others, since they're all for one client.
    invariant every it in pieces {
      if it.status is :available { @has_room(request.terms, it.scope) }
    }

    if piece.status is not :available or not chosen.has(piece.scope) { continue }
    @add_license(tx.new_id(), request_id, request.terms, piece.scope, tx.now)
  }
}

fn State.add_license(
  edit self,
  id: Str,
  request_id: Str,
  asked: Terms,
  scope: Scope,
  granted_at: Moment,
  sale: Sale? = none,
) {
  proved require @has_room(asked, scope)
  claim if (old self).has_no_overlap() { @has_no_overlap() }

  // A client's own license takes no room from their other pieces.
  claim every other: Scope {
    if (old self).has_room(asked, other) { @has_room(asked, other) }
  }

  @licenses.insert(id, License { terms: Terms { ..asked, scope }, request_id, granted_at, sale })
}

pub fn State.end_license(edit self, id: Str, ending: Ending) {
  _ = @licenses.update(id, license => { license.ending = ending })
}

pub fn State.has_open_offer(self, request_id: Str, today: Day) -> Bool {
  claim result == any id: Text {
    @offers.row(id) is some(offer) and offer.request_id == request_id and offer.is_open(today)
  }

  not @open_offer_ids(request_id, today).is_empty()
}

fn State.open_offer_ids(self, request_id: Str, today: Day) -> List<Text> {
  claim every id: Text {
    result.has(id)
      == (@offers.row(id) is some(offer)
        and offer.request_id == request_id
        and offer.is_open(today))
  }

  @offers
    .all_with_key(it => it.request, request_id)
    .keys()
    .filter(id => @offers.read(id, offer => offer.is_open(today)) == true)
}

pub fn State.add_offer(edit self, id: Str, offer: Offer) { @offers.insert(id, offer) }

pub fn State.end_offer(edit self, id: Str, outcome: Outcome) {
  _ = @offers.update(id, offer => { offer.outcome = outcome })
}

// Makes a license of what's left of each offered piece.
pub fn State.accept_offer(
  edit self,
  edit tx: saved_state.Tx,
  id: Str,
  offer: Offer,
  request: Request,
) {
  today = day_of(tx.now)

  // The hold sees to this, unless the offer lapsed and the clock has since been put back.
  if not is_intact(offer, request, @carve(offer.request_id, request, today), today) {
    fail calls.invalid("Some of these rights have gone. Ask the photographer for a new offer.")
  }

  @end_offer(id, Outcome { cause: :accepted, at: tx.now })
  sale = Sale { offer_id: id, fee: offer.fee }
  for scope in offer.remaining(today) {
    @add_license(tx.new_id(), offer.request_id, request.terms, scope, tx.now, sale)
  }
}

// Whether the request's pieces show all that's left of the offer as offered.
fn is_intact(offer: Offer, request: Request, pieces: [Piece], today: Day) -> Bool {
  request.closing is none and offer.asked == request.terms and offer.remaining(today).all(scope => {
    scope.is_within(request.terms.scope)
      and pieces.all(piece => piece.status is :offered or not piece.scope.overlaps(scope))
  })
}

// Declines or withdraws the request, which ends its open offer too.
pub fn State.close_request(edit self, id: Str, request: Request, closing: Closing) {
  @put_request(id, Request { ..request, closing })
  for offer_id in @open_offer_ids(id, day_of(closing.at)) {
    @end_offer(offer_id, closing.outcome())
  }
}
