// What the saved rows say about a single right. Nothing here runs, or uses an index: it's what the
// claims in ledger.stet, access.stet and the exports measure their answers against.
part of state

// A request only counts if it's saved under its own client, as the rules see to.
pub spec fn State.saved_request(self, id: Str) -> Request? {
  stored = try @requests.row(id)
  request = try stored.read(private_rows.read_as(stored.owner))
  if request.terms.client_id == stored.owner { request } else { none }
}

pub spec fn State.saved_license(self, id: Str) -> License? { @licenses.row(id) }

pub spec fn State.saved_offer(self, id: Str) -> Offer? { @offers.row(id) }

// Whether this right can't be granted or offered on these terms.
pub spec fn State.is_taken(self, right: Right, wanted: Terms, today: Day) -> Bool {
  @is_licensed(right, wanted) or @is_on_hold(right, wanted, today)
}

// Whether that's because of an open offer.
spec fn State.is_on_hold(self, right: Right, wanted: Terms, today: Day) -> Bool {
  any id: Text {
    @offers.row(id) is some(offer)
      and offer.holds(right, today)
      and offer.asked.picture_id == wanted.picture_id
      and offer.asked.client_id != wanted.client_id
      and (offer.asked.is_exclusive or wanted.is_exclusive)
  }
}

// Whether it's because of a license.
spec fn State.is_licensed(self, right: Right, wanted: Terms) -> Bool {
  any id: Text {
    @licenses.row(id) is some(license)
      and license.holds(right)
      and license.terms.picture_id == wanted.picture_id
      and license.terms.client_id != wanted.client_id
      and (license.terms.is_exclusive or wanted.is_exclusive)
  }
}

// Whether a license from this request was granted for the right, even if it has ended since.
pub spec fn State.was_granted(self, right: Right, request_id: Str) -> Bool {
  any id: Text {
    @licenses.row(id) is some(license)
      and license.request_id == request_id
      and license.terms.scope.covers(right)
  }
}

// Whether a license from this request still holds the right.
pub spec fn State.is_granted(self, right: Right, request_id: Str) -> Bool {
  any id: Text {
    @licenses.row(id) is some(license) and license.request_id == request_id and license.holds(right)
  }
}

pub spec fn State.is_under_offer(self, request_id: Str, today: Day) -> Bool {
  any id: Text {
    @offers.row(id) is some(offer) and offer.request_id == request_id and offer.is_open(today)
  }
}

// Whether an open offer from this request holds the right.
spec fn State.is_offered(self, right: Right, request_id: Str, today: Day) -> Bool {
  any id: Text {
    @offers.row(id) is some(offer) and offer.request_id == request_id and offer.holds(right, today)
  }
}

// The status of a right that hasn't been offered, granted, declined or withdrawn.
pub spec fn State.open_status(self, right: Right, wanted: Terms, today: Day) -> Status {
  if right.day < today { return :passed }
  if @is_taken(right, wanted, today) { :clash } else { :available }
}

pub spec fn State.due_status(
  self,
  right: Right,
  request_id: Str,
  request: Request,
  today: Day,
) -> Status {
  if @is_granted(right, request_id) { return :granted }
  if @was_granted(right, request_id) { return :ended }
  if request.closing is some(closing) {
    return if closing.is_declined { :declined } else { :withdrawn }
  }

  status = @open_status(right, request.terms, today)
  if status is :available and @is_offered(right, request_id, today) { :offered } else { status }
}

// Whether `found` makes up exactly the saved request, and gives each right its due status.
pub spec fn State.is_carving(self, found: [Piece], request_id: Str, today: Day) -> Bool {
  @saved_request(request_id) is some(request)
    and pieces.make_up(found, request.terms.scope)
    and every piece in found {
      every right: Right {
        if piece.scope.covers(right) {
          piece.status == @due_status(right, request_id, request, today)
        }
      }
    }
}

// The same, for a request that hasn't been made yet.
pub spec fn State.is_trial_carving(
  self,
  found: [Piece],
  user: User,
  wanted: Wanted,
  today: Day,
) -> Bool {
  Wanted { picture_id, is_exclusive, scope, .. } = wanted
  terms = Terms { picture_id, client_id: wanted.client_id else user.id, is_exclusive, scope }
  pieces.make_up(found, scope) and every piece in found {
    every right: Right {
      if piece.scope.covers(right) { piece.status == @open_status(right, terms, today) }
    }
  }
}

// Whether `taken` covers just the rights that others hold exclusively, by a license or an open
// offer, from today on.
pub spec fn State.is_calendar(
  self,
  taken: [Scope],
  user: User,
  picture_id: Str,
  today: Day,
) -> Bool {
  every right: Right {
    is_licensed = any id: Text {
      @licenses.row(id) is some(license)
        and license.holds(right)
        and license.terms.is_exclusive
        and license.terms.picture_id == picture_id
        and license.terms.client_id != user.id
    }

    is_on_hold = any id: Text {
      @offers.row(id) is some(offer)
        and offer.holds(right, today)
        and offer.asked.is_exclusive
        and offer.asked.picture_id == picture_id
        and offer.asked.client_id != user.id
    }

    taken.any(scope => scope.covers(right)) == (right.day >= today and (is_licensed or is_on_hold))
  }
}
