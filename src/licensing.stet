// Requests, offers and licenses, and what stands in whose way. Nothing here reads the store or the
// clock. A right is "licensed" if a license has it, "on hold" if an open offer does, and "taken" in
// either case.
import ../share/fees { Fee }
import ../share/offering
import ../share/pieces { Layers, Piece, Status }
import ../share/rights { Day, Right, Scope, day_of }

pub type Note = Text where it.char_count() <= 2_000, "Keep this to 2,000 characters."

// Who wants or holds which rights to which picture.
pub data Terms { picture_id: Text, client_id: Text, is_exclusive: Bool, scope: Scope }

// Terms as the page sends them. Only the photographer names a client.
pub data Wanted { picture_id: Text, is_exclusive: Bool, scope: Scope, client_id: Text? = none }

// Whether `terms` say what this does, when it's sent by `user_id`.
pub spec fn Wanted.means(self, terms: Terms, user_id: Str) -> Bool {
  (terms.picture_id, terms.is_exclusive) == (@picture_id, @is_exclusive)
    and terms.client_id == (@client_id else user_id)
    and every right: Right { terms.scope.covers(right) == @scope.covers(right) }
}

// Anyone can join under any name, so `contact` has the email address that they've shown is theirs.
pub data Request {
  terms: Terms,
  contact: Text,
  note: Note,
  made_at: Moment,
  made_by: Text,  // the client, or the photographer on their behalf
  closing: Closing? = none,
}

// A request is closed when the photographer declines what's left of it, or its client withdraws it.
pub data Closing { is_declined: Bool, note: Note, at: Moment }

// `terms` stay as they were granted, even after an ending.
pub data License {
  terms: Terms,
  request_id: Text,
  granted_at: Moment,
  ending: Ending? = none,
  sale: Sale? = none,  // It's none if the license was granted outright.
}

// The offer that a license came from, and the one fee for all of that offer's licenses.
pub data Sale { offer_id: Text, fee: Fee }

pub data Ending { free_from: Day, note: Note, at: Moment }

pub spec fn License.holds(self, right: Right) -> Bool {
  @terms.scope.covers(right) and if @ending is some(ending) { right.day < ending.free_from }
}

// Returns what's left after any ending, which is none if it was ended before it began.
pub fn License.in_force(self) -> Scope? {
  claim every right: Right {
    (result is some(scope) and scope.covers(right)) == @holds(right)
  }

  if @ending is some(ending) { @terms.scope.before(ending.free_from) } else { @terms.scope }
}

// The harm that this app is here to prevent, in SPEC.md's words.
pub spec fn is_sold_twice(exclusive: License, other: License) -> Bool {
  exclusive.terms.is_exclusive
    and exclusive.terms.picture_id == other.terms.picture_id
    and exclusive.terms.client_id != other.terms.client_id
    and any right: Right { exclusive.holds(right) and other.holds(right) }
}

pub fn License.clashes_with(self, other: License) -> Bool {
  claim result == (is_sold_twice(self, other) or is_sold_twice(other, self))

  scope = @in_force() else return false
  other.blocks(Terms { ..@terms, scope })
}

// Whether only one of the two may hold any one right.
pub fn Terms.excludes(self, other: Terms) -> Bool {
  @picture_id == other.picture_id
    and @client_id != other.client_id
    and (@is_exclusive or other.is_exclusive)
}

pub fn License.blocks(self, wanted: Terms) -> Bool {
  @terms.excludes(wanted) and @in_force() is some(scope) and scope.overlaps(wanted.scope)
}

// `asked` is its request's terms, and `scopes` the pieces of those that are offered.
pub data Offer {
  request_id: Text,
  asked: Terms,
  scopes: List<Scope>,
  fee: Fee,
  deadline: Day,
  message: Note,
  made_at: Moment,
  outcome: Outcome? = none,
  original_deadline: Day? = none,  // It's none unless the offer has been extended.
}

pub fn Offer.extended_to(self, deadline: Day) -> Offer {
  Offer { ..self, deadline, original_deadline: @original_deadline else @deadline }
}

// A lapse isn't saved. It follows from the date, so it can't come late.
pub data Outcome { cause: Cause, at: Moment }

// The last two are what happened to its request.
pub type Cause = accepted | turned_down | retracted | declined | withdrawn

pub fn Closing.outcome(self) -> Outcome {
  Outcome { cause: if @is_declined { :declined } else { :withdrawn }, at: @at }
}

pub fn Offer.is_open(self, today: Day) -> Bool { @outcome is none and today <= @deadline }

// An offer's last open day. One that lapses is open to the end of that, so it sorts after any that
// was answered or retracted during the same day.
pub data OpenUntil { day: Day, is_to_midnight: Bool }

pub OpenUntil is Ordered

pub fn Offer.open_until(self) -> OpenUntil {
  outcome = @outcome else return OpenUntil { day: @deadline, is_to_midnight: true }
  OpenUntil { day: day_of(outcome.at), is_to_midnight: false }
}

pub spec fn Offer.holds(self, right: Right, today: Day) -> Bool {
  @outcome is none and today <= @deadline and any scope in @scopes { scope.covers(right) }
}

// What its client would get by accepting today.
pub fn Offer.remaining(self, today: Day) -> List<Scope> {
  claim every right: Right {
    result.any(part => part.covers(right))
      == (right.day >= today and @scopes.any(scope => scope.covers(right)))
  }

  offering.cut(@scopes, today, none)
}

pub fn Offer.blocks(self, wanted: Terms, today: Day) -> Bool {
  claim result
    == (@asked.excludes(wanted)
      and any right: Right { wanted.scope.covers(right) and @holds(right, today) })

  @is_open(today) and @asked.excludes(wanted) and @scopes.any(scope => scope.overlaps(wanted.scope))
}

// Whether any of `offers` keeps this one right from being granted or offered on these terms.
pub spec fn is_on_hold(right: Right, wanted: Terms, offers: [Offer], today: Day) -> Bool {
  any offer in offers {
    offer.holds(right, today)
      and offer.asked.picture_id == wanted.picture_id
      and offer.asked.client_id != wanted.client_id
      and (offer.asked.is_exclusive or wanted.is_exclusive)
  }
}

// The same, for `licenses`.
pub spec fn is_licensed(right: Right, wanted: Terms, licenses: [License]) -> Bool {
  any license in licenses {
    license.holds(right)
      and license.terms.picture_id == wanted.picture_id
      and license.terms.client_id != wanted.client_id
      and (license.terms.is_exclusive or wanted.is_exclusive)
  }
}

// What has happened to a request so far, with the licenses and offers that came from it.
pub data Progress {
  granted: List<License> = [],
  offers: List<Offer> = [],
  closing: Closing? = none,
}

// A picture's licenses and offers, whoever they're for.
pub data Dealings { licenses: List<License> = [], offers: List<Offer> = [] }

pub fn Dealings.blocks(self, wanted: Terms, today: Day) -> Bool {
  claim result == any right: Right {
    wanted.scope.covers(right)
      and (is_licensed(right, wanted, @licenses) or is_on_hold(right, wanted, @offers, today))
  }

  @licenses.any(license => license.blocks(wanted))
    or @offers.any(offer => offer.blocks(wanted, today))
}

// The status that each right of a request should have. `carve` is proved to agree with this.
pub spec fn due_status(
  right: Right,
  wanted: Terms,
  progress: Progress,
  dealings: Dealings,
  today: Day,
) -> Status {
  if any license in progress.granted { license.holds(right) } { return :granted }
  if any license in progress.granted { license.terms.scope.covers(right) } { return :ended }
  if progress.closing is some(closing) {
    return if closing.is_declined { :declined } else { :withdrawn }
  }

  if right.day < today { return :passed }
  if is_licensed(right, wanted, dealings.licenses) { return :clash }
  if is_on_hold(right, wanted, dealings.offers, today) { return :clash }
  if any offer in progress.offers { offer.holds(right, today) } { :offered } else { :available }
}

// Splits what's wanted into pieces. A piece has only a scope and a status, so it can't say who is
// in the way, or whether by a license or an offer.
pub fn carve(wanted: Terms, progress: Progress, dealings: Dealings, today: Day) -> List<Piece> {
  claim every right: Right {
    pieces.times_covered(result, right) == pieces.once_if(wanted.scope.covers(right))
  }

  claim every piece in result {
    every right: Right {
      if piece.scope.covers(right) {
        piece.status == due_status(right, wanted, progress, dealings, today)
      }
    }
  }

  layers_for(wanted, progress, dealings, today).carve(wanted.scope)
}

fn layers_for(wanted: Terms, progress: Progress, dealings: Dealings, today: Day) -> Layers {
  claim every right: Right {
    if wanted.scope.covers(right) {
      result.status_of(right) == due_status(right, wanted, progress, dealings, today)
    }
  }

  var layers = Layers(:available)
  if progress.closing is some(closing) {
    layers = Layers(if closing.is_declined { :declined } else { :withdrawn })
  } else {
    Dealings { licenses, offers } = dealings
    layers.lay(:offered, on_hold(progress.offers, today))
    layers.lay(:clash, on_hold(offers.filter(offer => offer.asked.excludes(wanted)), today))
    layers.lay(:clash, in_force(licenses.filter(license => license.terms.excludes(wanted))))
    if wanted.scope.before(today) is some(past) { layers.lay(:passed, [past]) }
  }

  layers.lay(:ended, progress.granted.map(license => license.terms.scope))
  layers.lay(:granted, in_force(progress.granted))
  layers
}

fn in_force(licenses: [License]) -> List<Scope> {
  claim every right: Right {
    result.any(scope => scope.covers(right)) == licenses.any(license => license.holds(right))
  }

  licenses.filter_map(license => license.in_force())
}

fn on_hold(offers: [Offer], today: Day) -> List<Scope> {
  claim every right: Right {
    result.any(scope => scope.covers(right)) == offers.any(offer => offer.holds(right, today))
  }

  offers.filter(offer => offer.is_open(today)).flat_map(offer => offer.scopes)
}

// The pieces say nothing about the dealings behind them but the status of each wanted right.
pub proof fn pieces_tell_only_statuses(
  wanted: Terms,
  today: Day,
  progress: Progress,
  dealings: Dealings,
  other_progress: Progress,
  other_dealings: Dealings,
) {
  require every right: Right {
    if wanted.scope.covers(right) {
      due_status(right, wanted, progress, dealings, today)
        == due_status(right, wanted, other_progress, other_dealings, today)
    }
  }

  claim if carve(wanted, progress, dealings, today) returns these
      and carve(wanted, other_progress, other_dealings, today) returns those {
    identical(these, those)
  }

  if layers_for(wanted, progress, dealings, today) returns one
      and layers_for(wanted, other_progress, other_dealings, today) returns other {
    pieces.carved_alike(one, other, wanted.scope)
  }
}
