// The rules that every change has to follow, whichever mutation, job or sign-up made it. If one is
// broken, nothing is saved. NOTES.md has them in a user's words.
part of state

pub State is saved_state.Stored {
  keeps_members = true
  keeps_jobs = true
  keeps_files = true
  staff_role = Role.photographer.rank()

  fn rules(before: State, after: State, edit tx: saved_state.Tx) {
    State {
      names,
      applicants,
      last_join_notice: _,
      disabled,
      pictures,
      requests,
      licenses,
      offers,
    } = after

    by_photographer = tx.role >= Role.photographer.rank()

    only_own_name = names.all_changes(before.names, (member_id, _, _) => member_id == tx.user_id)
    kept_names =
      tx.keeps_rule("only the photographer names someone else", only_own_name or by_photographer)
    proved require kept_names

    // Every account is named in the change that adds it, so a first name means a new account.
    joiners_wait = names.all_changes(before.names, (member_id, old_name, _) => {
      old_name is not none or by_photographer or applicants.has(member_id)
    })

    kept_joiners_wait = tx.keeps_rule("whoever joins by themselves awaits approval", joiners_wait)
    proved require kept_joiners_wait

    her_approvals = applicants.all_changes(before.applicants, (member_id, old_row, _) => {
      if old_row is none { not before.names.has(member_id) } else { by_photographer }
    })

    kept_her_approvals = tx.keeps_rule(
      "only the photographer approves someone, and it isn't taken back",
      her_approvals,
    )
    proved require kept_her_approvals

    is_true_copy = disabled.all_changes(before.disabled, (member_id, _, row) => {
      (row is not none) == (tx.members.get(member_id)?.disabled == true)
    })

    kept_true_copy =
      tx.keeps_rule("the copy of who is disabled changes only to match the accounts", is_true_copy)
    proved require kept_true_copy

    her_pictures = pictures.all_changes(before.pictures, (_, _, picture) => {
      by_photographer and picture is not none
    })

    kept_pictures =
      tx.keeps_rule("only the photographer changes a picture, and none is removed", her_pictures)
    proved require kept_pictures

    titles_differ = pictures.all_changes(before.pictures, (id, old_row, new_row) => {
      picture = new_row else return true
      namesakes = pictures.all_with_key(it => it.title, title_key(picture.title)).keys()
      old_row?.title == picture.title or namesakes.all(other_id => other_id == id)
    })

    kept_titles_differ =
      tx.keeps_rule("a picture is never given a title that another has", titles_differ)
    proved require kept_titles_differ

    fair_requests = requests.all_changes(before.requests, (_, old_row, new_row) => {
      stored = new_row else return false
      request = stored.read(private_rows.read_as(stored.owner)) else return false
      if stored.owner != request.terms.client_id { return false }
      old_stored = old_row else return may_make(request, tx.user_id, by_photographer)
      previous = old_stored.read(private_rows.read_as(stored.owner)) else return false
      may_close(previous, request, tx.user_id, by_photographer)
    })

    kept_fair_requests = tx.keeps_rule(
      "a request is made by or for its client, and can then only be closed",
      fair_requests,
    )
    proved require kept_fair_requests

    only_approved = requests.all_changes(before.requests, (_, old_row, new_row) => {
      stored = new_row else return true
      old_row is not none or not before.applicants.has(stored.owner)
    })

    kept_only_approved =
      tx.keeps_rule("a request is added only for someone who has been approved", only_approved)
    proved require kept_only_approved

    within_allowance = requests.all_changes(before.requests, (_, old_row, _) => {
      old_row is not none or by_photographer or before.has_allowance(tx.user_id)
    })

    kept_within_allowance =
      tx.keeps_rule("a client adds a request only within their allowance", within_allowance)
    proved require kept_within_allowance

    only_hers = licenses.all_changes(before.licenses, (_, old_row, new_row) => {
      if old_row is none and new_row is some(license) and license.sale is some(sale) {
        (id, today) = (sale.offer_id, day_of(tx.now))
        return before.offers.read(id, offer => is_sold_by(offer, license, today)) == true
          and offers.read(id, offer => offer.outcome?.cause == :accepted) == true
      }

      by_photographer
    })

    kept_only_hers = tx.keeps_rule(
      "only the photographer grants or ends a license, unless it comes from accepting an open offer",
      only_hers,
    )
    proved require kept_only_hers

    as_asked = licenses.all_changes(before.licenses, (_, old_row, new_row) => {
      license = new_row else return true
      if old_row is not none { return true }
      stored = requests.get(license.request_id) else return false
      request = stored.read(private_rows.read_as(stored.owner)) else return false
      may_grant(license, request, day_of(tx.now))
    })

    kept_as_asked =
      tx.keeps_rule("a license is granted within an open request, and for no past day", as_asked)
    proved require kept_as_asked

    only_shortened = licenses.all_changes(before.licenses, (_, old_row, new_row) => {
      previous = old_row else return true
      new_row is some(license) and may_shorten(previous, license, day_of(tx.now))
    })

    kept_only_shortened =
      tx.keeps_rule("a license can only get shorter, and keeps its past days", only_shortened)
    proved require kept_only_shortened

    fair_offers = offers.all_changes(before.offers, (_, old_row, new_row) => {
      offer = new_row else return false
      stored = requests.get(offer.request_id) else return false
      request = stored.read(private_rows.read_as(stored.owner)) else return false
      may_open = by_photographer and not disabled.has(offer.asked.client_id)
      previous = old_row else return may_open and may_offer(offer, request, day_of(tx.now))
      may_end(previous, offer, request, tx.user_id, by_photographer, day_of(tx.now))
        or (may_open and may_extend(previous, offer, request, day_of(tx.now)))
    })

    kept_fair_offers = tx.keeps_rule(
      "the photographer makes an offer within an open request, and it can then only be extended by her, or ended",
      fair_offers,
    )
    proved require kept_fair_offers

    terms_stand = offers.all_changes(before.offers, (_, old_row, new_row) => {
      previous = old_row else return true
      offer = new_row else return false
      (offer.asked, offer.fee, offer.message) == (previous.asked, previous.fee, previous.message)
        and offer.scopes == previous.scopes
        and (offer.deadline == previous.deadline
          or (by_photographer and offer.deadline > previous.deadline))
    })

    kept_terms_stand = tx.keeps_rule(
      "an offer keeps its rights, fee and message, and its deadline only moves later, by her",
      terms_stand,
    )
    proved require kept_terms_stand

    offers_are_free = offers.all_changes(before.offers, (id, old_row, new_row) => {
      offer = new_row else return true
      is_ending = old_row is not none and offer.outcome is not none
      is_ending or after.stands_alone(id, offer, day_of(tx.now))
    })

    kept_offers_are_free = tx.keeps_rule(
      "a new or extended offer clashes with nothing, and is its request's only open one",
      offers_are_free,
    )
    proved require kept_offers_are_free

    none_left_open = requests.all_changes(before.requests, (id, old_row, _) => {
      old_row is none or not after.has_open_offer(id, day_of(tx.now))
    })

    kept_none_left_open = tx.keeps_rule("closing a request ends its open offer", none_left_open)
    proved require kept_none_left_open

    holds_stand = licenses.all_changes(before.licenses, (_, old_row, new_row) => {
      license = new_row else return true
      old_row is not none or after.spares_open_offers(license, day_of(tx.now))
    })

    kept_holds_stand = tx.keeps_rule(
      "nothing is granted from a request with an open offer, or that clashes with one",
      holds_stand,
    )
    proved require kept_holds_stand

    // No mutation even tries to save an overlap. The guard in `invariants` is a second defense.
    if not tx.skips_proof {
      proved require if before.has_no_overlap() { after.has_no_overlap() }

      // Nor does any leave an open offer that its client couldn't accept.
      proved require if before.can_honor_offers(day_of(tx.now)) {
        after.can_honor_offers(day_of(tx.now))
      }
    }
  }

  // A new release also tests these on all the rows that it starts with.
  fn invariants(before: State, after: State, edit checks: saved_state.Checks) {
    never_overlap = after.licenses.all_changes(before.licenses, (_, _, new_row) => {
      license = new_row else return true
      after.has_nothing_against(license)
    })

    checks.guard_rule("an exclusive license never overlaps another client's", never_overlap)

    // A start goes from an empty State to any rows at all. The prover can't follow the guard above
    // that far, so this one tests them with a function that's proved to mean the rule.
    starts_fair = before.licenses.size() > 0 or after.has_only_fair_licenses()
    checks.guard_rule("no two saved licenses overlap", starts_fair)
  }
}

// The brief's first rule, for every pair of licenses that's saved.
spec fn State.has_no_overlap(self) -> Bool {
  every id: Text {
    every other_id: Text {
      if @licenses.row(id) is some(license) and @licenses.row(other_id) is some(other) {
        not licensing.is_sold_twice(license, other)
      }
    }
  }
}

fn State.has_nothing_against(self, license: License) -> Bool {
  claim result == every id: Text {
    if @licenses.row(id) is some(other) {
      not licensing.is_sold_twice(license, other) and not licensing.is_sold_twice(other, license)
    }
  }

  not @licenses_of(license.terms.picture_id).any(other => license.clashes_with(other))
}

fn State.has_only_fair_licenses(self) -> Bool {
  claim result == @has_no_overlap()

  @licenses.all().values().all(license => @has_nothing_against(license))
}

pub proof fn new_state_has_no_overlap() { claim State {}.has_no_overlap() }

// The ticket's promise, from the client's side: nothing that's on offer has gone elsewhere. It's
// true of a State with no offers, every change keeps it, and so does the passing of time.
pub spec fn State.can_honor_offers(self, today: Day) -> Bool {
  every id: Text {
    if @offers.row(id) is some(offer) and offer.is_open(today) { @can_honor(id, offer, today) }
  }
}

spec fn State.can_honor(self, id: Str, offer: Offer, today: Day) -> Bool {
  @saved_request(offer.request_id) is some(request)
    and request.closing is none
    and offer.asked == request.terms
    and @has_no_rival(id, offer, today)
    and every right: Right {
      if offer.holds(right, today) and right.day >= today {
        request.terms.scope.covers(right) and not @was_granted(right, offer.request_id)
      }
    }
}

pub proof fn offers_can_be_honored_at_first(current: State, today: Day) {
  require every id: Text { current.offers.row(id) is none }
  claim current.can_honor_offers(today)
}

pub proof fn offers_can_be_honored_later(current: State, today: Day, later: Day) {
  require current.can_honor_offers(today) and today <= later
  claim current.can_honor_offers(later)
}

proof fn accepting_honors_the_rest(
  before: State,
  after: State,
  id: Str,
  offer: Offer,
  now: Moment,
) {
  require before.can_honor_offers(day_of(now))
  require before.offers.row(id) == offer and offer.is_open(day_of(now))
  require after.accepts_only(before, id, offer, now)
  claim after.can_honor_offers(day_of(now))
}

fn may_make(request: Request, user_id: Str, by_photographer: Bool) -> Bool {
  (request.terms.client_id == user_id or by_photographer)
    and request.made_by == user_id
    and request.closing is none
}

fn may_close(previous: Request, request: Request, user_id: Str, by_photographer: Bool) -> Bool {
  closing = request.closing else return false
  previous == Request { ..request, closing: none }
    and (if closing.is_declined { by_photographer } else { request.terms.client_id == user_id })
}

fn may_grant(license: License, request: Request, today: Day) -> Bool {
  scope = license.terms.scope
  request.closing is none
    and license.terms == Terms { ..request.terms, scope }
    and scope.is_within(request.terms.scope)
    and scope.period.first >= today
}

fn may_offer(offer: Offer, request: Request, today: Day) -> Bool {
  request.closing is none
    and offer.outcome is none
    and offer.original_deadline is none
    and offer.asked == request.terms
    and offer.scopes.all(
      scope => scope.is_within(request.terms.scope) and scope.period.first >= today
    )
    and offering.objection(offer.scopes, offer.deadline, today) is none
}

fn may_extend(previous: Offer, offer: Offer, request: Request, today: Day) -> Bool {
  original_deadline = previous.original_deadline else previous.deadline
  request.closing is none
    and previous.outcome is none
    and offer == Offer { ..previous, deadline: offer.deadline, original_deadline }
    and offering.objection_to_extending(offer.scopes, previous.deadline, offer.deadline, today)
      is none
}

fn may_end(
  previous: Offer,
  offer: Offer,
  request: Request,
  user_id: Str,
  by_photographer: Bool,
  today: Day,
) -> Bool {
  outcome = offer.outcome else return false
  previous.is_open(today) and previous == Offer { ..offer, outcome: none } and match outcome.cause {
    :accepted | :turned_down => offer.asked.client_id == user_id
    :retracted => by_photographer
    :declined | :withdrawn => request.closing?.outcome() == outcome
  }
}

// Whether the offer is open, and the license is what's left of one of its pieces, at its fee.
fn is_sold_by(offer: Offer, license: License, today: Day) -> Bool {
  scope = license.terms.scope
  offer.is_open(today)
    and license.request_id == offer.request_id
    and license.terms == Terms { ..offer.asked, scope }
    and license.sale?.fee == offer.fee
    and offer.remaining(today).has(scope)
}

// Days that have passed don't count, since another may have had those while the offer had lapsed.
spec fn State.has_no_rival(self, id: Str, offer: Offer, today: Day) -> Bool {
  every other_id: Text {
    if @offers.row(other_id) is some(other) and other.is_open(today) {
      other.request_id != offer.request_id or other_id == id
    }
  }
    and every scope in offer.scopes {
      every right: Right {
        not (scope.covers(right) and right.day >= today and @is_taken(right, offer.asked, today))
      }
    }
}

fn State.stands_alone(self, id: Str, offer: Offer, today: Day) -> Bool {
  claim result == @has_no_rival(id, offer, today)

  dealings = @dealings_in(offer.asked.picture_id)
  @open_offer_ids(offer.request_id, today).all(other_id => other_id == id)
    and offer.remaining(today)
      .all(scope => not dealings.blocks(Terms { ..offer.asked, scope }, today))
}

fn State.spares_open_offers(self, license: License, today: Day) -> Bool {
  claim result
    == ((license.sale is not none or not @is_under_offer(license.request_id, today))
      and @is_unheld(license.terms, today))

  (license.sale is not none or not @has_open_offer(license.request_id, today))
    and not @offers_of(license.terms.picture_id).any(offer => offer.blocks(license.terms, today))
}

fn may_shorten(previous: License, license: License, today: Day) -> Bool {
  ending = license.ending else return false
  license == License { ..previous, ending }
    and ending.free_from >= today
    and (if previous.ending is some(earlier) { ending.free_from < earlier.free_from } else { true })
}
