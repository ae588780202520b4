// How the licenses may change, and that they never overlap.
part of state

fn check_licenses(before: State, after: State, edit tx: saved_state.Tx) {
  granted_or_accepted = after.licenses.all_changes(before.licenses, (_, old_row, new_row) => {
    if old_row is none and new_row is some(license) and license.sale is some(sale) {
      (id, today) = (sale.offer_id, day_of(tx.now))
      return before.offers.read(id, offer => is_sold_by(offer, license, today)) == true
        and after.offers.read(id, offer => offer.outcome?.cause == :accepted) == true
    }

    is_by_photographer(tx)
  })

  kept_granted_or_accepted = tx.keeps_rule(
    "only the photographer grants or ends a license, unless it comes from accepting an open offer",
    granted_or_accepted,
  )
  proved require kept_granted_or_accepted

  as_asked = after.licenses.all_changes(before.licenses, (_, old_row, new_row) => {
    license = new_row else return true
    if old_row is not none { return true }
    stored = after.requests.get(license.request_id) else return false
    request = unsealed(stored) else return false
    is_fair_grant(license, request, day_of(tx.now))
  })

  kept_as_asked =
    tx.keeps_rule("a license is granted within an open request, and for no past day", as_asked)
  proved require kept_as_asked

  holds_stand = after.licenses.all_changes(before.licenses, (_, old_row, new_row) => {
    license = new_row else return true
    old_row is not none or after.spares_open_offers(license, day_of(tx.now))
  })

  kept_holds_stand = tx.keeps_rule(
    "nothing is granted from a request with an open offer, or that clashes with one",
    holds_stand,
  )
  proved require kept_holds_stand

  only_shortened = after.licenses.all_changes(before.licenses, (_, old_row, new_row) => {
    previous = old_row else return true
    new_row is some(license) and is_fair_shortening(previous, license, day_of(tx.now))
  })

  kept_only_shortened =
    tx.keeps_rule("a license can only get shorter, and keeps its past days", only_shortened)
  proved require kept_only_shortened
}

// Whether the offer is open, and the license is what's left of one of its pieces, at its fee.
fn is_sold_by(offer: Offer, license: License, today: Day) -> Bool {
  scope = license.terms.scope
  offer.is_open(today)
    and license.request_id == offer.request_id
    and license.terms == Terms { ..offer.asked, scope }
    and license.sale?.fee == offer.fee
    and offer.remaining(today).has(scope)
}

fn is_fair_grant(license: License, request: Request, today: Day) -> Bool {
  scope = license.terms.scope
  request.closing is none
    and license.terms == Terms { ..request.terms, scope }
    and scope.is_within(request.terms.scope)
    and scope.period.first >= today
}

fn State.spares_open_offers(self, license: License, today: Day) -> Bool {
  claim result
    == ((license.sale is not none or not @is_under_offer(license.request_id, today))
      and @is_clear_of_holds(license.terms, today))

  (license.sale is not none or not @has_open_offer(license.request_id, today))
    and not @open_or_lapsed_offers_of(license.terms.picture_id)
      .any(offer => offer.blocks(license.terms, today))
}

fn is_fair_shortening(previous: License, license: License, today: Day) -> Bool {
  ending = license.ending else return false
  license == License { ..previous, ending }
    and ending.free_from >= today
    and (if previous.ending is some(earlier) { ending.free_from < earlier.free_from } else { true })
}

// ## Overlaps

fn check_overlaps(before: State, after: State, edit checks: saved_state.Checks) {
  never_overlap = after.licenses.all_changes(before.licenses, (_, _, new_row) => {
    license = new_row else return true
    after.has_nothing_against(license)
  })

  checks.guard_rule("an exclusive license never overlaps another client's", never_overlap)

  // A start goes from an empty State to any rows at all. The prover can't follow the guard above
  // that far, so this one tests them with a function that's proved to mean the rule.
  starts_fair = before.licenses.size() > 0 or after.has_only_fair_licenses()
  checks.guard_rule("no two saved licenses overlap", starts_fair)
}

// The first rule in SPEC.md, for every pair of licenses that's saved.
spec fn State.has_no_overlap(self) -> Bool {
  every id: Text {
    every other_id: Text {
      if @licenses.row(id) is some(license) and @licenses.row(other_id) is some(other) {
        not licensing.is_sold_twice(license, other)
      }
    }
  }
}

fn State.has_nothing_against(self, license: License) -> Bool {
  claim result == every id: Text {
    if @licenses.row(id) is some(other) {
      not licensing.is_sold_twice(license, other) and not licensing.is_sold_twice(other, license)
    }
  }

  not @licenses_of(license.terms.picture_id).any(other => license.clashes_with(other))
}

fn State.has_only_fair_licenses(self) -> Bool {
  claim result == @has_no_overlap()

  @licenses.all().values().all(license => @has_nothing_against(license))
}

pub proof fn new_state_has_no_overlap() { claim State {}.has_no_overlap() }
