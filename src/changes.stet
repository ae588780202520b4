// What a grant and an ending each do to the saved rows, for the claims in ledger.stet and on the
// two mutations. Nothing here runs.
part of state

// ## Granting

// The license under `id`, if `before` didn't have it.
spec fn State.new_license(self, before: State, id: Str) -> License? {
  if before.licenses.row(id) is none { @licenses.row(id) } else { none }
}

// Whether all that differs from `before` is new licenses, each for a scope in `chosen`. They're on
// the request's own terms, hold only rights that were available to it, and hold none twice.
pub spec fn State.grants_only(
  self,
  before: State,
  request_id: Str,
  request: Request,
  chosen: [Scope],
  now: Moment,
) -> Bool {
  identical(self, State { ..before, licenses: @licenses })
    and @adds_no_right_twice(before)
    and every id: Text {
      if @new_license(before, id) is some(license) {
        scope = license.terms.scope
        chosen.has(scope)
          and license
            == License { terms: Terms { ..request.terms, scope }, request_id, granted_at: now }
          and before.is_available(scope, request_id, request, day_of(now))
      } else {
        @licenses.row(id) == before.licenses.row(id)
      }
    }
}

spec fn State.is_available(
  self,
  scope: Scope,
  request_id: Str,
  request: Request,
  today: Day,
) -> Bool {
  every right: Right {
    if scope.covers(right) {
      request.terms.scope.covers(right)
        and @due_status(right, request_id, request, today) is :available
    }
  }
}

spec fn State.adds_no_right_twice(self, before: State) -> Bool {
  every id: Text {
    every other_id: Text {
      if id != other_id
          and @new_license(before, id) is some(license)
          and @new_license(before, other_id) is some(other) {
        every right: Right { not (license.holds(right) and other.holds(right)) }
      }
    }
  }
}

// Whether there's a license for just this scope, which `before` didn't have.
pub spec fn State.grants(self, before: State, scope: Scope) -> Bool {
  any id: Text { @new_license(before, id)?.terms.scope == scope }
}
