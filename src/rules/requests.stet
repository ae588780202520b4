// How the requests may change.
part of state

fn check_requests(before: State, after: State, edit tx: saved_state.Tx) {
  by_photographer = is_by_photographer(tx)

  fair_requests = after.requests.all_changes(before.requests, (_, old_row, new_row) => {
    stored = new_row else return false
    request = unsealed(stored) else return false
    if stored.owner != request.terms.client_id { return false }
    old_stored = old_row else return is_fair_request(request, tx.user_id, by_photographer)
    previous = unsealed(old_stored) else return false
    is_fair_closing(previous, request, tx.user_id, by_photographer)
  })

  kept_fair_requests = tx.keeps_rule(
    "a request is made by or for its client, and can then only be closed",
    fair_requests,
  )
  proved require kept_fair_requests

  only_approved = after.requests.all_changes(before.requests, (_, old_row, new_row) => {
    stored = new_row else return true
    old_row is not none or not before.applicants.has(stored.owner)
  })

  kept_only_approved =
    tx.keeps_rule("a request is added only for someone who has been approved", only_approved)
  proved require kept_only_approved

  within_allowance = after.requests.all_changes(before.requests, (_, old_row, _) => {
    old_row is not none or by_photographer or before.has_allowance(tx.user_id)
  })

  kept_within_allowance =
    tx.keeps_rule("a client adds a request only within their allowance", within_allowance)
  proved require kept_within_allowance

  none_left_open = after.requests.all_changes(before.requests, (id, old_row, _) => {
    old_row is none or not after.has_open_offer(id, day_of(tx.now))
  })

  kept_none_left_open = tx.keeps_rule("closing a request ends its open offer", none_left_open)
  proved require kept_none_left_open
}

fn is_fair_request(request: Request, user_id: Str, by_photographer: Bool) -> Bool {
  (request.terms.client_id == user_id or by_photographer)
    and request.made_by == user_id
    and request.closing is none
}

fn is_fair_closing(
  previous: Request,
  request: Request,
  user_id: Str,
  by_photographer: Bool,
) -> Bool {
  closing = request.closing else return false
  previous == Request { ..request, closing: none }
    and (if closing.is_declined { by_photographer } else { request.terms.client_id == user_id })
}
