// Proves that the lists which the pages are made of are the same in two States that look alike.
part of privacy

proof fn same_request_row(one: State, other: State, user: User, id: Str, today: Day) {
  require one.looks_like(other, user, today)
  claim requests.can_list(one, user, id) == requests.can_list(other, user, id)
  claim if requests.listed(one, user, id, today) returns this
      and requests.listed(other, user, id, today) returns that {
    identical(this, that)
  }

  state.same_request(one, other, user, id, today)
  state.same_pieces(one, other, user, id, today)
}

proof fn same_request_rows(
  one: State,
  other: State,
  user: User,
  rows: [(Text, Request)],
  today: Day,
) {
  require one.looks_like(other, user, today)
  require every row in rows { one.may_see_request(user, row.0) }
  claim if outcome(() => requests.all_listed(one, user, rows, today)) returns this
      and outcome(() => requests.all_listed(other, user, rows, today)) returns that {
    identical(this, that)
  }

  prove every row in rows {
    other.may_see_request(user, row.0)
      and requests.can_list(one, user, row.0) == requests.can_list(other, user, row.0)
      and if requests.listed(one, user, row.0, today) returns this
          and requests.listed(other, user, row.0, today) returns that {
            identical(this, that)
          }
  } by {
    same_request_row(one, other, user, row.0, today)
  }
}

proof fn same_waiting(
  one: State,
  other: State,
  user: User,
  today: Day,
  is_wanted: fn(Terms) -> Bool,
) {
  require one.looks_like(other, user, today)
  claim if outcome(() => requests.waiting_where(one, user, today, is_wanted)) returns this
      and outcome(() => requests.waiting_where(other, user, today, is_wanted)) returns that {
    identical(this, that)
  }

  state.same_open_requests(one, other, user, today)
  if one.open_requests_for(user) returns rows {
    same_request_rows(
      one,
      other,
      user,
      rows.filter(((_, request)) => is_wanted(request.terms)),
      today,
    )
  }
}

proof fn same_license_rows(
  one: State,
  other: State,
  user: User,
  today: Day,
  is_wanted: fn(License) -> Bool,
) {
  require one.looks_like(other, user, today)
  claim if outcome(() => licenses.listed_where(one, user, today, is_wanted)) returns this
      and outcome(() => licenses.listed_where(other, user, today, is_wanted)) returns that {
    identical(this, that)
  }

  state.same_licenses(one, other, user, today)
  prove every id: Text {
    if outcome(() => licenses.listed(one, user, id, today)) returns this
        and outcome(() => licenses.listed(other, user, id, today)) returns that {
      identical(this, that)
    }
  }
}

proof fn same_offer_rows(
  one: State,
  other: State,
  user: User,
  today: Day,
  is_wanted: fn(Offer) -> Bool,
) {
  require one.looks_like(other, user, today)
  claim if outcome(() => offers.listed_where(one, user, today, is_wanted)) returns this
      and outcome(() => offers.listed_where(other, user, today, is_wanted)) returns that {
    identical(this, that)
  }

  state.same_offers(one, other, user, today)
}

proof fn same_answerable(one: State, other: State, user: User, id: Str, today: Day) {
  require one.looks_like(other, user, today)
  claim if outcome(() => offers.awaiting_answer(one, user, id, today)) returns this
      and outcome(() => offers.awaiting_answer(other, user, id, today)) returns that {
    identical(this, that)
  }

  claim if offers.awaiting_answer(one, user, id, today) returns found {
    one.still_offers(found.0, found.1, today) == other.still_offers(found.0, found.1, today)
  }

  state.same_offer(one, other, user, id, today)
  if one.saved_offer(id) is some(offer) {
    state.same_request(one, other, user, offer.request_id, today)
    state.same_statuses(one, other, user, offer.request_id, today)
  }
}

proof fn same_rivals(
  one: State,
  other: State,
  user: User,
  terms: Terms,
  pieces: [Piece],
  today: Day,
) {
  require one.looks_like(other, user, today)
  claim if outcome(() => request_page.rivals(one, user, terms, pieces, today)) returns this
      and outcome(() => request_page.rivals(other, user, terms, pieces, today)) returns that {
    identical(this, that)
  }

  same_waiting(one, other, user, today, rival => rival.excludes(terms))
}
