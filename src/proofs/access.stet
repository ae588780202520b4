// Proves that each function in access.stet gives a client the same in any two States that look
// alike to them. privacy.stet builds on these.
part of state

pub proof fn same_request(one: State, other: State, user: User, id: Str, today: Day) {
  require one.looks_like(other, user, today)
  claim one.may_see_request(user, id) == other.may_see_request(user, id)
  claim if one.may_see_request(user, id) {
    identical(one.saved_request(id), other.saved_request(id))
  }
}

pub proof fn same_requests(one: State, other: State, user: User, today: Day) {
  require one.looks_like(other, user, today)
  claim if one.requests_for(user) returns these and other.requests_for(user) returns those {
    identical(these, those)
  }

  if one.request_rows(user) returns these and other.request_rows(user) returns those {
    same_members_sorted(these, those, (a, b) => a.0 < b.0)
  }
}

pub proof fn same_open_requests(one: State, other: State, user: User, today: Day) {
  require one.looks_like(other, user, today)
  claim if one.open_requests_for(user) returns these
      and other.open_requests_for(user) returns those {
    identical(these, those)
  }

  same_requests(one, other, user, today)
}

pub proof fn same_licenses(one: State, other: State, user: User, today: Day) {
  require one.looks_like(other, user, today)
  claim if one.licenses_for(user) returns these and other.licenses_for(user) returns those {
    identical(these, those)
  }

  if one.licenses_for(user) returns these and other.licenses_for(user) returns those {
    same_members_sorted(these, those, (a, b) => a.0 < b.0)
  }
}

pub proof fn same_offers(one: State, other: State, user: User, today: Day) {
  require one.looks_like(other, user, today)
  claim if one.offers_for(user) returns these and other.offers_for(user) returns those {
    identical(these, those)
  }

  if one.offers_for(user) returns these and other.offers_for(user) returns those {
    same_members_sorted(these, those, (a, b) => a.0 < b.0)
  }
}

pub proof fn same_offer(one: State, other: State, user: User, id: Str, today: Day) {
  require one.looks_like(other, user, today)
  claim one.may_see_offer(user, id) == other.may_see_offer(user, id)
  claim if one.may_see_offer(user, id) { identical(one.saved_offer(id), other.saved_offer(id)) }
}

pub proof fn same_statuses(one: State, other: State, user: User, id: Str, today: Day) {
  require one.looks_like(other, user, today)
  claim if one.may_see_request(user, id) and one.saved_request(id) is some(request) {
    every right: Right {
      one.due_status(right, id, request, today) == other.due_status(right, id, request, today)
    }
  }
}

pub proof fn same_allowance(one: State, other: State, user: User, today: Day) {
  require one.looks_like(other, user, today) and one.may_deal(user)
  claim if one.may_add_request(user) returns this and other.may_add_request(user) returns that {
    this == that
  }

  same_licenses(one, other, user, today)
  if one.request_rows(user) returns these and other.request_rows(user) returns those {
    same_members_sorted(these, those, (a, b) => a.0 < b.0)
  }
}

pub proof fn same_pieces(one: State, other: State, user: User, id: Str, today: Day) {
  require one.looks_like(other, user, today)
  claim if one.pieces(user, id, today) returns these
      and other.pieces(user, id, today) returns those {
    identical(these, those)
  }

  same_statuses(one, other, user, id, today)
  if one.may_see_request(user, id)
      and one.saved_request(id) is some(request)
      and one.progress_of(id, request) returns progress
      and other.progress_of(id, request) returns other_progress
      and one.dealings_in(request.terms.picture_id) returns dealings
      and other.dealings_in(request.terms.picture_id) returns other_dealings {
    licensing.pieces_tell_only_statuses(
      request.terms, today, progress, dealings, other_progress, other_dealings,
    )
  }
}

pub proof fn same_trial_carving(one: State, other: State, user: User, wanted: Wanted, today: Day) {
  require one.looks_like(other, user, today)
  claim if one.trial_pieces(user, wanted, today) returns these
      and other.trial_pieces(user, wanted, today) returns those {
    identical(these, those)
  }

  if one.terms_for(user, wanted) returns terms { same_new_pieces(one, other, user, terms, today) }
}

pub proof fn same_calendar(one: State, other: State, user: User, picture_id: Str, today: Day) {
  require one.looks_like(other, user, today)
  claim if one.taken_by_others(user, picture_id, today) returns these
      and other.taken_by_others(user, picture_id, today) returns those {
    identical(these, those)
  }

  if one.may_deal(user) and rights.everything_from(today) returns scope {
    same_new_pieces(
      one,
      other,
      user,
      Terms { picture_id, client_id: user.id, is_exclusive: false, scope },
      today,
    )
  }
}

proof fn same_new_pieces(one: State, other: State, user: User, terms: Terms, today: Day) {
  require one.looks_like(other, user, today) and one.may_deal(user) and terms.client_id == user.id
  claim if one.dealings_in(terms.picture_id) returns dealings
      and other.dealings_in(terms.picture_id) returns other_dealings
      and licensing.carve(terms, Progress {}, dealings, today) returns these
      and licensing.carve(terms, Progress {}, other_dealings, today) returns those {
    identical(these, those)
  }

  if one.dealings_in(terms.picture_id) returns dealings
      and other.dealings_in(terms.picture_id) returns other_dealings {
    licensing.pieces_tell_only_statuses(
      terms,
      today,
      Progress {},
      dealings,
      Progress {},
      other_dealings,
    )
  }
}

// If a license isn't the client's, giving it to anyone else makes a State that looks the same to
// them.
pub proof fn holder_is_unseen(
  one: State,
  other: State,
  user: User,
  id: Str,
  license: License,
  holder_id: Text,
  today: Day,
) {
  require user.role < Role.photographer.rank()
  require one.licenses.row(id) == license
    and one.license_of(user, id) is none
    and holder_id != user.id
  require other.licenses.row(id)
    == License { ..license, terms: Terms { ..license.terms, client_id: holder_id } }
  require other.licenses.differs_only_at(one.licenses, id)
    and identical(other, State { ..one, licenses: other.licenses })
  claim one.looks_like(other, user, today)
}

// To any other client, a State looks the same before and after an open offer is accepted, so they
// can't tell a hold from a license.
pub proof fn hold_looks_like_licenses(
  offered: State,
  sold: State,
  user: User,
  id: Str,
  offer: Offer,
  now: Moment,
) {
  require user.role < Role.photographer.rank()
  require offered.offers.row(id) == offer and offered.offer_of(user, id) is none
  require sold.accepts_only(offered, id, offer, now)
  claim offered.looks_like(sold, user, day_of(now))
}

// To someone who awaits approval, a State looks the same whatever its requests, offers and
// licenses are.
pub proof fn stranger_sees_no_dealings(one: State, other: State, user: User, today: Day) {
  require user.role < Role.photographer.rank() and one.applicants.row(user.id) is not none
  require identical(other, State {
    ..one,
    requests: other.requests,
    licenses: other.licenses,
    offers: other.offers,
  })

  claim one.looks_like(other, user, today)
}
