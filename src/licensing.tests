import ../share/pieces { SmallScope }
import ../share/rights
import ../share/samples { day, french_ads }

pub fn terms_of(client_id: Str, is_exclusive: Bool, wanted: Scope) -> Terms {
  Terms { picture_id: "fog", client_id, is_exclusive, scope: wanted }
}

pub fn license_for(terms: Terms, free_from: Day? = none) -> License {
  at = Moment.epoch()
  ending = free_from.map(from => Ending { free_from: from, note: "", at })
  License { terms, request_id: terms.client_id, granted_at: at, ending }
}

// An offer of all that's asked.
pub fn offer_for(asked: Terms, deadline: Str) -> Offer {
  Offer {
    request_id: asked.client_id,
    asked,
    scopes: [asked.scope],
    fee: Fee { amount: 80, currency: :usd },
    deadline: day(deadline),
    message: "",
    made_at: Moment.epoch(),
  }
}

// Each piece's number of days and its status, on March 1.
fn runs(
  wanted: Terms,
  licenses: [License],
  progress: Progress = Progress {},
  offers: [Offer] = [],
) -> List<(Int, Status)> {
  carve(wanted, progress, Dealings { licenses, offers }, day("2027-03-01"))
    .map(piece => (piece.scope.period.days(), piece.status))
}

test "two clients clash unless both share" {
  (is_held_exclusively, is_wanted_exclusively) = (each(true, false), each(true, false))
  held = license_for(terms_of("ann", is_held_exclusively, french_ads("2027-03-01", "2027-03-10")))
  found =
    runs(terms_of("bo", is_wanted_exclusively, french_ads("2027-03-01", "2027-03-31")), [held])
  if is_held_exclusively or is_wanted_exclusively {
    expect found == [(10, :clash), (21, :available)]
  } else {
    expect found == [(31, :available)]
  }
}

test "a client's own license isn't in their way, and nor is one for another picture" {
  wanted = terms_of("ann", true, french_ads("2027-03-01", "2027-03-31"))
  elsewhere = Terms { ..wanted, client_id: "bo", picture_id: "dunes" }
  expect runs(wanted, [license_for(wanted), license_for(elsewhere)]) == [(31, :available)]
}

test "an ended license is in the way only until the day that it's free from" {
  (held, wanted) = (
    terms_of("ann", true, french_ads("2027-03-05", "2027-03-31")),
    terms_of("bo", false, french_ads("2027-03-01", "2027-03-31")),
  )
  expect runs(wanted, [license_for(held, day("2027-03-06"))])
    == [(4, :available), (1, :clash), (26, :available)]
  expect runs(wanted, [license_for(held, day("2027-03-05"))]) == [(31, :available)]
}

test "days that have passed are refused, and today isn't" {
  expect runs(terms_of("bo", true, french_ads("2027-02-27", "2027-03-01")), [])
    == [(2, :passed), (1, :available)]
}

test "what was granted stays so when the rest is declined, and what was ended isn't offered again" {
  wanted = terms_of("bo", true, french_ads("2027-03-01", "2027-03-31"))
  granted = [
    license_for(terms_of("bo", true, french_ads("2027-03-01", "2027-03-20")), day("2027-03-06")),
  ]
  expect runs(wanted, granted, Progress { granted })
    == [(5, :granted), (15, :ended), (11, :available)]

  closing = Closing { is_declined: true, note: "", at: Moment.epoch() }
  expect runs(wanted, granted, Progress { granted, closing })
    == [(5, :granted), (15, :ended), (11, :declined)]
}

test "an open offer is in another client's way just as a license would be, and never in its own" {
  held = terms_of(each("ann", "bo"), each(true, false), french_ads("2027-03-05", "2027-03-10"))
  wanted = terms_of("bo", each(true, false), french_ads("2027-03-01", "2027-03-31"))
  expect runs(wanted, [], offers: [offer_for(held, "2027-03-01")])
    == runs(wanted, [license_for(held)])
}

test "an offer that has lapsed or has any outcome is in nobody's way" {
  held = terms_of("ann", true, french_ads("2027-03-05", "2027-03-10"))
  outcome = Outcome { cause: each(Cause.all), at: Moment.epoch() }
  offers = [offer_for(held, "2027-02-28"), Offer { ..offer_for(held, "2027-03-08"), outcome }]
  wanted = terms_of("bo", true, french_ads("2027-03-01", "2027-03-31"))
  expect runs(wanted, [], offers: offers) == [(31, :available)]
  expect runs(held, [], Progress { offers }) == [(6, :available)]
}

test "in its own request an open offer's rights are offered, apart from days that have passed" {
  wanted = terms_of("bo", true, french_ads("2027-02-27", "2027-03-31"))
  offers = [offer_for(terms_of("bo", true, french_ads("2027-02-27", "2027-03-10")), "2027-03-01")]
  expect runs(wanted, [], Progress { offers }, offers)
    == [(2, :passed), (10, :offered), (21, :available)]
}

type Client = ann | bo | cy
data SmallTerms { client: Client, is_exclusive: Bool, small: SmallScope }

// The model keeps a list of who holds each right, and knows nothing of scopes or pieces.
test "granting each request's free pieces in turn matches a day-by-day model" (
  asked: List<SmallTerms>,
) {
  var licenses = List<License>(), holders = Map<Right, List<(Client, Bool)>>()
  for SmallTerms { client, is_exclusive, small } in asked {
    wanted = terms_of(client.name, is_exclusive, small.scope())
    found = carve(wanted, Progress {}, Dealings { licenses }, 0)
    for right in rights_in(wanted.scope) {
      edit held_by = holders.get_or_insert(right, [])
      is_free = held_by.all(((other, is_sole)) => other == client or not (is_sole or is_exclusive))
      expect found.filter(piece => piece.scope.covers(right)).map(piece => piece.status)
        == [if is_free { Status.available } else { Status.clash }]
      if is_free { held_by.push((client, is_exclusive)) }
    }

    expect found.sum(piece => rights_in(piece.scope).size) == rights_in(wanted.scope).size
    for piece in found {
      if piece.status is :available {
        licenses.push(license_for(Terms { ..wanted, scope: piece.scope }))
      }
    }
  }
}

fn rights_in(whole: Scope) -> Set<Right> {
  var found = Set<Right>()
  for territory in whole.territories {
    for use in whole.uses {
      for number in whole.period.first..=whole.period.last {
        _ = found.add(Right { territory, use, day: number })
      }
    }
  }

  found
}
