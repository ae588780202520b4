// What needs the photographer's attention. Like every query, it has only rows that the user may
// see.
import server/backend { Now, User }
import ../share/rights { Day, day_of }
import ./licenses { ListedLicense }
import ./licensing { Offer }
import ./offers { ListedOffer }
import ./requests { ListedRequest }
import ./state { State }

pub data Desk {
  ready: List<ListedRequest>,  // These have an available piece. The oldest is first.
  blocked: List<ListedRequest>,
  // by request id, the deadline of its most recently open offer, if that has lapsed
  lapses: Map<Text, Day>,
  offers: List<ListedOffer>,  // the open ones, whose requests are in neither list, by deadline
  licenses_in_force: Int,
  ending_soon: List<ListedLicense>,  // These end within 30 days. The soonest is first.
  awaiting_approval: Int,
}

export query get(user: User, db: State, now: Now) -> Desk {
  claim if succeeds {
    requests.are_true(result.ready + result.blocked, db, day_of(now))
  }

  today = day_of(now)
  waiting = requests.waiting_where(db, user, today, _ => true)
  in_force = licenses.listed_where(db, user, today, license => {
    license.in_force() is some(scope) and scope.period.has(today)
  })

  Desk {
    ready: waiting.filter(request => request.stage.is_ready()),
    blocked: waiting.filter(
      request => not request.stage.is_ready() and request.stage is not :offered
    ),
    lapses: lapses(waiting, db.offers_for(user), today),
    offers: offers
      .listed_where(db, user, today, offer => offer.is_open(today))
      .sorted_by(offer => offer.deadline),
    licenses_in_force: in_force.size,
    ending_soon: in_force.filter(license => last_day(license) - today <= 30).sorted_by(last_day),
    awaiting_approval: db.count_awaiting_approval(user),
  }
}

// Goes through the offers in the order in which they stopped being open, with those that still are
// at the end. A request has only one open at a time, so each offer overrules the earlier ones from
// its request, and the one that was open most recently has the last word. The order in which they
// were made wouldn't do, since an extension can reopen an older one.
fn lapses(waiting: [ListedRequest], made: [(Text, Offer)], today: Day) -> Map<Text, Day> {
  waiting_ids = Set.of(waiting.map(request => request.id))
  var found = Map<Text, Day>()
  for (_, offer) in made.sorted_by(row => row.1.open_until()) {
    if waiting_ids.has(offer.request_id) and offers.standing(offer, today) is :lapsed {
      found[offer.request_id] = offer.deadline
    } else {
      _ = found.swap_remove(offer.request_id)
    }
  }

  found
}

fn last_day(license: ListedLicense) -> Int {
  license.in_force?.period.last else panic("the desk has only licenses that are in force")
}
