// One license, and the requests that are waiting for its rights.
import server/backend { Now, User }
import ../share/rights { Day, day_of }
import ./licenses { ListedLicense }
import ./requests { ListedRequest }
import ./state { State }

// `waiting` is empty for a client, who can't see anyone else's requests. It goes by the rights as
// they were granted, so after an ending it still has the requests that were freed.
pub data LicensePage { license: ListedLicense, waiting: List<ListedRequest>, today: Day }

export query get(user: User, db: State, now: Now, id: Text) -> LicensePage {
  claim if succeeds { requests.are_true(result.waiting, db, day_of(now)) }

  (today, terms) = (day_of(now), db.license(user, id).terms)
  waiting = requests
    .waiting_where(db, user, today, other => other.excludes(terms))
    .filter(request => {
      request.pieces.any(
        piece => piece.status is :available | :offered | :clash
          and piece.scope.overlaps(terms.scope)
      )
    })

  LicensePage { license: licenses.listed(db, user, id, today), waiting, today }
}
