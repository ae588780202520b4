// One picture, and what has become of its rights.
import server/backend { Now, User }
import ../share/rights { Day, Scope, day_of }
import ./licenses { ListedLicense }
import ./offers { ListedOffer }
import ./pictures { ListedPicture }
import ./requests { ListedRequest }
import ./state { State }

pub data PicturePage {
  picture: ListedPicture,
  licenses: List<ListedLicense>,  // those in force or upcoming that the user may see
  offers: List<ListedOffer>,      // the open ones that the user may see

  // What others hold exclusively, with nothing to say who, or whether by a license or an offer.
  // It's none while the user awaits approval.
  taken: List<Scope>?,

  waiting: List<ListedRequest>,
  today: Day,  // The date on a client's device may differ.
}

export query get(user: User, db: State, now: Now, id: Text) -> PicturePage {
  claim if succeeds { requests.are_true(result.waiting, db, day_of(now)) }
  claim if succeeds { (result.taken is not none) == db.may_deal(user) }
  claim if succeeds and result.taken is some(taken) { db.is_calendar(taken, user, id, day_of(now)) }

  today = day_of(now)
  of_picture = licenses.listed_where(db, user, today, license => license.terms.picture_id == id)
  PicturePage {
    picture: pictures.listed(id, db.picture(user, id)),
    licenses: of_picture.filter(license => license.standing.is_current),
    offers: offers.listed_where(db, user, today, offer => {
      offer.asked.picture_id == id and offer.is_open(today)
    }),
    taken: db.taken_by_others(user, id, today),
    waiting: requests.waiting_where(db, user, today, terms => terms.picture_id == id),
    today,
  }
}
