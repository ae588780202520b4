// Listing licenses, and ending one early.
import calls { Seen }
import time
import server/backend { Now, Staff, Tx, User }
import ../share/fees { Fee }
import ../share/rights { Day, Scope, day_of }
import ../share/stages { Standing }
import ../share/wording
import ./account
import ./licensing { Ending, License, Note }
import ./notices
import ./requests
import ./roles { Role }
import ./state { State }

// `scope` is as it was granted, and `in_force` is what's left of that after any ending.
pub data ListedLicense {
  key id: Text,
  request_id: Text,
  picture_id: Text,
  picture: Text,
  client: Text,
  is_exclusive: Bool,
  scope: Scope,
  in_force: Scope?,
  granted_at: Moment,
  fee: Fee?,  // for the whole offer that it came from, if it came from one
  ending: Ending?,
  standing: Standing,
}

pub fn listed(db: State, user: User, id: Str, today: Day) -> ListedLicense {
  license = db.license(user, id)
  ListedLicense {
    id,
    request_id: license.request_id,
    picture_id: license.terms.picture_id,
    picture: db.picture(user, license.terms.picture_id).title,
    client: account.name_of(db, license.terms.client_id),
    is_exclusive: license.terms.is_exclusive,
    scope: license.terms.scope,
    in_force: license.in_force(),
    granted_at: license.granted_at,
    fee: license.sale?.fee,
    ending: license.ending,
    standing: standing(license, today),
  }
}

fn standing(license: License, today: Day) -> Standing {
  period = license.in_force()?.period else return :canceled
  if today < period.first { return :upcoming }
  if today <= period.last { return :active }
  if license.ending is none { :expired } else { :ended }
}

// Those of the licenses that the user may see for which `is_wanted` is true.
pub fn listed_where(
  db: State,
  user: User,
  today: Day,
  is_wanted: fn(License) -> Bool,
) -> List<ListedLicense> {
  db.licenses_for(user)
    .filter(((_, license)) => is_wanted(license))
    .map(((id, _)) => listed(db, user, id, today))
}

export query list(user: User, db: State, now: Now) -> List<ListedLicense> {
  listed_where(db, user, day_of(now), _ => true)
}

// A license as the photographer saw it when she chose to end it.
pub data SeenLicense { key id: Text, in_force: Scope? }

// The holder loses `free_from` and every later day.
export mutation end(
  staff: Staff,
  edit db: State,
  edit tx: Tx,
  seen: Seen<SeenLicense>,
  free_from: time.Date,
  note: Note,
) {
  spec license_id = seen.value.id
  spec day = free_from.day_number()
  claim if succeeds {
    db.ends_only(old db, license_id, Ending { free_from: day, note, at: tx.now })
  }

  claim if succeeds { db.frees_only(old db, license_id, day) }

  // A license that's as she saw it can be ended from any day between today and its last.
  claim if (old db).saved_license(license_id) is some(license)
      and requests.can_list(old db, User.of_staff(staff), license.request_id)
      and license.in_force() returns in_force
      and User.of_staff(staff).role >= Role.photographer.rank() {
    succeeds
      == (in_force == seen.value.in_force
        and in_force is some(scope)
        and day_of(tx.now) <= day <= scope.period.last)
  }

  (user, id) = (User.of_staff(staff), seen.value.id)
  license = db.license(user, id)
  seen.check_unchanged(
    SeenLicense { id, in_force: license.in_force() },
    "This license's dates have changed since you saw them. Look again, and then decide.",
  )

  check_ending(license, free_from.day_number(), day_of(tx.now))
  db.end_license(id, Ending { free_from: free_from.day_number(), note, at: tx.now })
  notices.about(db, user, license.request_id).tell_of_ending(edit tx, db.license(user, id), note)
}

fn check_ending(license: License, free_from: Day, today: Day) {
  last = license.in_force()?.period.last
    else fail calls.invalid("This license has already been canceled.")
  if last < today { fail calls.invalid("This license is already over.") }
  if free_from < today {
    fail calls.invalid("That day has passed. Choose today or a later day.", field: "free_from")
  }

  if free_from > last {
    fail calls.invalid(
      "Choose a day up to {wording.date(last)}, when it ends anyway.",
      field: "free_from",
    )
  }
}
