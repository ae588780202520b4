// What an offer may be. The page shows her the result with these, and the server goes by them.
import ./rights { Day, Right, Scope }
import ./wording

// The most days ahead that a deadline can be.
pub const longest_hold = 60

// Cuts each scope to the days that are given, and drops it if nothing is left.
pub fn cut(scopes: [Scope], first: Day?, last: Day?) -> List<Scope> {
  claim every right: Right {
    result.any(part => part.covers(right))
      == (scopes.any(scope => scope.covers(right))
        and (first else right.day) <= right.day <= (last else right.day))
  }

  claim every part in result {
    any scope in scopes {
      part.is_within(scope) and part.period.first >= scope.period.first
    }
  }

  scopes.filter_map(scope => scope.between(first, last))
}

pub spec fn may_offer(scopes: [Scope], deadline: Day, today: Day) -> Bool {
  today <= deadline <= today + 60 and any scope in scopes { deadline <= scope.period.last }
}

// Says why these scopes can't be offered with this deadline, if they can't.
pub fn objection(scopes: [Scope], deadline: Day, today: Day) -> Text? {
  claim (result is none) == may_offer(scopes, deadline, today)

  last = scopes.map(scope => scope.period.last).max()
    else return "Nothing is left of the ticked pieces on those days, so there's nothing to offer."
  if deadline < today {
    return "That deadline has passed. Choose today or a later day."
  }

  if deadline - today > longest_hold {
    return "The deadline can be at most {longest_hold} days ahead."
  }

  if deadline > last {
    return "The deadline can't be later than {wording.date(last)}, the last day offered."
  }

  none
}

// A lapsed offer can be extended for this many days after its deadline.
pub const days_of_grace = 14

pub fn is_too_late_to_extend(deadline: Day, today: Day) -> Bool { today - deadline > days_of_grace }

pub spec fn may_extend(scopes: [Scope], previous: Day, deadline: Day, today: Day) -> Bool {
  today <= previous + 14 and previous < deadline and may_offer(scopes, deadline, today)
}

// Says why an offer of these scopes can't have its deadline moved from `previous`, if it can't.
pub fn objection_to_extending(scopes: [Scope], previous: Day, deadline: Day, today: Day) -> Text? {
  claim (result is none) == may_extend(scopes, previous, deadline, today)

  if is_too_late_to_extend(previous, today) {
    return "This offer's deadline was more than {days_of_grace} days ago, so it can't be extended."
  }

  if deadline <= previous {
    return "The new deadline has to be later than {wording.date(previous)}, the one that it has now."
  }

  objection(scopes, deadline, today)
}
