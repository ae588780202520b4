// Where requests, offers and licenses stand.
import ./pieces { Piece }

// Where a request stands, which follows from its pieces.
pub table Stage  | label: Str              | is_waiting: Bool {
  free           | "Waiting, all free"     | true
  partly_free    | "Waiting, partly free"  | true
  blocked        | "Waiting, blocked"      | true
  rest_blocked   | "Granted, rest waiting" | true
  offered        | "Waiting, offer open"   | true
  granted        | "Granted"               | false
  partly_granted | "Partly granted"        | false
  ended          | "Ended early"           | false
  declined       | "Declined"              | false
  withdrawn      | "Withdrawn"             | false
  expired        | "Expired"               | false
}

// Whether there's anything to grant.
pub fn Stage.is_ready(self) -> Bool { self is :free | :partly_free }

pub fn stage_of(pieces: [Piece]) -> Stage {
  claim result.is_waiting == pieces.any(piece => piece.status is :available | :offered | :clash)
  claim (result is :offered) == pieces.any(piece => piece.status is :offered)
  claim result.is_ready()
    == (result is not :offered and pieces.any(piece => piece.status is :available))

  statuses = pieces.map(piece => piece.status)
  if statuses.has(:offered) { return :offered }
  if statuses.has(:available) {
    return if statuses.has(:clash) { :partly_free } else { :free }
  }

  if statuses.has(:clash) {
    return if statuses.has(:granted) { :rest_blocked } else { :blocked }
  }

  if statuses.has(:granted) {
    return if statuses.all(status => status is :granted | :ended) {
      :granted
    } else {
      :partly_granted
    }
  }

  if statuses.has(:ended) { return :ended }
  if statuses.has(:declined) { return :declined }
  if statuses.has(:withdrawn) { :withdrawn } else { :expired }
}

pub table OfferStanding | label: Str {
  open                  | "Open"
  accepted              | "Accepted"
  turned_down           | "Turned down"
  retracted             | "Retracted"
  lapsed                | "Lapsed"
  declined              | "Request declined"
  withdrawn             | "Request withdrawn"
}

// Where a license stands. One that's `canceled` was ended before it began.
pub table Standing | label: Str    | is_current: Bool {
  active           | "In force"    | true
  upcoming         | "Upcoming"    | true
  expired          | "Expired"     | false
  ended            | "Ended early" | false
  canceled         | "Canceled"    | false
}
