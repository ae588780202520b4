// The four people and the picture that many scenes begin with.
import calls { Seen }
import server/scenarios { TestClient }
import ../../share/fees { Fee }
import ../../share/pieces { Status }
import ../../share/samples { book_covers, date, scope }
import ../decisions { Proposal }
import ../requests
import ./accounts { joined, photographer }
import ./actions { add_picture, ask, licensed, look_at, proposing, statuses_if_asked, usual_terms }

// Mara is the photographer, the others are approved clients, and `fog` is the picture's id.
pub data Cast { mara: TestClient, ann: TestClient, bo: TestClient, cy: TestClient, fog: Text }

pub fn Cast.new() -> Cast {
  (mara, ann, bo, cy) = (photographer(), joined("ann"), joined("bo"), joined("cy"))
  Cast { mara, ann, bo, cy, fog: add_picture(mara, "Fog") }
}

// Ann holds part of what Bo has asked for. Returns the cast, and the id of Bo's request.
pub fn partly_clashing() -> (Cast, Text) {
  cast = Cast()
  _ = licensed(cast.ann, cast.fog, book_covers([:france], "2027-03-01", "2027-05-31"))
  bos = ask(cast.bo, cast.fog, book_covers([:france, :germany], "2027-04-01", "2030-03-31"))
  (cast, bos)
}

// Offers all that's free of the request, and returns the offer's id.
pub fn Cast.offer(self, request_id: Str, terms: Proposal = usual_terms()) -> Text {
  @mara.send(proposing(look_at(@mara, request_id), terms))
}

pub fn Cast.decline(self, request_id: Str) {
  @mara.send(Server.decisions.decline(Seen.of(look_at(@mara, request_id)), ""))
}

// Mara declines a request of Bo's, or he withdraws it.
pub fn Cast.close_request(self, bos: Str, is_declined: Bool) {
  if is_declined { @decline(bos) } else { @bo.send(Server.requests.withdraw(bos)) }
}

// Cy asks to share Germany until the end of April, which is the first month that Bo wants.
pub fn Cast.ask_for_cy(self) -> Text {
  ask(@cy, @fog, book_covers([:germany], "2027-03-01", "2027-04-30"), is_exclusive: false)
}

// What Cy would get if he asked for just that month.
pub fn Cast.april_for_cy(self) -> List<Status> {
  april = book_covers([:germany], "2027-04-01", "2027-04-30")
  statuses_if_asked(@cy, @fog, april, is_exclusive: false)
}

pub const japan = scope([:japan], [:editorial], "2027-03-01", "2027-03-31")

// Cy asks to share `japan`, and is offered it for USD 80. Returns the request's id and the offer's.
pub fn Cast.offer_japan(self, deadline: Str = "2027-03-10") -> (Text, Text) {
  id = ask(@cy, @fog, japan, is_exclusive: false)
  fee = Fee { amount: 80, currency: :usd }
  (id, @offer(id, Proposal { ..usual_terms(), last: none, fee, deadline: date(deadline) }))
}
