// These tests break each rule on purpose. The mutations never do, so nothing else would notice if
// one were weakened or removed.
import ./licensing { Closing, french_ads }

fn request_by(client_id: Str) -> Request {
  Request {
    terms: french_ads(client_id, true, "2027-03-01", "2027-03-31"),
    note: "",
    made_at: Moment.epoch(),
  }
}

fn closed(request: Request, is_declined: Bool) -> Request {
  Request { ..request, closing: Closing { is_declined, note: "", at: Moment.epoch() } }
}

// Ann and Bo have asked for the same rights, and Cy has withdrawn. A request's id is its client's.
fn sample_state() -> State {
  var sample = State {}
  sample.pictures.insert("fog", Picture { title: "Harbor Fog", caption: "" })
  for client_id in ["ann", "bo"] { sample.put_request(client_id, request_by(client_id)) }
  sample.put_request("cy", closed(request_by("cy"), false))
  sample
}

// Returns whether the rules let `user_id` make this edit. Mara is the photographer.
fn is_allowed(user_id: Str, make_edit: fn(edit State)) -> Bool {
  before = sample_state()
  role: Role = if user_id == "mara" { :photographer } else { :client }
  var after = copy before, tx = saved_state.fake_tx(user_id, Moment.epoch(), role.rank())
  make_edit(edit after)
  saved_state.run_rules(before, after, edit tx)
  tx.broken_rule is none
}

test "only the photographer names someone else" {
  expect is_allowed(each("ann", "mara"), current => current.names.put("ann", "Ann"))
  expect not is_allowed("bo", current => current.names.put("ann", "Ann"))
}

test "only the photographer changes a picture, and none is removed" {
  (id, dunes) = (each("fog", "new"), Picture { title: "Dunes", caption: "" })
  expect is_allowed("mara", current => current.pictures.put(id, dunes))
  expect not is_allowed("ann", current => current.pictures.put(id, dunes))
  expect not is_allowed("mara", current => current.pictures.remove("fog"))
}

test "nobody can put a request in another client's name" {
  expect is_allowed("ann", current => current.put_request("new", request_by("ann")))
  expect not is_allowed("bo", current => current.put_request("new", request_by("ann")))
  expect not is_allowed(
    "bo",
    current => current.requests.put("new", Private("bo", request_by("ann"))),
  )
}

test "only its client withdraws a request, and only the photographer declines one" {
  (user_id, is_declined) = (each("ann", "bo", "mara"), each(true, false))
  expect is_allowed(
    user_id,
    current => current.put_request("ann", closed(request_by("ann"), is_declined)),
  ) == (user_id == if is_declined { "mara" } else { "ann" })
}

test "a request isn't edited, reopened, closed twice or removed" {
  var edited = request_by("ann")
  edited.terms.is_exclusive = false
  expect not is_allowed("ann", current => current.put_request("ann", edited))
  expect not is_allowed("ann", current => current.put_request("ann", closed(edited, false)))
  expect not is_allowed("cy", current => current.put_request("cy", request_by("cy")))
  expect not is_allowed(
    "mara",
    current => current.put_request("cy", closed(request_by("cy"), true)),
  )
  expect not is_allowed(each("ann", "mara"), current => current.requests.remove("ann"))
}
