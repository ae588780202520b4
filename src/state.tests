// These tests break each rule on purpose. The mutations never do, so nothing else would notice if
// one were weakened or removed.

fn sample_state() -> State {
  var sample = State {}
  sample.pictures.insert("fog", Picture { title: "Harbor Fog", caption: "" })
  sample
}

// Returns whether the rules let `user_id` make this edit. Mara is the photographer.
fn is_allowed(user_id: Str, make_edit: fn(edit State)) -> Bool {
  before = sample_state()
  role: Role = if user_id == "mara" { :photographer } else { :client }
  var after = copy before, tx = saved_state.fake_tx(user_id, Moment.epoch(), role.rank())
  make_edit(edit after)
  saved_state.run_rules(before, after, edit tx)
  tx.broken_rule is none
}

test "only the photographer names someone else" {
  expect is_allowed(each("ann", "mara"), current => current.names.put("ann", "Ann"))
  expect not is_allowed("bo", current => current.names.put("ann", "Ann"))
}

test "only the photographer changes a picture, and none is removed" {
  (id, dunes) = (each("fog", "new"), Picture { title: "Dunes", caption: "" })
  expect is_allowed("mara", current => current.pictures.put(id, dunes))
  expect not is_allowed("ann", current => current.pictures.put(id, dunes))
  expect not is_allowed("mara", current => current.pictures.remove("fog"))
}
