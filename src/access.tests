import calls { Seen }
import server/access_test { Customer }
import server/scenarios { TestClient, anonymous }
import server/two_worlds
import ./account { joined, photographer }
import ./decisions { grant_free, granting, look_at }
import ./licenses { ending, licensed }
import ./main { play }
import ./people { id_of, invited }
import ./pictures { add_picture }
import ./previews { setting, wide_png }
import ./requests { ask, french_ads }

with scenarios

// This fails if a client can see or change what's another's, or use what's only for the
// photographer. It finds each export by itself.
test "each route keeps clients apart" {
  set_time_limit(5m)
  access_test.run(play, set_up_client, [
    :shared("/_calls/account/join"),
    :shared("/_calls/reset/*"),
    :shared("/_calls/pictures/list"),
    :shared("/previews/:id"),
    :shared_input("/_calls/picture_page/get", "id"),
    :shared_input("/_calls/requests/make /_calls/requests/preview", "picture_id"),
  ])
}

const only_for_her = """
  /_calls/people/* /_calls/previews/* /_calls/decisions/* /_calls/licenses/end /_calls/pictures/*
  except /_calls/pictures/list
  """

// This is called for each of two clients, on one server.
fn set_up_client(name: Str) -> Customer {
  (client, signed_out, mara) = (joined(name), joined("old-{name}"), photographer())
  expect signed_out.post("/_calls/sign_out", "").status() == 204

  // The pictures and the agent serve both clients, so neither has a client's name.
  number = mara.send(Server.pictures.list()).size
  (agent, agent_id) = invited("agent-{number}", :photographer)
  picture_id = add_picture(mara, "Picture {number}")
  mara.send(setting(picture_id, wide_png()))

  june = Wanted {
    picture_id,
    is_exclusive: true,
    scope: french_ads("06-01", "06-30"),
    client_id: id_of(mara, name),
  }

  _ = client.send(Server.requests.preview(june))
  _ = client.send(Server.requests.make(june, "For {name}"))
  declined = look_at(mara, ask(client, picture_id, french_ads("08-01", "08-31")))
  mara.send(Server.decisions.decline(Seen.of(declined), "Not for {name}"))
  held = licensed(client, picture_id, french_ads("07-01", "07-31"))
  mara.send(ending(held, "07-21", "Ended for {name}"))
  Customer {
    people: [client],
    staff: [copy mara],
    staff_only: [only_for_her],
    refused: [(signed_out, "/_calls/account/me")],
    leavers: [(agent, mara.new_call(Server.people.set_disabled(agent_id, true)))],
  }
}

// These play a scene twice, changing only a secret, and fail if any route then sends an outsider
// something different.

test "a client can't tell who holds the license that clashes with their request" {
  set_time_limit(5m)
  two_worlds.run(play, worlds => {
    (mara, ann, bo, cy) = (photographer(), joined("ann"), joined("bo"), joined("cy"))
    (fog, spring) = (add_picture(mara, "Fog"), french_ads("03-01", "05-31"))
    (anns, bos) = (look_at(mara, ask(ann, fog, spring)), look_at(mara, ask(bo, fog, spring)))
    _ = worlds.secretly_either(
      owner: mara,
      outsiders: [cy, anonymous()],
      () => mara.post_call(granting(anns)),
      () => mara.post_call(granting(bos)),
    )

    grant_free(mara, try_everything(cy, fog))
  })
}

test "only the photographer can tell what a client's email address is" {
  set_time_limit(5m)
  two_worlds.run(play, worlds => {
    (mara, (bo, _)) = (photographer(), invited("bo"))
    fog = add_picture(mara, "Fog")
    _ = worlds.secretly_either(
      owner: mara,
      outsiders: [bo, anonymous()],
      () => mara.post_call(Server.people.invite("Ann", "ann@example.com", :client)),
      () => mara.post_call(Server.people.invite("Ann", "amy@example.com", :client)),
    )

    _ = try_everything(bo, fog)
  })
}

// Makes the calls whose arguments two_worlds can't make up, and returns the outsider's request.
fn try_everything(outsider: TestClient, picture_id: Str) -> Text {
  scope = french_ads("05-01", "06-30")
  _ = outsider.send(Server.requests.preview(Wanted { picture_id, is_exclusive: false, scope }))
  id = ask(outsider, picture_id, scope)
  declining = Server.decisions.decline(Seen.of(look_at(outsider, id)), "")
  expect outsider.send(declining) fails e and e.kind is :forbidden
  expect outsider.send(granting(look_at(outsider, id))) fails e and e.kind is :forbidden
  expect outsider.send(setting(picture_id, wide_png())) fails e and e.kind is :forbidden
  id
}
