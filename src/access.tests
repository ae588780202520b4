import calls
import server/access_test { Customer }
import server/scenarios { anonymous }
import server/two_worlds
import ./account { joined, photographer }
import ./decisions { grant_free, granting, look_at }
import ./licenses { ending, licensed }
import ./main { play }
import ./people { id_of, invited }
import ./pictures { add_picture }
import ./previews { setting, wide_png }
import ./requests { ask, french_ads }

// This fails if a client can see or change what's another's, or use what's only for the
// photographer. It finds each export by itself.
test "each route keeps clients apart" with scenarios {
  set_time_limit(5m)
  access_test.run(play, set_up_client, [
    :shared("/_calls/account/join"),
    :shared("/_calls/reset/*"),
    :shared("/_calls/pictures/list"),
    :shared("/previews/:id"),
    :shared_input("/_calls/picture_page/get", "id"),
    :shared_input("/_calls/requests/make /_calls/requests/preview", "picture_id"),
  ])
}

// This plays a scene twice, changing only a secret, and fails if any route then sends an outsider
// something different.
test "only the photographer can tell what a client's email address is" with scenarios {
  set_time_limit(5m)
  two_worlds.run(play, worlds => {
    (mara, (bo, _)) = (photographer(), invited("bo"))
    _ = worlds.secretly_either(
      owner: mara,
      outsiders: [bo, anonymous()],
      () => mara.post_call(Server.people.invite("Ann", "ann@example.com", :client)),
      () => mara.post_call(Server.people.invite("Ann", "amy@example.com", :client)),
    )
  })
}

test "a client can't tell who holds the license that clashes with their request" with scenarios {
  set_time_limit(5m)
  two_worlds.run(play, worlds => {
    (mara, ann, bo, cy) = (photographer(), joined("ann"), joined("bo"), joined("cy"))
    (fog, spring) = (add_picture(mara, "Fog"), french_ads("03-01", "05-31"))
    (anns, bos) = (look_at(mara, ask(ann, fog, spring)), look_at(mara, ask(bo, fog, spring)))
    cys = ask(cy, fog, french_ads("05-01", "06-30"))
    _ = worlds.secretly_either(
      owner: mara,
      outsiders: [cy, anonymous()],
      () => mara.post_call(granting(anns)),
      () => mara.post_call(granting(bos)),
    )

    _ = cy.send(Server.requests.preview(Wanted {
      picture_id: fog,
      is_exclusive: false,
      scope: french_ads("03-01", "12-31"),
    }))

    declining = Server.decisions.decline(calls.Seen.of(look_at(cy, cys)), "")
    expect cy.send(declining) fails e and e.kind is :forbidden
    grant_free(mara, cys)
  })
}

// This is called for each of two clients, on one server.
fn set_up_client(name: Str) -> Customer {
  (client, signed_out, mara) = (joined(name), joined("old-{name}"), photographer())
  expect signed_out.post("/_calls/sign_out", "").status() == 204
  (leaver, leaver_id) = invited("left-{name}", :photographer)
  picture_id = add_picture(mara, "Picture {mara.send(Server.pictures.list()).size}")
  mara.send(setting(picture_id, wide_png()))
  _ = client.send(
    Server.requests.make(
      Wanted { picture_id, is_exclusive: true, scope: french_ads("06-01", "06-30") },
      "For {name}",
    )
  )
  mara.send(
    ending(licensed(client, picture_id, french_ads("07-01", "07-31")), "07-21", "Ended for {name}")
  )
  named = Wanted {
    picture_id,
    is_exclusive: false,
    scope: french_ads("09-01", "09-30"),
    client_id: id_of(mara, name),
  }

  _ = client.send(Server.requests.preview(named))
  _ = client.send(Server.requests.make(named, "In the name of {name}"))
  declined = look_at(mara, ask(client, picture_id, french_ads("08-01", "08-31")))
  mara.send(Server.decisions.decline(calls.Seen.of(declined), "Not for {name}"))
  Customer {
    people: [client],
    staff: [copy mara],
    staff_only: [
      "/_calls/people/*",
      "/_calls/pictures/* except /_calls/pictures/list",
      "/_calls/previews/*",
      "/_calls/decisions/*",
      "/_calls/licenses/end",
    ],
    refused: [(signed_out, "/_calls/account/me")],
    leavers: [(leaver, mara.new_call(Server.people.set_disabled(leaver_id, true)))],
  }
}
