import calls { Seen }
import test_tabs { css }
import server/access_test { Customer }
import server/scenarios { Reply, TestClient, anonymous, becomes_true, checkpoint, wait }
import server/two_worlds { Worlds }
import ../share/samples { date, french_ads }
import ./decisions { Carved, Proposal }
import ./helpers/accounts { id_of, invited, joined, mailed_code, photographer, stranger }
import ./helpers/actions {
  add_picture, ask, ending, extending, grant_free, granting, licensed, look_at, proposing,
  setting_preview, usual_terms, wide_png,
}
import ./helpers/cast { Cast, partly_clashing }
import ./licenses
import ./main { play }
import ./offers
import ./people
import ./pictures
import ./requests
import ./reset

with scenarios

// This fails if a client can see or change what's another's, or use what's only for the
// photographer. It finds each export by itself.
test "each route keeps clients apart" {
  set_time_limit(5m)
  access_test.run(play, set_up_client, [
    :shared("/_calls/account/join"),
    :shared("/_calls/reset/*"),
    :shared("/_calls/pictures/list"),
    :shared("/previews/:id"),
    :shared_input("/_calls/picture_page/get", "id"),
    :shared_input("/_calls/requests/make /_calls/requests/preview", "picture_id"),
  ])
}

const only_for_her = """
  /_calls/people/* /_calls/previews/* /_calls/decisions/* /_calls/licenses/end /_calls/pictures/*
  except /_calls/pictures/list
  """

// This is called for each of two clients, on one server.
fn set_up_client(name: Str) -> Customer {
  (client, signed_out, mara) = (joined(name), joined("old-{name}"), photographer())
  expect signed_out.post("/_calls/sign_out", "").status() == 204

  // The pictures and the agent serve both clients, so neither has a client's name.
  number = mara.send(Server.pictures.list()).size
  (agent, agent_id) = invited("agent-{number}", :photographer)
  picture_id = add_picture(mara, "Picture {number}")
  mara.send(setting_preview(picture_id, wide_png()))

  june = Wanted {
    picture_id,
    is_exclusive: true,
    scope: french_ads("2027-06-01", "2027-06-30"),
    client_id: id_of(mara, name),
  }

  _ = client.send(Server.requests.preview(june))
  _ = client.send(Server.requests.make(june, "For {name}"))
  declined = look_at(mara, ask(client, picture_id, french_ads("2027-08-01", "2027-08-31")))
  mara.send(Server.decisions.decline(Seen.of(declined), "Not for {name}"))
  held = licensed(client, picture_id, french_ads("2027-07-01", "2027-07-31"))
  mara.send(ending(held, "2027-07-21", "Ended for {name}"))

  // One offer is accepted, and one is left open.
  terms = Proposal { ..usual_terms(), message: "Offered to {name}" }
  [accepted, _] = [("2027-09-01", "2027-09-30"), ("2027-10-01", "2027-10-31")].map(
    ((first, last)) => {
      mara.send(proposing(look_at(mara, ask(client, picture_id, french_ads(first, last))), terms))
    }
  ) else panic("there are two")

  client.send(Server.offers.accept(accepted))

  // So that there is an invitation to withdraw.
  mara.send(Server.people.invite("Invited", "invited-{number}@example.com", :client))
  Customer {
    people: [client],
    staff: [copy mara],
    staff_only: [only_for_her],
    refused: [(signed_out, "/_calls/account/me")],
    leavers: [(agent, mara.new_call(Server.people.set_disabled(agent_id, true)))],
  }
}

// These play a scene twice, changing only a secret, and fail if any route then sends an outsider
// something different.

test "a client can't tell who holds the license that clashes with their request" {
  set_time_limit(5m)
  two_worlds.run(play, worlds => {
    Cast { mara, ann, bo, cy, fog } = Cast()
    spring = french_ads("2027-03-01", "2027-05-31")
    (anns, bos) = (look_at(mara, ask(ann, fog, spring)), look_at(mara, ask(bo, fog, spring)))
    _ = worlds.secretly_either(
      owner: mara,
      outsiders: [cy, anonymous()],
      () => mara.post_call(granting(anns)),
      () => mara.post_call(granting(bos)),
    )

    grant_free(mara, try_everything(cy, fog))
  })
}

test "a client can't tell who holds a shared license that their exclusive request clashes with" {
  set_time_limit(5m)
  two_worlds.run(play, worlds => {
    cast = Cast()
    (anns, bos) = (
      ask_until(cast.ann, cast.fog, "2027-05-31", false),
      ask_until(cast.bo, cast.fog, "2027-05-31", false),
    )
    keep_from_cy(
      cast,
      edit worlds,
      () => post_grant(cast.mara, anns),
      () => post_grant(cast.mara, bos),
    )
  })
}

test "a client can't tell a license that was ended early from another holder's that runs out" {
  set_time_limit(5m)
  two_worlds.run(play, worlds => {
    cast = Cast()
    (anns, bos) = (
      ask_until(cast.ann, cast.fog, "2027-12-31", true),
      ask_until(cast.bo, cast.fog, "2027-05-31", true),
    )
    keep_from_cy(
      cast,
      edit worlds,
      () => {
        _ = post_grant(cast.mara, anns)
        held = cast.ann.send(Server.licenses.list())[0]
        cast.mara.post_call(ending(held, "2027-06-01", "Ann's campaign was called off."))
      },
      () => post_grant(cast.mara, bos),
    )
  })
}

// If they're exclusive, Bo's license takes over where Ann's stops. If not, it overlaps hers.
test "a client can't tell whether one holder or two are behind a clash" {
  set_time_limit(5m)
  is_exclusive = each(true, false)
  two_worlds.run(play, worlds => {
    cast = Cast()
    anns_whole = ask_until(cast.ann, cast.fog, "2027-05-31", is_exclusive)
    anns_part = ask_until(cast.ann, cast.fog, "2027-05-15", is_exclusive)
    bos = ask_until(cast.bo, cast.fog, "2027-05-31", is_exclusive)
    keep_from_cy(
      cast,
      edit worlds,
      () => post_grant(cast.mara, anns_whole),
      () => {
        _ = post_grant(cast.mara, anns_part)
        post_grant(cast.mara, bos)
      },
    )
  })
}

test "a client can't tell that another has asked for the same rights, or been declined" {
  set_time_limit(5m)
  two_worlds.run(play, worlds => {
    cast = Cast()
    keep_from_cy(
      cast,
      edit worlds,
      () => cast.mara.post_call(Server.licenses.list()),
      () => {
        _ = ask_until(cast.ann, cast.fog, "2027-05-31", true)
        bos = look_at(cast.mara, ask_until(cast.bo, cast.fog, "2027-06-30", false))
        cast.mara.post_call(Server.decisions.decline(Seen.of(bos), "Ann asked first."))
      },
    )
  })
}

test "a client can't tell a hold from the licenses that accepting it makes" {
  set_time_limit(5m)
  two_worlds.run(play, worlds => {
    (cast, bos) = partly_clashing()
    (_, id) = (cast.ask_for_cy(), cast.offer(bos))
    _ = worlds.secretly(owner: cast.mara, outsiders: [cast.cy, anonymous()], () => {
      cast.bo.post_call(Server.offers.accept(id))
    })

    for outsider in [cast.cy, anonymous()] {
      for call in [
        Server.offers.accept(id),
        Server.offers.turn_down(id),
        Server.decisions.retract(id),
        extending(id, "2027-03-15"),
      ] {
        expect outsider.send(call) fails _
      }
    }

    grant_free(cast.mara, try_everything(cast.cy, cast.fog))
  })
}

test "a client can't tell whose offer holds rights, or its fee, deadline or message" {
  set_time_limit(5m)
  two_worlds.run(play, worlds => {
    cast = Cast()
    (anns, bos) = (
      ask_until(cast.ann, cast.fog, "2027-05-31", true),
      ask_until(cast.bo, cast.fog, "2027-05-31", true),
    )
    terms = Proposal { ..usual_terms(80), deadline: date("2027-04-30"), message: "For Bo" }
    keep_from_cy(
      cast,
      edit worlds,
      () => cast.mara.post_call(proposing(look_at(cast.mara, anns))),
      () => cast.mara.post_call(proposing(look_at(cast.mara, bos), terms)),
    )
  })
}

test "a client can't tell that the open offer in their way has been extended" {
  set_time_limit(5m)
  two_worlds.run(play, worlds => {
    (cast, bos) = partly_clashing()
    (_, id) = (cast.ask_for_cy(), cast.offer(bos))
    _ = worlds.secretly(owner: cast.mara, outsiders: [cast.cy, anonymous()], () => {
      cast.mara.post_call(extending(id, "2027-03-15"))
    })

    grant_free(cast.mara, try_everything(cast.cy, cast.fog))
  })
}

test "a stranger can't tell whether there's any request or license" {
  set_time_limit(5m)
  is_exclusive = each(true, false)
  two_worlds.run(play, worlds => {
    (mara, ann, eve) = (photographer(), joined("ann"), stranger("eve"))
    (picture_id, scope) = (add_picture(mara, "Fog"), french_ads("2027-05-01", "2027-07-31"))
    _ = worlds.secretly(owner: mara, outsiders: [eve, anonymous()], () => {
      mara.post_call(granting(look_at(mara, ask(ann, picture_id, scope, is_exclusive))))
    })

    wanted = Wanted { picture_id, is_exclusive: true, scope }
    expect eve.send(Server.requests.preview(wanted)) fails e and e.kind is :forbidden
    expect eve.send(Server.requests.make(wanted, "")) fails e and e.kind is :forbidden
    guess = Carved { id: picture_id, pieces: [Piece { scope, status: :available }] }
    for call in [granting(guess), Server.decisions.decline(Seen.of(guess), "")] {
      expect eve.send(call) fails e and e.kind is :forbidden
    }

    expect eve.send(proposing(guess)) fails e and e.kind is :forbidden
    expect eve.send(setting_preview(picture_id, wide_png())) fails e and e.kind is :forbidden
    reset_password(eve, "di")
    reset_password(anonymous(), "ed")
  })
}

// The two worlds don't open a page, so they leave out the stream that keeps one up to date.
test "a client's open page is sent nothing when another asks, or is declined" with test_tabs {
  play(() => {
    cast = Cast()
    tab = cast.cy.open_tab("/requests/{ask_until(cast.cy, cast.fog, "2027-07-31", true)}")
    wait(1s)
    before = tab.received_text()
    anns = ask_until(cast.ann, cast.fog, "2027-05-31", true)
    cast.decline(anns)
    wait(5s)
    expect tab.received_text() == before

    _ = post_grant(cast.mara, ask_until(cast.bo, cast.fog, "2027-05-31", true))
    expect becomes_true(5s, () => tab.received_text() != before)
  })
}

test "a client's open page is sent nothing when another accepts the offer in their way"
    with test_tabs {
  play(() => {
    (cast, bos) = partly_clashing()
    (cys, id) = (cast.ask_for_cy(), cast.offer(bos))
    tab = cast.cy.open_tab(each("/", "/requests/{cys}", "/pictures/{cast.fog}"))
    wait(1s)
    before = tab.received_text()
    cast.bo.send(Server.offers.accept(id))
    wait(5s)
    expect tab.received_text() == before
  })
}

test "a stranger's open page is sent nothing when a license is granted or ended" with test_tabs {
  play(() => {
    (cast, eve) = (Cast(), stranger("eve"))
    tab = eve.open_tab("/pictures/{cast.fog}")
    wait(1s)
    before = tab.received_text()
    held = licensed(cast.ann, cast.fog, french_ads("2027-05-01", "2027-07-31"))
    wait(5s)
    cast.mara.send(ending(held, "2027-06-01"))
    wait(5s)
    expect tab.received_text() == before

    cast.mara.send(Server.pictures.set_retired(cast.fog, true))
    expect becomes_true(5s, () => tab.received_text() != before)
  })
}

// The request is for French advertising, from the scene's first day to `last`.
fn ask_until(client: TestClient, picture_id: Str, last: Str, is_exclusive: Bool) -> Text {
  ask(client, picture_id, french_ads("2027-03-01", last), is_exclusive)
}

// Like `grant_free`, but it returns the reply, which two_worlds needs.
fn post_grant(mara: TestClient, request_id: Str) -> Reply {
  reply = mara.post_call(granting(look_at(mara, request_id)))
  expect reply.status() == 200
  reply
}

// Cy has a request waiting while one of the two happens. Afterward he asks again, and is granted
// what's free, so that he has a license to look at too.
fn keep_from_cy(cast: Cast, edit worlds: Worlds, first: fn() -> Reply, second: fn() -> Reply) {
  _ = ask_until(cast.cy, cast.fog, "2027-07-31", true)
  _ = worlds.secretly_either(owner: cast.mara, outsiders: [cast.cy, anonymous()], first, second)
  grant_free(cast.mara, try_everything(cast.cy, cast.fog))
}

test "only the photographer can tell what a client's email address is" {
  set_time_limit(5m)
  two_worlds.run(play, worlds => {
    (mara, (bo, _)) = (photographer(), invited("bo"))
    fog = add_picture(mara, "Fog")
    _ = worlds.secretly_either(
      owner: mara,
      outsiders: [bo, anonymous()],
      () => mara.post_call(Server.people.invite("Ann", "ann@example.com", :client)),
      () => mara.post_call(Server.people.invite("Ann", "amy@example.com", :client)),
    )

    _ = try_everything(bo, fog)
  })
}

// No proof can keep a holder's name out of what she writes, so the page has to ask her to.
test "every box that the photographer can write in reminds her not to name a client"
    with test_tabs {
  play(() => {
    (mara, ann) = (photographer(), joined("ann"))
    fog = add_picture(mara, "Fog")
    held = licensed(ann, fog, french_ads("2027-03-01", "2027-03-31"))
    waiting = ask(ann, fog, french_ads("2027-04-01", "2027-04-30"))
    (address, button): (Text, Str?) = each(
      ("/pictures", "Add a picture"),
      ("/pictures/{fog}", "Edit"),
      ("/pictures/{fog}/request", none),
      ("/requests/{waiting}", "Decline"),
      ("/requests/{waiting}", "Make an offer"),
      ("/licenses/{held.id}", "End early"),
    )
    desk = mara.open_tab(address)
    if button is some(label) { desk.click(label) }
    reminders = desk.texts(css("textarea + small")).filter(text => text.contains("don't name"))
    expect not reminders.is_empty() and reminders.size == desk.count(css("textarea"))
  })
}

// Makes the calls whose arguments two_worlds can't make up, and returns the outsider's request.
fn try_everything(outsider: TestClient, picture_id: Str) -> Text {
  scope = french_ads("2027-05-01", "2027-06-30")
  for is_exclusive in [false, true] {
    _ = outsider.send(Server.requests.preview(Wanted { picture_id, is_exclusive, scope }))
  }

  id = ask(outsider, picture_id, scope)
  declining = Server.decisions.decline(Seen.of(look_at(outsider, id)), "")
  expect outsider.send(declining) fails e and e.kind is :forbidden
  expect outsider.send(granting(look_at(outsider, id))) fails e and e.kind is :forbidden
  expect outsider.send(proposing(look_at(outsider, id))) fails e and e.kind is :forbidden
  expect outsider.send(setting_preview(picture_id, wide_png())) fails e and e.kind is :forbidden
  reset_password(outsider, "di")
  reset_password(anonymous(), "ed")
  id
}

// This signs out whoever's password it is, so it's done for someone who is only here for that.
fn reset_password(caller: TestClient, name: Str) {
  (_, since) = (joined(name), checkpoint())
  caller.send(Server.reset.send_link("{name}@example.com"))
  caller.send(Server.reset.set_password(mailed_code(name, since), "another-password"))
}
