import tasks
import test_tabs { BrowserTab, css }
import server/scenarios { anonymous, becomes_true, kill, start, wait }
import ../share/samples { french_ads }
import ./helpers/accounts {
  approve_by_name, id_of, invited, joined, photographer, signed_in, stranger,
}
import ./helpers/actions {
  add_picture, ask, drawn_pieces, grant_free, look_at, proposing, request, runs,
}
import ./licenses
import ./main { play }
import ./offers
import ./people

with scenarios

test "a request is seen by its client and the photographer, and by nobody else" {
  play(() => {
    (mara, ann, bo) = (photographer(), joined("ann"), joined("bo"))
    id = ask(ann, add_picture(mara, "Fog"), french_ads("2027-03-01", "2027-03-31"))
    expect runs(ann, id) == [(31, :available)] and request(mara, id).client == "ann"
    expect bo.send(Server.requests.list()).is_empty()
    expect request(bo, id) fails e and e.kind is :not_found
    expect anonymous().send(Server.requests.list()) fails e and e.kind is :signed_out
  })
}

test "a request needs a picture, and a first day that hasn't passed" {
  play(() => {
    (fog, ann) = (add_picture(photographer(), "Fog"), joined("ann"))
    expect ask(ann, "nothing", french_ads("2027-03-01", "2027-03-31")) fails e
      and e.kind is :not_found
    expect ask(ann, fog, french_ads("2027-02-28", "2027-03-31")) fails e
      and e.message.contains("has passed")
  })
}

test "a caller with no page can't send backward dates, no territory or an unknown one" {
  play(() => {
    (fog, ann) = (add_picture(photographer(), "Fog"), joined("ann"))
    (territories, last, status) = each(
      (`"france"`, 21_000, 200),
      (`"france"`, 20_999, 400),
      ("", 21_000, 400),
      (`"mars"`, 21_000, 400),
    )
    period = `{"first":21000,"last":` + "{last}}"
    sent = `{"territories":[` + territories + `],"uses":["editorial"],"period":` + period + "}"
    body =
      `{"note":"","wanted":{"is_exclusive":true,"picture_id":"` + fog + `","scope":` + sent + "}}"
    expect ann.post("/_calls/requests/make", body).status() == status
  })
}

test "a territory or a use that's sent twice is saved once" {
  play(() => {
    (fog, ann) = (add_picture(photographer(), "Fog"), joined("ann"))
    march = french_ads("2027-03-01", "2027-03-31")
    id = ask(ann, fog, Scope {
      ..march,
      territories: [:japan, :france, :japan],
      uses: march.uses + march.uses,
    })

    expect request(ann, id).scope == Scope { ..march, territories: [:france, :japan] }
  })
}

test "only its client withdraws a request, and only once" {
  play(() => {
    (mara, ann, bo) = (photographer(), joined("ann"), joined("bo"))
    id = ask(ann, add_picture(mara, "Fog"), french_ads("2027-03-01", "2027-03-31"))
    expect bo.send(Server.requests.withdraw(id)) fails e and e.kind is :not_found
    expect mara.send(Server.requests.withdraw(id)) fails e and e.kind is :forbidden
    ann.send(Server.requests.withdraw(id))
    expect runs(mara, id) == [(31, :withdrawn)]
    expect ann.send(Server.requests.withdraw(id)) fails e and e.message.contains("“Withdrawn”")
  })
}

test "a waiting request loses each day that passes, and then expires" {
  play(() => {
    ann = joined("ann")
    id = ask(ann, add_picture(photographer(), "Fog"), french_ads("2027-03-01", "2027-03-02"))
    wait(24h)
    expect runs(ann, id) == [(1, :passed), (1, :available)]
    wait(24h)
    expect request(ann, id).stage is :expired
  })
}

test "a request is made once, even if it's sent again after the server is killed" {
  play(() => {
    (fog, ann) = (add_picture(photographer(), "Fog"), joined("ann"))
    same_call = ann.with_header("idempotency-key", "k1")
    id = ask(same_call, fog, french_ads("2027-03-01", "2027-03-31"))
    kill()
    start([])
    expect ask(same_call, fog, french_ads("2027-03-01", "2027-03-31")) == id
    expect ann.send(Server.requests.list()).size == 1
  })
}

test "a client can't ask or preview in another's name, and the photographer has to name one" {
  play(() => {
    (mara, (_, ann_id), bo) = (photographer(), invited("ann"), joined("bo"))
    (fog, march) = (add_picture(mara, "Fog"), french_ads("2027-03-01", "2027-03-31"))
    as_ann = Wanted { picture_id: fog, is_exclusive: true, scope: march, client_id: ann_id }
    expect bo.send(Server.requests.make(as_ann, "")) fails e and e.kind is :forbidden
    expect bo.send(Server.requests.preview(as_ann)) fails e and e.kind is :forbidden
    expect ask(mara, fog, march) fails e and e.message == "Choose a client."
    as_nobody = Wanted { ..as_ann, client_id: "nobody" }
    expect mara.send(Server.requests.make(as_nobody, "")) fails e and e.kind is :not_found
  })
}

test "a stranger can't make or preview a request, even if they're disabled and enabled" {
  play(() => {
    (mara, eve) = (photographer(), stranger("eve"))
    (picture_id, march) = (add_picture(mara, "Fog"), french_ads("2027-03-01", "2027-03-31"))
    wanted = Wanted { picture_id, is_exclusive: true, scope: march }
    expect eve.send(Server.requests.make(wanted, "")) fails e and e.kind is :forbidden
    expect eve.send(Server.requests.preview(wanted)) fails e and e.kind is :forbidden

    for is_disabled in [true, false] {
      mara.send(Server.people.set_disabled(id_of(mara, "eve"), is_disabled))
    }

    expect ask(signed_in("eve"), picture_id, march) fails e and e.kind is :forbidden
    expect mara.send(Server.requests.list()).is_empty()
  })
}

test "someone whom she has invited can make a request at once" {
  play(() => {
    (fog, (bo, _)) = (add_picture(photographer(), "Fog"), invited("bo"))
    expect runs(bo, ask(bo, fog, french_ads("2027-03-01", "2027-03-31"))) == [(31, :available)]
  })
}

test "a client's 101st request waits for a grant, however many they withdraw" {
  set_time_limit(2m)
  play(() => {
    (mara, (ann, ann_id), march) =
      (photographer(), invited("ann"), french_ads("2027-03-01", "2027-03-31"))
    fog = add_picture(mara, "Fog")
    ids = List.filled_by(100, _ => ask(ann, fog, march))
    ann.send(Server.requests.withdraw(ids[0]))
    expect ask(ann, fog, march) fails e and e.message.contains("your last 100 requests")
    _ = ask(joined("bo"), fog, march)

    // Granting her second request leaves 98 after it.
    grant_free(mara, ids[1])
    for _ in 0..2 { _ = ask(ann, fog, march) }
    expect ask(ann, fog, march) fails e and e.kind is :invalid

    for_ann = Wanted { picture_id: fog, is_exclusive: true, scope: march, client_id: ann_id }
    grant_free(mara, mara.send(Server.requests.make(for_ann, "")))
    for _ in 0..99 { _ = ask(ann, fog, march) }

    // One place is left.
    wanted = Wanted { ..for_ann, client_id: none }
    statuses = tasks.map_index(3, _ => ann.post_call(Server.requests.make(wanted, "")).status())
    expect statuses.sorted() == [200, 400, 400]
  })
}

test "accepting an offer renews a client's allowance, and the offer alone doesn't" {
  set_time_limit(2m)
  play(() => {
    (mara, ann, march) = (photographer(), joined("ann"), french_ads("2027-03-01", "2027-03-31"))
    fog = add_picture(mara, "Fog")
    ids = List.filled_by(100, _ => ask(ann, fog, march))
    offer_id = mara.send(proposing(look_at(mara, ids[0])))
    expect ask(ann, fog, march) fails e and e.message.contains("your last 100 requests")
    ann.send(Server.offers.accept(offer_id))
    _ = ask(ann, fog, march)
    expect ask(ann, fog, march) fails e and e.message.contains("your last 100 requests")
  })
}

// ## Through the page

test "a client reads their request, and withdraws it" with test_tabs {
  play(() => {
    ann = joined("ann")
    id = ask(ann, add_picture(photographer(), "Fog"), french_ads("2027-03-01", "2027-03-04"))
    wait(24h)
    tab = ann.open_tab("/requests/{id}")
    expect tab.texts(css(".facts dd")) == [
      "Exclusive",
      "Advertising",
      "France",
      "1 Mar 2027 – 4 Mar 2027 (4 days)",
      "ann@example.com",
    ]
    expect drawn_pieces(tab) == [
      "Available | Advertising · France | 2 Mar 2027 – 4 Mar 2027 · 3 days",
      "Passed | Advertising · France | 1 Mar 2027 · 1 day",
    ]
    expect tab.attribute(css(".pieces .is-available .bar"), "style") == "left: 25%; width: 75%;"

    tab.click("Withdraw")
    tab.click("Withdraw it")
    expect tab.texts(css(".stage")) == ["Withdrawn"] and not tab.is_visible("Withdraw")
    expect joined("bo").open_tab("/requests/{id}").is_visible("There's no such request.")
  })
}

test "a client chooses rights, sees them carved, and sends the request" with test_tabs {
  play(() => {
    (_, ann) = (add_picture(photographer(), "Fog"), joined("ann"))
    tab = ann.open_tab("/")
    for target in ["Fog", "Exclusive", "Book covers", "Europe", "France", "Japan"] {
      tab.click(target)
    }

    tab.type("What's it for?", "A novel")
    drawn: List<Text> = [
      "Available | Book covers · Europe (except France), Japan | 1 Mar 2027 – 29 Feb 2028 · 366 days",
    ]
    expect drawn_pieces(tab) == drawn and tab.is_visible("All of this is free.")
    expect not tab.is_checked("Europe") and tab.is_checked("Germany")

    tab.set_network(each(:ok, :lost_request(1), :lost_reply(1)))
    tab.click("Send request")
    wait(45s)
    [saved] = ann.send(Server.requests.list()) else panic("there should be just one")
    expect saved.is_exclusive and saved.note == "A novel"
    expect tab.address() == "/requests/{saved.id}" and drawn_pieces(tab) == drawn
  })
}

test "a client is told what's missing from a request, or wrong with its dates" with test_tabs {
  play(() => {
    (fog, ann) = (add_picture(photographer(), "Fog"), joined("ann"))
    tab = ann.open_tab("/pictures/{fog}")
    expect refusal_of(tab) == "Choose at least one use."
    tab.click("All uses")
    expect refusal_of(tab) == "Choose at least one territory."
    tab.click("Worldwide")
    tab.type("Last day", "2027-02-28")
    expect refusal_of(tab) == "The last day can't come before the first."
    tab.type("First day", "2027-02-28")
    expect refusal_of(tab) == "That first day has passed. Choose today or a later day."
    expect ann.send(Server.requests.list()).is_empty()
  })
}

fn refusal_of(tab: BrowserTab) -> Text {
  tab.click("Send request")
  tab.texts(css(".form-error")).join(" ")
}

test "the photographer enters a request for someone she has invited, who then can't be deleted"
    with test_tabs {
  play(() => {
    mara = photographer()
    mara.send(Server.people.invite("Vega", "vega@example.com", :client))
    desk = mara.open_tab("/pictures/{add_picture(mara, "Fog")}")
    for target in ["Enter a request", "Advertising", "France"] { desk.click(target) }
    expect refusal_of(desk) == "Choose a client."
    desk.type("Client", "veg")
    desk.click("Vega (vega@example.com)")
    desk.click("Send request")
    expect desk.screen().contains("Shared rights, entered by the photographer for Vega on")
    desk.click("Grant 1 piece")
    expect mara.send(Server.licenses.list()).map(license => license.client) == ["Vega"]

    deleting = Server.people.withdraw(id_of(mara, "vega"))
    expect mara.send(deleting) fails e and e.message.contains("can only be disabled")
  })
}

test "someone whose requests have left her lists still can't be deleted" {
  play(() => {
    mara = photographer()
    mara.send(Server.people.invite("Vega", "vega@example.com", :client))
    (picture_id, client_id) = (add_picture(mara, "Fog"), id_of(mara, "vega"))
    wanted = Wanted {
      picture_id,
      is_exclusive: true,
      scope: french_ads("2027-03-01", "2027-03-31"),
      client_id,
    }

    _ = mara.send(Server.requests.make(wanted, ""))
    mara.send(Server.people.set_disabled(client_id, true))
    expect mara.send(Server.requests.list()).is_empty()
    deleting = Server.people.withdraw(client_id)
    expect mara.send(deleting) fails e and e.message.contains("can only be disabled")
  })
}

test "she can't enter a request for someone until she has approved them" with test_tabs {
  play(() => {
    (mara, _) = (photographer(), stranger("eve"))
    desk = mara.open_tab("/pictures/{add_picture(mara, "Fog")}/request")
    desk.type("Client", "eve")
    for target in ["eve (eve@example.com)", "Advertising", "France"] { desk.click(target) }
    advice = "You haven't approved this client. Approve them first, on the People screen."
    expect desk.texts(css(".result .alert")) == [advice] and refusal_of(desk) == advice
    expect mara.send(Server.requests.list()).is_empty()

    approve_by_name(mara, "eve")
    expect becomes_true(5s, () => desk.is_visible("All of this is free."))
    wait(1s)
    desk.click("Send request")
    expect mara.send(Server.requests.list()).map(it => it.client) == ["eve"]
  })
}

test "she's told that the client reads the note on a request that she enters" with test_tabs {
  play(() => {
    (mara, ann) = (photographer(), joined("ann"))
    desk = mara.open_tab("/pictures/{add_picture(mara, "Fog")}/request")
    desk.type("Client", "ann")
    for target in ["ann (ann@example.com)", "Advertising", "France"] { desk.click(target) }
    desk.type("What's it for?", "By phone")
    is_reminded = desk.is_visible("The client will read this, so don't name another client.")
    desk.click("Send request")
    expect ann.open_tab(desk.address()).is_visible("By phone")
    expect is_reminded
  })
}
