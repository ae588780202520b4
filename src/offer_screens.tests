// Offers, played through the page. offers.tests plays them against the server.
import test_tabs { BrowserTab, css }
import server/scenarios { TestClient, becomes_true, kill, start, wait }
import ../share/fees { Amount }
import ../share/samples { book_covers, date }
import ./decisions { Proposal }
import ./helpers/accounts { id_of, signed_in }
import ./helpers/actions {
  drawn_pieces, ending, extending, grant_free, licensed, usual_terms, wait_until,
}
import ./helpers/cast { partly_clashing }
import ./licenses
import ./main { play }
import ./offers
import ./people

with scenarios, test_tabs

// Opens the request as the photographer, and fills in the usual offer.
fn drafting(mara: TestClient, request_id: Str) -> BrowserTab {
  desk = mara.open_tab("/requests/{request_id}")
  desk.click("Make an offer")
  fill_in(desk, [("Last day", "2028-03-31"), ("Fee", "1,250.50"), ("Deadline", "2027-03-08")])
  desk
}

fn fill_in(tab: BrowserTab, fields: [(Str, Str)]) {
  for (label, text) in fields { tab.type(label, text) }
}

fn listed_offers(tab: BrowserTab) -> List<Text> { tab.texts(css(".offer summary")) }

test "she sees an offer cut before she sends it, and its client confirms and accepts it" {
  play(() => {
    (cast, bos) = partly_clashing()
    desk = drafting(cast.mara, bos)
    desk.type("Message", "One year first.")
    expect desk.texts(css("dialog .pieces .words")) == [
      "Book covers · Germany 1 Apr 2027 – 31 Mar 2028 · 366 days",
      "Book covers · France 1 Jun 2027 – 31 Mar 2028 · 305 days",
    ]
    expect desk.is_visible("EUR 1,250.50 for 2 pieces, held until the end of 8 Mar 2027 (UTC).")
    desk.click("Send the offer")
    expect drawn_pieces(desk) == [
      "Available | Book covers · France, Germany | 1 Apr 2028 – 31 Mar 2030 · 730 days",
      "Offered | Book covers · Germany | 1 Apr 2027 – 31 Mar 2028 · 366 days",
      "Offered | Book covers · France | 1 Jun 2027 – 31 Mar 2028 · 305 days",
      "Clashes | Book covers · France | 1 Apr 2027 – 31 May 2027 · 61 days",
    ]
    expect desk.texts(css("main button")) == ["Extend", "Retract", "Decline"]

    tab = cast.bo.open_tab("/requests/{bos}")
    expect listed_offers(tab) == ["EUR 1,250.50 Open until the end of 8 Mar 2027 (UTC)"]
    expect tab.count(css(".offer li")) == 2 and tab.is_visible("“One year first.”")
    expect tab.texts(css("main button")) == ["Turn down", "Accept", "Withdraw"]
    tab.click("Accept")
    expect tab.is_visible("Accept this offer for EUR\u{a0}1,250.50?")
    expect cast.bo.send(Server.licenses.list()).is_empty()
    tab.click("Accept it")
    expect listed_offers(tab) == ["EUR 1,250.50 Accepted on 1 Mar 2027"]
    expect cast.bo.send(Server.licenses.list())
        .map(it => cast.bo.open_tab("/licenses/{it.id}").texts(css(".fee")))
      == List.filled(2, ["EUR 1,250.50 for the whole offer that this license came from"])
  })
}

test "she offers just the pieces that she leaves ticked, in the currency that she picks" {
  play(() => {
    (cast, bos) = partly_clashing()
    desk = cast.mara.open_tab("/requests/{bos}")
    desk.click("Grant Book covers · France, 1 Jun 2027 – 31 Mar 2030")
    desk.click("Make an offer")
    fill_in(desk, [
      ("First day", "2029-04-01"), ("Fee", "0"), ("Currency", "gbp"), ("Deadline", "2027-04-30"),
    ])
    desk.click("Send the offer")
    expect listed_offers(desk) == ["GBP 0.00 Open until the end of 30 Apr 2027 (UTC)"]
    expect desk.texts(css(".offer li"))
      == ["Book covers · Germany 1 Apr 2029 – 31 Mar 2030 · 365 days"]
  })
}

test "the form says why it refuses an offer" {
  play(() => {
    (cast, bos) = partly_clashing()
    desk = drafting(cast.mara, bos)
    (changes, reason): (List<(Str, Str)>, Str) = each(
      ([("Fee", "-1")], "from 0.00 to 9,999,999.99"),
      ([("Fee", "12.345")], "at most two digits after the point"),
      ([("Fee", "10,000,000")], "from 0.00 to 9,999,999.99"),
      ([("Deadline", "")], "Choose a deadline."),
      ([("Deadline", "2027-02-28")], "That deadline has passed."),
      ([("Deadline", "2027-05-01")], "at most 60 days ahead"),
      ([("First day", "2028-04-01")], "there's nothing to offer"),
      ([("Last day", "2027-04-02"), ("Deadline", "2027-04-03")], "later than 2 Apr 2027"),
    )
    fill_in(desk, changes)
    desk.click("Send the offer")
    expect desk.has_text(css("dialog"), reason) and cast.april_for_cy() == [:available]
  })
}

test "a message of over 2,000 characters stops a refusal or an offer, and one of 2,000 is sent" {
  set_time_limit(2m)
  play(() => {
    (cast, bos) = partly_clashing()
    desk = cast.mara.open_tab("/requests/{bos}")
    desk.click("Decline")
    desk.type("Message", "x".repeat(2_001))
    desk.click("Decline it")
    expect desk.has_text(css("dialog"), "Keep this to 2,000 characters.")
    expect desk.texts(css("header .stage")) == ["Waiting, partly free"]

    for target in ["Cancel", "Make an offer"] { desk.click(target) }
    fill_in(desk, [("Fee", "100"), ("Deadline", "2027-03-08"), ("Message", "x".repeat(2_001))])
    desk.click("Send the offer")
    expect desk.has_text(css("dialog"), "Keep this to 2,000 characters.")
    expect desk.texts(css("header .stage")) == ["Waiting, partly free"]
    desk.type("Message", "x".repeat(2_000))
    desk.click("Send the offer")
    expect listed_offers(desk) == ["EUR 100.00 Open until the end of 8 Mar 2027 (UTC)"]
  })
}

test "an offer isn't sent if its pieces change while she fills it in" {
  play(() => {
    (cast, bos) = partly_clashing()
    desk = drafting(cast.mara, bos)
    cast.mara.send(ending(cast.ann.send(Server.licenses.list())[0], "2027-05-01"))
    wait(5s)
    desk.click("Send the offer")
    expect desk.has_text(css("dialog"), "changed") and listed_offers(desk).is_empty()
  })
}

test "a client who is confirming an offer as it's replaced accepts neither, and is told" {
  play(() => {
    (cast, bos) = partly_clashing()
    _ = cast.offer(bos)
    (tab, desk) = (cast.bo.open_tab("/requests/{bos}"), cast.mara.open_tab("/requests/{bos}"))
    tab.click("Accept")
    for target in ["Retract", "Retract it"] { desk.click(target) }
    _ = cast.offer(bos, usual_terms(1_500))
    wait(5s)
    expect tab.screen().contains("changed before you could answer")
      and not tab.is_visible("Accept it")

    for target in ["Turn down", "Turn it down"] { tab.click(target) }
    expect listed_offers(tab)
      == ["EUR 1,500.00 Turned down on 1 Mar 2027", "EUR 1,250.50 Retracted on 1 Mar 2027"]
    expect cast.bo.send(Server.licenses.list()).is_empty()
  })
}

test "a client whose acceptance is overtaken by a retraction is told" {
  play(() => {
    (cast, bos) = partly_clashing()
    id = cast.offer(bos)
    tab = cast.bo.open_tab("/requests/{bos}")
    tab.click("Accept")
    tab.set_network(:late_request(2s))
    tab.click("Accept it")
    cast.mara.send(Server.decisions.retract(id))
    tab.set_network(:ok)
    expect becomes_true(
      15s,
      () => tab.screen().contains("isn't open any more. It's marked “Retracted”."),
    )
    expect cast.bo.send(Server.licenses.list()).is_empty()
  })
}

test "open pages follow an offer's lapse at midnight" {
  play(() => {
    (cast, bos) = partly_clashing()
    (cys, _) = (cast.ask_for_cy(), cast.offer(bos))
    wait_until("2027-03-08T23:59:50Z")
    (cy, bo) = (cast.cy.open_tab("/requests/{cys}"), cast.bo.open_tab("/requests/{bos}"))
    expect cy.texts(css(".verdict")) == ["Available", "Clashes", "Passed"]
      and bo.is_visible("Accept")
    wait(15s)
    expect drawn_pieces(cy) == [
      "Available | Book covers · Germany | 9 Mar 2027 – 30 Apr 2027 · 53 days",
      "Passed | Book covers · Germany | 1 Mar 2027 – 8 Mar 2027 · 8 days",
    ]
    expect listed_offers(bo) == ["EUR 1,250.50 Lapsed at the end of 8 Mar 2027 (UTC)"]
    expect not bo.is_visible("Accept")
  })
}

test "a client is told which days have passed before they accept, and the fee outlasts an ending" {
  play(() => {
    (cast, _) = partly_clashing()
    (cys, _) = cast.offer_japan()
    rule = "Offered days that pass before it's accepted are lost, and the fee stays the same."
    expect cast.cy.open_tab("/requests/{cys}").texts(css(".lost-days")) == [rule]

    wait_until("2027-03-05T12:00:00Z")
    tab = cast.cy.open_tab("/requests/{cys}")
    tab.click("Accept")
    expect tab.has_text(css("dialog"), "1 Mar 2027 – 4 Mar 2027 have passed. {rule}")
    tab.click("Accept it")
    held = cast.cy.send(Server.licenses.list())[0]
    cast.mara.send(ending(held, "2027-03-20"))
    license = cast.cy.open_tab("/licenses/{held.id}")
    expect license.is_visible("5 Mar 2027 – 19 Mar 2027 (15 days)")
    expect license.is_visible("USD 80.00 for the whole offer that this license came from")
  })
}

test "a license that's granted outright shows no fee, and leaves nothing to accept" {
  play(() => {
    (cast, bos) = partly_clashing()
    grant_free(cast.mara, bos)
    for held in cast.mara.send(Server.licenses.list()) {
      expect not cast.mara.open_tab("/licenses/{held.id}").is_visible("Fee")
    }

    expect cast.bo.open_tab("/requests/{bos}").count(css(".offers")) == 0
  })
}

// ## Beyond the request's own page

const bos_row = "Fog for bo Exclusive · held until the end of 8 Mar 2027 (UTC) EUR 1,250.50"

test "the desk lists open offers by deadline and in no other list, and a client sees their own" {
  play(() => {
    (cast, bos) = partly_clashing()
    _ = cast.offer_japan()
    id = cast.offer(bos)
    desk = cast.mara.open_tab("/")
    expect desk.texts(css(".offers li"))
      == [bos_row, "Fog for cy Shared · held until the end of 10 Mar 2027 (UTC) USD 80.00"]
    expect desk.count(css(".ready, .blocked")) == 0 and desk.is_visible("Nothing to decide")
    expect desk.texts(css(".stats dd")) == ["0", "0", "1", "0"]
    expect cast.ann.open_tab("/").count(css(".offers")) == 0
    tab = cast.bo.open_tab("/")
    expect tab.texts(css(".offers li")) == [bos_row.replace(" for bo", "")]
    tab.click(css(".offers a"))
    expect tab.is_visible("Accept")

    cast.bo.send(Server.offers.accept(id))
    expect becomes_true(5s, () => desk.texts(css(".offers a")) == ["Fog for cy"])
    expect desk.texts(css(".ready a")) == ["Fog for bo"]
    desk.close()
    tab.close()
    wait_until("2027-03-11T00:00:00Z")
    expect cast.mara.open_tab("/").texts(css(".ready a, .offers a")) == ["Fog for bo", "Fog for cy"]
  })
}

test "her calendar and a blocked request name a hold, and another client's show only a clash" {
  play(() => {
    (cast, bos) = partly_clashing()
    (cys, _, _) = (cast.ask_for_cy(), cast.offer_japan(), cast.offer(bos))
    hold = "On hold until the end of"
    expect cast.mara.open_tab("/pictures/{cast.fog}").texts(css(".calendar .is-offered .words"))
      == [
        "cy · Shared {hold} 10 Mar 2027 (UTC) Editorial · Japan 1 Mar 2027 – 31 Mar 2027",
        "bo · Exclusive {hold} 8 Mar 2027 (UTC) Book covers · Germany 1 Apr 2027 – 31 Mar 2028",
        "bo · Exclusive {hold} 8 Mar 2027 (UTC) Book covers · France 1 Jun 2027 – 31 Mar 2028",
      ]
    expect cast.mara.open_tab("/requests/{cys}").texts(css(".offers-in-the-way li")) == [bos_row]

    // Ann's license and Bo's hold touch in France, so they're drawn as one.
    expect cast.cy.open_tab("/pictures/{cast.fog}").texts(css(".calendar .words")) == [
      "cy · Shared {hold} 10 Mar 2027 (UTC) Editorial · Japan 1 Mar 2027 – 31 Mar 2027",
      "Held exclusively by someone else Book covers · France 1 Mar 2027 – 31 Mar 2028",
      "Held exclusively by someone else Book covers · Germany 1 Apr 2027 – 31 Mar 2028",
    ]
    expect not cast.cy.open_tab("/requests/{cys}").screen().lower_ascii().contains("offer")
  })
}

test "a disabled client's offer holds and stays on her desk, until its request is closed" {
  is_declined = each(true, false)
  play(() => {
    var (cast, bos) = partly_clashing()
    (id, bo_id) = (cast.offer(bos), id_of(cast.mara, "bo"))
    cast.mara.send(Server.people.set_disabled(bo_id, true))
    kill()
    start([])
    desk = cast.mara.open_tab("/")
    expect desk.texts(css(".offers li")) == [bos_row] and cast.april_for_cy() == [:clash]

    cast.mara.send(Server.people.set_disabled(bo_id, false))
    cast.bo = signed_in("bo")
    cast.close_request(bos, is_declined)
    expect becomes_true(5s, () => desk.count(css(".offers")) == 0)
    expect cast.bo.send(Server.offers.accept(id)) fails e and e.kind is :invalid
    expect cast.april_for_cy() == [:available]
    expect listed_offers(cast.bo.open_tab("/requests/{bos}"))
      == ["EUR 1,250.50 Request {if is_declined { "declined" } else { "withdrawn" }} on 1 Mar 2027"]
  })
}

test "a client is shown a license of their own that repeats what they're offered" {
  play(() => {
    (cast, bos) = partly_clashing()
    _ = cast.offer(bos)
    _ = licensed(cast.bo, cast.fog, book_covers([:germany], "2027-04-01", "2027-04-30"))
    expect cast.bo.open_tab("/requests/{bos}").texts(css(".already-held a")) == ["bo · Exclusive"]
  })
}

// ## Extending

// Extends the one offer that the request's page lets her.
fn extend_from_page(mara: TestClient, request_id: Str, deadline: Str) -> BrowserTab {
  desk = mara.open_tab("/requests/{request_id}")
  desk.click("Extend")
  desk.type("New deadline", deadline)
  desk.click("Extend it")
  desk
}

test "each new deadline shows wherever the old one did, and the request gives the original" {
  play(() => {
    (cast, bos) = partly_clashing()
    (cys, _) = (cast.ask_for_cy(), cast.offer(bos))
    for (today, deadline) in [("05", "15"), ("12", "20")] {
      wait_until("2027-03-{today}T12:00:00Z")
      desk = extend_from_page(cast.mara, bos, "2027-03-{deadline}")
      expect desk.is_visible("The offer to bo has been extended.") and desk.count(css("form")) == 0
      (tab, until) =
        (cast.bo.open_tab("/requests/{bos}"), "until the end of {deadline} Mar 2027 (UTC)")
      for page in [desk, tab] {
        expect listed_offers(page) == ["EUR 1,250.50 Open {until}"]
        expect page.texts(css(".offer > .muted")) == [
          "Offered on 1 Mar 2027, and extended to {deadline} Mar 2027. Its original deadline was 8 Mar 2027. The fee covers all of these exclusive rights.",
        ]
      }

      expect tab.texts(css("main button")) == ["Turn down", "Accept", "Withdraw"]
      for (page, address) in [(tab, "/"), (desk, "/"), (desk, "/requests/{cys}")] {
        page.visit(address)
        expect page.texts(css(".offers small, .offers-in-the-way small"))
          == ["Exclusive · held {until}"]
      }

      for page in [desk, tab] {
        page.visit("/pictures/{cast.fog}")
        expect page.texts(css(".hold")) == List.filled(2, "On hold {until}")
        page.close()
      }
    }
  })
}

test "the form says why an extension is refused" {
  play(() => {
    (cast, bos) = partly_clashing()
    _ = cast.offer(bos)
    wait_until("2027-03-05T12:00:00Z")
    (deadline, reason) =
      each(("2027-03-08", "later than 8 Mar 2027"), ("2027-05-05", "at most 60 days"))
    desk = extend_from_page(cast.mara, bos, deadline)
    expect desk.has_text(css("dialog"), reason)
    desk.click("Cancel")
    expect desk.has_text(
      css(".offer"),
      "Offered on 1 Mar 2027, with a deadline of 8 Mar 2027. The fee",
    )
  })
}

test "she's told if the offer is answered while she fills in its new deadline" {
  play(() => {
    (cast, bos) = partly_clashing()
    id = cast.offer(bos)
    desk = cast.mara.open_tab("/requests/{bos}")
    desk.click("Extend")
    desk.type("New deadline", "2027-03-15")
    cast.bo.send(Server.offers.accept(id))
    wait(5s)
    desk.click("Extend it")
    expect desk.has_text(css("dialog"), "It's marked “Accepted”.")
    expect desk.count(css(".offer button")) == 0
  })
}

test "the page lets her extend a lapsed offer for 14 days, while its request is waiting" {
  (moment, is_withdrawn) = each(("22T23:59", false), ("23T00:00", false), ("09T00:00", true))
  play(() => {
    (cast, bos) = partly_clashing()
    _ = cast.offer(bos)
    wait_until("2027-03-{moment}:00Z")
    expect cast.bo.open_tab("/requests/{bos}").count(css(".offer button")) == 0
    if is_withdrawn { cast.close_request(bos, is_declined: false) }
    desk = cast.mara.open_tab("/requests/{bos}")
    if moment == "22T23:59" {
      expect desk.texts(css(".offer button")) == ["Extend"]
      expect listed_offers(extend_from_page(cast.mara, bos, "2027-03-22"))
        == ["EUR 1,250.50 Open until the end of 22 Mar 2027 (UTC)"]
    } else {
      expect listed_offers(desk) == ["EUR 1,250.50 Lapsed at the end of 8 Mar 2027 (UTC)"]
      expect not desk.is_visible("Extend")
    }
  })
}

test "a client whose lapsed offer is extended is told which days have passed, and accepts" {
  play(() => {
    (cast, _) = partly_clashing()
    (cys, id) = cast.offer_japan(deadline: "2027-03-03")
    wait_until("2027-03-10T12:00:00Z")
    tab = cast.cy.open_tab("/requests/{cys}")
    cast.mara.send(extending(id, "2027-03-31"))
    expect becomes_true(5s, () => tab.is_visible("Accept"))
    tab.click("Accept")
    expect tab.has_text(css("dialog"), "1 Mar 2027 – 9 Mar 2027 have passed.")
    tab.click("Accept it")
    tab.visit("/licenses/{cast.cy.send(Server.licenses.list())[0].id}")
    expect tab.is_visible("10 Mar 2027 – 31 Mar 2027 (22 days)")
    expect tab.is_visible("USD 80.00 for the whole offer that this license came from")
  })
}

fn lapses_on_desk(mara: TestClient, queue: Str = "ready") -> List<Text> {
  desk = mara.open_tab("/")
  found = desk.texts(css(".{queue} a, .{queue} .lapse"))
  desk.close()
  found
}

fn lapsed_on(day: Int) -> Text { "Its offer lapsed at the end of {day} Mar 2027 (UTC)." }

test "her desk tells of a lapse, and of the next one after she extends the offer" {
  play(() => {
    (cast, bos) = partly_clashing()
    _ = cast.offer(bos)
    wait_until("2027-03-09T00:00:00Z")
    expect lapses_on_desk(cast.mara) == ["Fog for bo", lapsed_on(8)]

    desk = extend_from_page(cast.mara, bos, "2027-03-12")
    expect desk.texts(css(".verdict")) == ["Available", "Offered", "Offered", "Clashes"]
    desk.visit("/")
    row = bos_row.replace("8 Mar", "12 Mar")
    expect desk.count(css(".ready, .lapse")) == 0 and desk.texts(css(".offers li")) == [row]
    tab = cast.bo.open_tab("/")
    expect tab.texts(css(".offers li")) == [row.replace(" for bo", "")]
    for page in [desk, tab] { page.close() }

    wait_until("2027-03-13T00:00:00Z")
    expect lapses_on_desk(cast.mara) == ["Fog for bo", lapsed_on(12)]
  })
}

test "her desk tells of a lapse only for the offer that was open last, even once it's blocked" {
  play(() => {
    (cast, bos) = partly_clashing()
    (_, _) = (cast.ask_for_cy(), cast.offer(bos))
    wait_until("2027-03-09T00:00:00Z")
    expect lapses_on_desk(cast.mara) == ["Fog for bo", lapsed_on(8), "Fog for cy"]
    terms = Proposal { ..usual_terms(), deadline: date("2027-03-10") }
    cast.mara.send(Server.decisions.retract(cast.offer(bos, terms)))
    expect lapses_on_desk(cast.mara) == ["Fog for bo", "Fog for cy"]

    _ = cast.offer(bos, terms)
    wait_until("2027-03-31T00:00:00Z")
    _ = licensed(cast.ann, cast.fog, book_covers([:france, :germany], "2027-04-01", "2030-03-31"))
    expect lapses_on_desk(cast.mara, "blocked") == ["Fog for bo", lapsed_on(10)]
  })
}

test "her desk goes by an older offer that she has extended since a newer one ended" {
  (is_second_retracted, is_first_accepted) = each((false, false), (false, true), (true, false))
  play(() => {
    (cast, bos) = partly_clashing()
    first = cast.offer(bos)
    wait_until("2027-03-09T12:00:00Z")
    second = cast.offer(bos, Proposal { ..usual_terms(), deadline: date("2027-03-10") })
    if is_second_retracted { cast.mara.send(Server.decisions.retract(second)) }
    wait_until("2027-03-11T12:00:00Z")
    expect lapses_on_desk(cast.mara)[1..] == if is_second_retracted { [] } else { [lapsed_on(10)] }

    cast.mara.send(extending(first, "2027-03-15"))
    wait_until("2027-03-12T12:00:00Z")
    if is_first_accepted { cast.bo.send(Server.offers.accept(first)) }
    wait_until("2027-03-16T00:00:00Z")
    expect lapses_on_desk(cast.mara)[1..] == if is_first_accepted { [] } else { [lapsed_on(15)] }
    expect cast.mara.open_tab("/requests/{bos}").texts(css(".offer-standing")) == [
      if is_second_retracted { "Retracted" } else { "Lapsed" },
      if is_first_accepted { "Accepted" } else { "Lapsed" },
    ]
  })
}

test "each row gives its own request's lapse, and keeps it when the other is declined" {
  play(() => {
    (cast, bos) = partly_clashing()
    (cys, _) = (cast.ask_for_cy(), cast.offer(bos))
    wait_until("2027-03-09T12:00:00Z")
    _ = cast.offer(cys, Proposal { ..usual_terms(), last: none, deadline: date("2027-03-10") })
    wait_until("2027-03-11T12:00:00Z")
    expect lapses_on_desk(cast.mara) == ["Fog for bo", lapsed_on(8), "Fog for cy", lapsed_on(10)]
    cast.decline(cys)
    expect lapses_on_desk(cast.mara) == ["Fog for bo", lapsed_on(8)]
  })
}

// ## On a phone

test "an offer's fee stays on one line on a phone" {
  amount = each(Amount(1_250.50), Amount(9_999_999.99))
  play(() => {
    (cast, bos) = partly_clashing()
    _ = cast.offer(bos, usual_terms(amount))
    tab = cast.bo.open_tab("/requests/{bos}")
    tab.resize(1_200, 800)
    one_line = tab.bounding_box(css(".fee")).height
    tab.resize(390, 800)
    expect tab.bounding_box(css(".fee")).height == one_line

    // This has the widest badge beside it.
    for target in ["Withdraw", "Withdraw it"] { tab.click(target) }
    expect tab.has_text(css(".offer summary"), "Request withdrawn")
    expect tab.bounding_box(css(".fee")).height == one_line
    expect not tab.overflows_horizontally(css(".offer summary"))
  })
}
