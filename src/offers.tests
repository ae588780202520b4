// Offers, played against the server. offer_screens.tests plays them through the page.
import calls { Seen }
import tasks
import server/scenarios { TestClient, checkpoint, kill, move_clock, start, wait }
import ../share/pieces { Piece }
import ../share/rights { Period }
import ../share/samples { book_covers, date, day, scope }
import ../share/wording
import ./decisions { Proposal }
import ./desk
import ./helpers/accounts { id_of }
import ./helpers/actions {
  ask, ending, extending, grant_free, granting, licensed, look_at, proposing, request,
  statuses_if_asked, usual_terms, wait_until,
}
import ./helpers/cast { Cast, japan, partly_clashing }
import ./licenses
import ./main { play }
import ./people
import ./pictures
import ./request_page

with scenarios

fn described(pieces: [Piece]) -> List<Text> {
  pieces
    .map(
      it => "{it.status.name} | {wording.territories(it.scope.territories)} | {wording.dates(it.scope.period)}"
    )
    .sorted()
}

fn offers_from(viewer: TestClient, request_id: Str) -> List<ListedOffer> {
  viewer.send(Server.request_page.get(request_id)).offers
}

fn standings(viewer: TestClient, request_id: Str) -> List<OfferStanding> {
  offers_from(viewer, request_id).map(it => it.standing)
}

test "an offer is cut to its last day, and the rest of its request is as it was" {
  play(() => {
    (cast, bos) = partly_clashing()
    _ = cast.offer(bos)
    expect described(request(cast.bo, bos).pieces) == [
      "available | France, Germany | 1 Apr 2028 – 31 Mar 2030",
      "clash | France | 1 Apr 2027 – 31 May 2027",
      "offered | France | 1 Jun 2027 – 31 Mar 2028",
      "offered | Germany | 1 Apr 2027 – 31 Mar 2028",
    ]
    expect request(cast.bo, bos).stage is :offered and standings(cast.mara, bos) == [:open]
  })
}

test "a hold stops a grant or an offer from an old screen, and lapses when its deadline ends" {
  play(() => {
    (cast, bos) = partly_clashing()
    cys = cast.ask_for_cy()
    old_screen = look_at(cast.mara, cys)
    expect old_screen.pieces.map(it => it.status) == [:available]
    id = cast.offer(bos)
    expect cast.mara.send(granting(old_screen)) fails e and e.code == "changed_elsewhere"
    expect cast.mara.send(proposing(old_screen)) fails e and e.code == "changed_elsewhere"
    expect described(request(cast.cy, cys).pieces) == [
      "available | Germany | 1 Mar 2027 – 31 Mar 2027",
      "clash | Germany | 1 Apr 2027 – 30 Apr 2027",
    ]

    wait_until("2027-03-08T23:59:58Z")
    expect cast.april_for_cy() == [:clash] and standings(cast.mara, bos) == [:open]
    wait_until("2027-03-09T00:00:00Z")
    expect cast.april_for_cy() == [:available] and standings(cast.mara, bos) == [:lapsed]
    expect cast.mara.send(Server.decisions.retract(id)) fails e and e.message.contains("“Lapsed”")
    expect request(cast.bo, bos).stage is :partly_free
  })
}

test "an offer with a bad deadline or no days is refused with its reason, and holds nothing" {
  play(() => {
    ((cast, bos), usual) = (partly_clashing(), usual_terms())
    for (terms, reason) in [
      (Proposal { ..usual, deadline: date("2027-02-28") }, "deadline has passed"),
      (Proposal { ..usual, deadline: date("2027-05-01") }, "at most 60 days"),
      (Proposal { ..usual, first: date("2028-04-01") }, "nothing to offer"),
      (
        Proposal { ..usual, last: date("2027-04-02"), deadline: date("2027-04-03") },
        "last day offered",
      ),
    ] {
      expect cast.offer(bos, terms) fails e and e.kind is :invalid and e.message.contains(reason)
    }

    expect standings(cast.mara, bos).is_empty() and cast.april_for_cy() == [:available]
  })
}

test "a caller with no page can't send a fee that's out of range or finer than a cent" {
  play(() => {
    (cast, bos) = partly_clashing()
    call = cast.mara.new_call(proposing(look_at(cast.mara, bos)))
    for (amount, reason) in [
      ("-1", "from 0.00"), ("10000000", "from 0.00"), ("12.345", "at most 2 digits"),
    ] {
      reply = cast.mara.post(call.path, call.body.replace("1250.50", amount))
      expect reply.status() == 400 and reply.contains(reason)
    }

    expect standings(cast.mara, bos).is_empty()
  })
}

test "a piece drops out if nothing is left, and no more is granted or offered while it's open" {
  play(() => {
    (cast, bos) = partly_clashing()
    _ = cast.offer(bos, Proposal {
      ..usual_terms(0),
      last: date("2027-05-31"),
      deadline: date("2027-04-30"),
    })

    expect offers_from(cast.bo, bos).map(it => (it.fee.in_words(), it.scopes))
      == [("EUR 0.00", [book_covers([:germany], "2027-04-01", "2027-05-31")])]
    expect cast.offer(bos) fails e and e.message.contains("has an open offer")
    expect cast.mara.send(granting(look_at(cast.mara, bos))) fails e
      and e.message.contains("has an open offer")
  })
}

test "only available pieces are offered, each once, and not to a disabled client" {
  play(() => {
    (cast, bos) = partly_clashing()
    seen = Seen.of(look_at(cast.mara, bos))
    (clash, germany) = (
      book_covers([:france], "2027-04-01", "2027-05-31"),
      book_covers([:germany], "2027-04-01", "2030-03-31"),
    )
    for chosen in [List<Scope>(), [germany, clash]] {
      expect cast.mara.send(Server.decisions.offer(seen, chosen, usual_terms())) fails e
        and e.kind is :invalid
    }

    cast.mara.send(Server.people.set_disabled(id_of(cast.mara, "bo"), true))
    expect cast.offer(bos) fails e and e.message.contains("disabled")
    cast.mara.send(Server.people.set_disabled(id_of(cast.mara, "bo"), false))
    _ = cast.mara.send(Server.decisions.offer(seen, [germany, germany], usual_terms()))
    expect offers_from(cast.mara, bos).flat_map(it => it.scopes)
      == [book_covers([:germany], "2027-04-01", "2028-03-31")]
  })
}

test "retracting an offer frees its rights at once, and she can then make another" {
  play(() => {
    (cast, bos) = partly_clashing()
    (before, retracting) = (look_at(cast.mara, bos), Server.decisions.retract(cast.offer(bos)))
    expect cast.bo.send(retracting) fails e and e.kind is :forbidden
    cast.mara.send(retracting)
    expect look_at(cast.mara, bos) == before and cast.april_for_cy() == [:available]

    _ = cast.offer(bos)
    expect cast.mara.send(retracting) fails e and e.message.contains("“Retracted”")
    expect standings(cast.mara, bos) == [:retracted, :open]
  })
}

test "declining or withdrawing a request ends its open offer, and leaves earlier ones alone" {
  is_declined = each(true, false)
  play(() => {
    (cast, bos) = partly_clashing()
    _ = cast.offer(bos, Proposal { ..usual_terms(), deadline: date("2027-03-01") })
    wait(24h)
    cast.mara.send(Server.decisions.retract(cast.offer(bos)))
    _ = cast.offer(bos)
    cast.close_request(bos, is_declined)
    expect standings(cast.mara, bos)
      == [:lapsed, :retracted, if is_declined { :declined } else { :withdrawn }]
    expect cast.april_for_cy() == [:available]
  })
}

test "a request that's offered whole is still waiting, so it can be declined or withdrawn" {
  play(() => {
    (cast, _) = partly_clashing()
    bos = ask(cast.bo, cast.fog, book_covers([:japan], "2027-04-01", "2027-04-30"))
    _ = cast.offer(bos)
    cast.close_request(bos, is_declined: each(true, false))
    expect request(cast.bo, bos).stage is :declined | :withdrawn
  })
}

test "of two offers of the same rights at once, or an offer and a grant, exactly one is made" {
  is_grant = each(false, true)
  play(() => {
    (cast, bos) = partly_clashing()
    (for_bo, for_cy) = (look_at(cast.mara, bos), look_at(cast.mara, cast.ask_for_cy()))
    simulate(only: [], () => {
      statuses = tasks.map_index(2, i => {
        if i == 0 { return cast.mara.post_call(proposing(for_bo)).status() }
        if is_grant { return cast.mara.post_call(granting(for_cy)).status() }
        cast.mara.post_call(proposing(for_cy)).status()
      })

      expect statuses.sorted() == [200, 400]
      expect standings(cast.mara, bos).size == if statuses[0] == 200 { 1 } else { 0 }
      expect (look_at(cast.mara, for_cy.id).pieces.size == 2) == (statuses[0] == 200)
    })
  })
}

// ## The answer

// Each of the client's licenses, as "territories | dates | fee".
fn held_by(client: TestClient) -> List<Text> {
  client.send(Server.licenses.list()).map(license => {
    held = license.in_force else panic("it was canceled")
    "{wording.territories(held.territories)} | {wording.dates(held.period)} | {license.fee?.in_words() else "no fee"}"
  })
}

const bos_two: List<Text> = [
  "France | 1 Jun 2027 – 31 Mar 2028 | EUR 1,250.50",
  "Germany | 1 Apr 2027 – 31 Mar 2028 | EUR 1,250.50",
]

test "a client who accepts from two tabs in the last minute gets each piece once" {
  play(() => {
    (cast, bos) = partly_clashing()
    accepting = Server.offers.accept(cast.offer(bos))
    wait_until("2027-03-08T23:59:00Z")
    simulate(only: [], () => {
      expect tasks.map_index(2, _ => cast.bo.post_call(accepting).status()).sorted() == [200, 400]
      expect held_by(cast.bo) == bos_two and standings(cast.mara, bos) == [:accepted]
      expect request(cast.mara, bos).stage.is_ready()
    })
  })
}

test "only its client answers an offer, and only while it's open" {
  play(() => {
    (cast, bos) = partly_clashing()
    at_first = look_at(cast.bo, bos)
    first = cast.offer(bos)
    cast.mara.send(Server.decisions.retract(first))
    expect cast.bo.send(proposing(at_first)) fails e and e.kind is :forbidden
    second = cast.offer(bos, usual_terms(1_500))
    expect cast.bo.send(Server.offers.accept(first)) fails e and e.message.contains("“Retracted”")
    for call in [Server.offers.accept(second), Server.offers.turn_down(second)] {
      expect cast.cy.send(call) fails e and e.message == "There's no such offer."
      expect cast.mara.send(call) fails e and e.kind is :forbidden
    }

    cast.bo.send(Server.offers.turn_down(second))
    expect cast.bo.send(Server.offers.accept(second)) fails e
      and e.message.contains("“Turned down”")
    expect held_by(cast.bo).is_empty() and look_at(cast.bo, bos) == at_first
    expect offers_from(cast.bo, bos).map(it => it.standing) == [:retracted, :turned_down]
  })
}

test "an offer can't be answered once it has lapsed, or its request is closed" {
  play(() => {
    (cast, bos) = partly_clashing()
    (id, label) = (cast.offer(bos), each("Lapsed", "Request declined", "Request withdrawn"))
    if label == "Lapsed" {
      wait_until("2027-03-09T00:00:00Z")
    } else {
      cast.close_request(bos, is_declined: label == "Request declined")
    }

    for call in [Server.offers.accept(id), Server.offers.turn_down(id)] {
      expect cast.bo.send(call) fails e and e.message.contains("“{label}”")
    }

    expect held_by(cast.bo).is_empty()
  })
}

test "a shared hold stops only others' exclusive requests, and the fee outlasts lost days" {
  play(() => {
    (cast, _) = partly_clashing()
    (_, id) = cast.offer_japan()
    expect statuses_if_asked(cast.ann, cast.fog, japan, is_exclusive: false) == [:available]
    expect statuses_if_asked(cast.ann, cast.fog, japan, is_exclusive: true) == [:clash]
    expect statuses_if_asked(cast.cy, cast.fog, japan, is_exclusive: true) == [:available]

    wait_until("2027-03-05T12:00:00Z")
    cast.cy.send(Server.offers.accept(id))
    expect held_by(cast.cy) == ["Japan | 5 Mar 2027 – 31 Mar 2027 | USD 80.00"]
    cast.mara.send(ending(cast.cy.send(Server.licenses.list())[0], "2027-03-20"))
    expect held_by(cast.cy) == ["Japan | 5 Mar 2027 – 19 Mar 2027 | USD 80.00"]
  })
}

test "a piece whose days have all passed makes no license" {
  play(() => {
    (cast, _) = partly_clashing()
    _ = licensed(cast.ann, cast.fog, book_covers([:japan], "2027-03-03", "2027-03-04"))
    bos = ask(cast.bo, cast.fog, book_covers([:japan], "2027-03-01", "2027-03-08"))
    id = cast.offer(bos)
    wait_until("2027-03-08T12:00:00Z")
    cast.bo.send(Server.offers.accept(id))
    expect held_by(cast.bo) == ["Japan | 8 Mar 2027 | EUR 1,250.50"]
  })
}

test "of an acceptance and a retraction at once, exactly one succeeds, and the other is told" {
  play(() => {
    (cast, bos) = partly_clashing()
    id = cast.offer(bos)
    simulate(only: [], () => {
      [his, hers] = tasks.map_index(2, i => {
        if i == 0 { return cast.bo.post_call(Server.offers.accept(id)) }
        cast.mara.post_call(Server.decisions.retract(id))
      }) else panic("there are two")

      if his.status() == 200 {
        expect hers.status() == 400 and hers.contains("Accepted") and held_by(cast.bo) == bos_two
      } else {
        expect hers.status() == 200 and his.contains("Retracted") and held_by(cast.bo).is_empty()
      }
    })
  })
}

test "an acceptance is saved whole and once, even if the server crashes or its disk fails" {
  play(() => {
    (cast, bos) = partly_clashing()
    (accepting, same_call) =
      (Server.offers.accept(cast.offer(bos)), cast.bo.with_header("idempotency-key", "k1"))
    _ = simulate(() => same_call.post_call(accepting))
    same_call.send(accepting)
    expect held_by(cast.bo) == bos_two
  })
}

type Sequel = granted_to_cy | offered_to_cy | granted_to_bo

// Returns the id of Bo's offer, which has just lapsed and then lost some of its rights.
fn lapse_and_then(cast: Cast, bos: Str, sequel: Sequel) -> Text {
  (cys, id) = (cast.ask_for_cy(), cast.offer(bos))
  wait_until("2027-03-09T00:00:10Z")
  match sequel {
    :granted_to_cy => grant_free(cast.mara, cys)
    :granted_to_bo => grant_free(cast.mara, bos)
    :offered_to_cy =>
      _ = cast.offer(cys, Proposal { ..usual_terms(), deadline: date("2027-03-20") })
  }

  id
}

test "putting the clock back doesn't let a lapsed offer take rights that have gone since" {
  sequel = each(Sequel.all)
  play(() => {
    (cast, bos) = partly_clashing()
    id = lapse_and_then(cast, bos, sequel)
    move_clock(-1h)  // The store's own time stands still through a minute or less.
    expect cast.bo.send(Server.offers.accept(id)) fails e and e.message.contains("have gone")
  })
}

// ## Extending

// A refusal has to give its reason, and leave the request's page as it was.
fn expect_refused(mara: TestClient, request_id: Str, call: calls.ExportCall<()>, reason: Str) {
  before = mara.send(Server.request_page.get(request_id))
  expect mara.send(call) fails e and e.kind is :invalid and e.message.contains(reason)
  expect mara.send(Server.request_page.get(request_id)) == before
}

test "an offer that's extended twice is the same offer, and is accepted in its last minute" {
  play(() => {
    (cast, bos) = partly_clashing()
    id = cast.offer(bos, Proposal { ..usual_terms(), message: "One year first." })
    [made] = offers_from(cast.bo, bos) else panic("there's one")
    expect made.original_deadline is none
    for (today, deadline) in [("2027-03-05", "2027-03-15"), ("2027-03-12", "2027-03-20")] {
      wait_until("{today}T12:00:00Z")
      cast.mara.send(extending(id, deadline))
      expect offers_from(cast.bo, bos)
        == [ListedOffer { ..made, deadline: day(deadline), original_deadline: day("2027-03-08") }]
    }

    kill()
    start([])
    wait_until("2027-03-20T23:59:00Z")
    expect cast.april_for_cy() == [:clash]
    cast.bo.send(Server.offers.accept(id))
    expect held_by(cast.bo) == bos_two
  })
}

test "a retired picture's waiting request can be offered, extended and accepted" {
  play(() => {
    (cast, bos) = partly_clashing()
    cast.mara.send(Server.pictures.set_retired(cast.fog, true))
    id = cast.offer(bos)
    cast.mara.send(extending(id, "2027-03-15"))
    cast.bo.send(Server.offers.accept(id))
    expect held_by(cast.bo) == bos_two and cast.bo.send(Server.pictures.list()).is_empty()
  })
}

test "only she extends an offer, and only to a later day that's at most 60 ahead" {
  play(() => {
    (cast, bos) = partly_clashing()
    id = cast.offer(bos)
    wait_until("2027-03-05T12:00:00Z")
    since = checkpoint()
    expect_refused(cast.mara, bos, extending(id, "2027-03-07"), "later than 8 Mar 2027")
    expect_refused(cast.mara, bos, extending(id, "2027-03-08"), "later than 8 Mar 2027")
    expect_refused(cast.mara, bos, extending(id, "2027-05-05"), "at most 60 days")
    for client in [cast.bo, cast.cy] {
      expect client.send(extending(id, "2027-03-15")) fails e and e.kind is :forbidden
    }

    wait(20s)
    expect offers_from(cast.bo, bos).map(it => it.deadline) == [day("2027-03-08")]
    expect since.outgoing_calls("MAIL").is_empty()
    cast.mara.send(extending(id, "2027-05-04"))
  })
}

test "a lapsed offer can be extended until 14 days after its deadline" {
  is_in_time = each(true, false)
  play(() => {
    (cast, bos) = partly_clashing()
    id = cast.offer(bos)
    if is_in_time {
      wait_until("2027-03-22T23:59:00Z")
      cast.mara.send(extending(id, "2027-03-22"))
      expect standings(cast.mara, bos) == [:open] and cast.april_for_cy() == [:clash]
    } else {
      wait_until("2027-03-23T00:00:00Z")
      expect_refused(cast.mara, bos, extending(id, "2027-03-30"), "more than 14 days ago")
    }
  })
}

type Meanwhile = nothing | licensed_to_ann | offered_to_ann | granted_to_cy

test "an extended offer loses the days that have passed, whoever has had those since" {
  meanwhile = each(Meanwhile.all)
  play(() => {
    (cast, _) = partly_clashing()
    (cys, id) = cast.offer_japan(deadline: "2027-03-03")
    wait_until("2027-03-04T12:00:00Z")
    (gap, april) = (
      scope([:japan], [:editorial], "2027-03-04", "2027-03-09"),
      scope([:japan], [:editorial], "2027-04-01", "2027-04-30"),
    )
    match meanwhile {
      :nothing => {}
      :licensed_to_ann => _ = licensed(cast.ann, cast.fog, gap)
      :offered_to_ann => {
        // Her offer is of the gap and of April, and is still open when Cy's is extended.
        _ = licensed(
          cast.cy,
          cast.fog,
          japan.between(day("2027-03-10"), none) else panic("it has those"),
        )
        anns = ask(cast.ann, cast.fog, Scope {
          ..gap,
          period: Period { first: gap.period.first, last: april.period.last },
        })

        terms = Proposal { ..usual_terms(), deadline: date("2027-03-20") }
        _ = cast.offer(anns, terms)
      }
      :granted_to_cy => {
        terms = Proposal { ..usual_terms(), last: date("2027-03-09") }
        cast.cy.send(Server.offers.accept(cast.offer(cys, terms)))
      }
    }

    wait_until("2027-03-10T12:00:00Z")
    expect_refused(cast.mara, cys, extending(id, "2027-03-09"), "deadline has passed")
    expect_refused(cast.mara, cys, extending(id, "2027-04-01"), "last day offered")
    cast.mara.send(extending(id, "2027-03-31"))
    cast.cy.send(Server.offers.accept(id))
    expect held_by(cast.cy).last() == "Japan | 10 Mar 2027 – 31 Mar 2027 | USD 80.00"
    for other in cast.ann.send(Server.desk.get()).offers {
      cast.ann.send(Server.offers.accept(other.id))
    }
  })
}

test "an offer that has ended in any way but a lapse can't be extended" {
  ending = each(OfferStanding.all.filter(it => it is not :open | :lapsed))
  play(() => {
    (cast, bos) = partly_clashing()
    id = cast.offer(bos)
    match ending {
      :accepted => cast.bo.send(Server.offers.accept(id))
      :turned_down => cast.bo.send(Server.offers.turn_down(id))
      :retracted => cast.mara.send(Server.decisions.retract(id))
      else => cast.close_request(bos, is_declined: ending is :declined)
    }

    expect_refused(cast.mara, bos, extending(id, "2027-03-15"), "“{ending.label}”")
  })
}

test "a disabled client's offer can't be extended until they're enabled" {
  play(() => {
    (cast, bos) = partly_clashing()
    (id, bo_id) = (cast.offer(bos), id_of(cast.mara, "bo"))
    wait_until(each("2027-03-05T12:00:00Z", "2027-03-09T12:00:00Z"))
    cast.mara.send(Server.people.set_disabled(bo_id, true))
    expect_refused(cast.mara, bos, extending(id, "2027-03-15"), "disabled")
    cast.mara.send(Server.people.set_disabled(bo_id, false))
    cast.mara.send(extending(id, "2027-03-15"))
  })
}

test "a lapsed offer can't be extended once its request is closed" {
  play(() => {
    (cast, bos) = partly_clashing()
    id = cast.offer(bos)
    wait_until("2027-03-09T00:00:00Z")
    cast.close_request(bos, is_declined: each(true, false))
    expect_refused(cast.mara, bos, extending(id, "2027-03-15"), "declined or withdrawn")
  })
}

test "a lapsed offer can't be extended while its rights have gone, even if the clock is put back" {
  (sequel, is_clock_back) = (each(Sequel.all), each(false, true))
  play(() => {
    (cast, bos) = partly_clashing()
    id = lapse_and_then(cast, bos, sequel)
    if is_clock_back { move_clock(-1h) }
    expect_refused(cast.mara, bos, extending(id, "2027-03-15"), "since it lapsed")
  })
}

test "a lapsed offer can be extended once what was in its way has ended" {
  play(() => {
    (cast, bos) = partly_clashing()
    id = lapse_and_then(cast, bos, :granted_to_cy)
    cast.mara.send(ending(cast.cy.send(Server.licenses.list())[0], "2027-04-01"))
    rest = cast.offer(bos, Proposal {
      ..usual_terms(),
      first: date("2028-04-01"),
      last: none,
      deadline: date("2027-03-20"),
    })

    expect_refused(cast.mara, bos, extending(id, "2027-03-15"), "another open offer")
    cast.mara.send(Server.decisions.retract(rest))
    cast.mara.send(extending(id, "2027-03-15"))
    cast.bo.send(Server.offers.accept(id))
    expect held_by(cast.bo) == bos_two
  })
}

test "of an extension and a grant of the lapsed offer's rights at once, exactly one is made" {
  play(() => {
    (cast, bos) = partly_clashing()
    (cys, id) = (cast.ask_for_cy(), cast.offer(bos))
    wait_until("2027-03-09T12:00:00Z")
    racing = [extending(id, "2027-03-15"), granting(look_at(cast.mara, cys))]
    simulate(only: [], () => {
      statuses = tasks.map_index(2, i => cast.mara.post_call(racing[i]).status())
      expect statuses.sorted() == [200, 400]
      expect (standings(cast.mara, bos), held_by(cast.cy).size)
        == if statuses[0] == 200 { ([:open], 0) } else { ([:lapsed], 1) }
    })
  })
}
