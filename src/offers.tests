// The ticket's cases for offers, played against the server.
import calls { Seen }
import tasks
import server/scenarios { TestClient, checkpoint, kill, move_clock, start, wait }
import ../share/fees
import ../share/pieces { Piece, Status }
import ../share/rights { Period }
import ../share/samples { book_covers, date, day, scope }
import ../share/wording
import ./decisions { Proposal }
import ./desk
import ./helpers/accounts { id_of, joined, photographer }
import ./helpers/actions {
  add_picture, ask, ending, extending, grant_free, granting, licensed, look_at, proposing, request,
  usual_terms, wait_until,
}
import ./licenses
import ./licensing { Wanted }
import ./main { play }
import ./people
import ./request_page

with scenarios

// Ann holds "Fog" exclusively for book covers in France until 31 May 2027. Bo has asked for France
// and Germany from 1 April 2027 to 31 March 2030, and `bos` is that request's id.
pub data Fog {
  mara: TestClient,
  ann: TestClient,
  bo: TestClient,
  cy: TestClient,
  picture_id: Text,
  bos: Text,
}

pub fn Fog.new() -> Fog {
  (mara, ann, bo, cy) = (photographer(), joined("ann"), joined("bo"), joined("cy"))
  picture_id = add_picture(mara, "Fog")
  _ = licensed(ann, picture_id, book_covers([:france], "2027-03-01", "2027-05-31"))
  bos = ask(bo, picture_id, book_covers([:france, :germany], "2027-04-01", "2030-03-31"))
  Fog { mara, ann, bo, cy, picture_id, bos }
}

pub fn Fog.offer(self, terms: Proposal = usual_terms()) -> Text {
  @mara.send(proposing(look_at(@mara, @bos), terms))
}

pub fn Fog.ask_for_cy(self) -> Text {
  ask(@cy, @picture_id, book_covers([:germany], "2027-03-01", "2027-04-30"), is_exclusive: false)
}

// What a shared request from Cy, for Germany in April, would get.
pub fn Fog.april_for_cy(self) -> List<Status> {
  preview(
    @cy,
    @picture_id,
    book_covers([:germany], "2027-04-01", "2027-04-30"),
    is_exclusive: false,
  )
}

fn preview(client: TestClient, picture_id: Str, wanted: Scope, is_exclusive: Bool) -> List<Status> {
  found = client.send(Server.requests.preview(Wanted { picture_id, is_exclusive, scope: wanted }))
  found.pieces.map(piece => piece.status)
}

fn described(pieces: [Piece]) -> List<Text> {
  pieces
    .map(
      it => "{it.status.name} | {wording.territories(it.scope.territories)} | {wording.dates(it.scope.period)}"
    )
    .sorted()
}

fn offers_from(viewer: TestClient, request_id: Str) -> List<ListedOffer> {
  viewer.send(Server.request_page.get(request_id)).offers
}

fn Fog.standings(self) -> List<OfferStanding> { offers_from(@mara, @bos).map(it => it.standing) }

test "an offer is cut to its last day, and the rest of its request is as it was" {
  play(() => {
    fog = Fog()
    _ = fog.offer()
    expect described(request(fog.bo, fog.bos).pieces) == [
      "available | France, Germany | 1 Apr 2028 – 31 Mar 2030",
      "clash | France | 1 Apr 2027 – 31 May 2027",
      "offered | France | 1 Jun 2027 – 31 Mar 2028",
      "offered | Germany | 1 Apr 2027 – 31 Mar 2028",
    ]
    expect request(fog.bo, fog.bos).stage is :offered and fog.standings() == [:open]
  })
}

test "a hold stops a grant or an offer from an old screen, and lapses when its deadline ends" {
  play(() => {
    fog = Fog()
    cys = fog.ask_for_cy()
    old_screen = look_at(fog.mara, cys)
    expect old_screen.pieces.map(it => it.status) == [:available]
    id = fog.offer()
    expect fog.mara.send(granting(old_screen)) fails e and e.code == "changed_elsewhere"
    expect fog.mara.send(proposing(old_screen)) fails e and e.code == "changed_elsewhere"
    expect described(request(fog.cy, cys).pieces) == [
      "available | Germany | 1 Mar 2027 – 31 Mar 2027",
      "clash | Germany | 1 Apr 2027 – 30 Apr 2027",
    ]

    wait_until("2027-03-08T23:59:58Z")
    expect fog.april_for_cy() == [:clash] and fog.standings() == [:open]
    wait_until("2027-03-09T00:00:00Z")
    expect fog.april_for_cy() == [:available] and fog.standings() == [:lapsed]
    expect fog.mara.send(Server.decisions.retract(id)) fails e and e.message.contains("“Lapsed”")
    expect request(fog.bo, fog.bos).stage is :partly_free
  })
}

test "an offer with a bad deadline or no days is refused with its reason, and holds nothing" {
  play(() => {
    (fog, usual) = (Fog(), usual_terms())
    for (terms, reason) in [
      (Proposal { ..usual, deadline: date("2027-02-28") }, "deadline has passed"),
      (Proposal { ..usual, deadline: date("2027-05-01") }, "at most 60 days"),
      (Proposal { ..usual, first: date("2028-04-01") }, "nothing to offer"),
      (
        Proposal { ..usual, last: date("2027-04-02"), deadline: date("2027-04-03") },
        "last day offered",
      ),
    ] {
      expect fog.offer(terms) fails e and e.kind is :invalid and e.message.contains(reason)
    }

    expect fog.standings().is_empty() and fog.april_for_cy() == [:available]
  })
}

test "a caller with no page can't send a fee that's out of range or finer than a cent" {
  play(() => {
    fog = Fog()
    call = fog.mara.new_call(proposing(look_at(fog.mara, fog.bos)))
    for (amount, reason) in [
      ("-1", "from 0.00"), ("10000000", "from 0.00"), ("12.345", "at most 2 digits"),
    ] {
      reply = fog.mara.post(call.path, call.body.replace("1250.50", amount))
      expect reply.status() == 400 and reply.contains(reason)
    }

    expect fog.standings().is_empty()
  })
}

test "a piece drops out if nothing is left, and no more is granted or offered while it's open" {
  play(() => {
    fog = Fog()
    _ = fog.offer(Proposal {
      ..usual_terms(0),
      last: date("2027-05-31"),
      deadline: date("2027-04-30"),
    })

    expect offers_from(fog.bo, fog.bos).map(it => (it.fee.in_words(), it.scopes))
      == [("EUR 0.00", [book_covers([:germany], "2027-04-01", "2027-05-31")])]
    expect fog.offer() fails e and e.message.contains("has an open offer")
    expect fog.mara.send(granting(look_at(fog.mara, fog.bos))) fails e
      and e.message.contains("has an open offer")
  })
}

test "only available pieces are offered, each once, and not to a disabled client" {
  play(() => {
    fog = Fog()
    seen = Seen.of(look_at(fog.mara, fog.bos))
    (clash, germany) = (
      book_covers([:france], "2027-04-01", "2027-05-31"),
      book_covers([:germany], "2027-04-01", "2030-03-31"),
    )
    for chosen in [List<Scope>(), [germany, clash]] {
      expect fog.mara.send(Server.decisions.offer(seen, chosen, usual_terms())) fails e
        and e.kind is :invalid
    }

    fog.mara.send(Server.people.set_disabled(id_of(fog.mara, "bo"), true))
    expect fog.offer() fails e and e.message.contains("disabled")
    fog.mara.send(Server.people.set_disabled(id_of(fog.mara, "bo"), false))
    _ = fog.mara.send(Server.decisions.offer(seen, [germany, germany], usual_terms()))
    expect offers_from(fog.mara, fog.bos).flat_map(it => it.scopes)
      == [book_covers([:germany], "2027-04-01", "2028-03-31")]
  })
}

test "retracting an offer frees its rights at once, and she can then make another" {
  play(() => {
    fog = Fog()
    (before, retracting) = (look_at(fog.mara, fog.bos), Server.decisions.retract(fog.offer()))
    expect fog.bo.send(retracting) fails e and e.kind is :forbidden
    fog.mara.send(retracting)
    expect look_at(fog.mara, fog.bos) == before and fog.april_for_cy() == [:available]

    _ = fog.offer()
    expect fog.mara.send(retracting) fails e and e.message.contains("“Retracted”")
    expect fog.standings() == [:retracted, :open]
  })
}

pub fn Fog.close_request(self, is_declined: Bool) {
  if is_declined {
    @mara.send(Server.decisions.decline(Seen.of(look_at(@mara, @bos)), ""))
  } else {
    @bo.send(Server.requests.withdraw(@bos))
  }
}

test "declining or withdrawing a request ends its open offer, and leaves earlier ones alone" {
  is_declined = each(true, false)
  play(() => {
    fog = Fog()
    _ = fog.offer(Proposal { ..usual_terms(), deadline: date("2027-03-01") })
    wait(24h)
    fog.mara.send(Server.decisions.retract(fog.offer()))
    _ = fog.offer()
    fog.close_request(is_declined)
    expect fog.standings()
      == [:lapsed, :retracted, if is_declined { :declined } else { :withdrawn }]
    expect fog.april_for_cy() == [:available]
  })
}

test "a request that's offered whole is still waiting, so it can be declined or withdrawn" {
  play(() => {
    var fog = Fog()
    fog.bos = ask(fog.bo, fog.picture_id, book_covers([:japan], "2027-04-01", "2027-04-30"))
    _ = fog.offer()
    fog.close_request(is_declined: each(true, false))
    expect request(fog.bo, fog.bos).stage is :declined | :withdrawn
  })
}

test "of two offers of the same rights at once, or an offer and a grant, exactly one is made" {
  is_grant = each(false, true)
  play(() => {
    fog = Fog()
    (bos, cys) = (look_at(fog.mara, fog.bos), look_at(fog.mara, fog.ask_for_cy()))
    simulate(only: [], () => {
      statuses = tasks.map_index(2, i => {
        if i == 0 { return fog.mara.post_call(proposing(bos)).status() }
        if is_grant { return fog.mara.post_call(granting(cys)).status() }
        fog.mara.post_call(proposing(cys)).status()
      })

      expect statuses.sorted() == [200, 400]
      expect fog.standings().size == if statuses[0] == 200 { 1 } else { 0 }
      expect (look_at(fog.mara, cys.id).pieces.size == 2) == (statuses[0] == 200)
    })
  })
}

// ## The answer

// Each of the client's licenses, as "territories | dates | fee".
fn held_by(client: TestClient) -> List<Text> {
  client.send(Server.licenses.list()).map(license => {
    held = license.in_force else panic("it was canceled")
    "{wording.territories(held.territories)} | {wording.dates(held.period)} | {license.fee?.in_words() else "no fee"}"
  })
}

const bos_two: List<Text> = [
  "France | 1 Jun 2027 – 31 Mar 2028 | EUR 1,250.50",
  "Germany | 1 Apr 2027 – 31 Mar 2028 | EUR 1,250.50",
]

test "a client who accepts from two tabs in the last minute gets each piece once" {
  play(() => {
    fog = Fog()
    accepting = Server.offers.accept(fog.offer())
    wait_until("2027-03-08T23:59:00Z")
    simulate(only: [], () => {
      expect tasks.map_index(2, _ => fog.bo.post_call(accepting).status()).sorted() == [200, 400]
      expect held_by(fog.bo) == bos_two and fog.standings() == [:accepted]
      expect request(fog.mara, fog.bos).stage.is_ready()
    })
  })
}

test "only its client answers an offer, and only while it's open" {
  play(() => {
    fog = Fog()
    at_first = look_at(fog.bo, fog.bos)
    first = fog.offer()
    fog.mara.send(Server.decisions.retract(first))
    expect fog.bo.send(proposing(at_first)) fails e and e.kind is :forbidden
    second = fog.offer(usual_terms(1_500))
    expect fog.bo.send(Server.offers.accept(first)) fails e and e.message.contains("“Retracted”")
    for call in [Server.offers.accept(second), Server.offers.turn_down(second)] {
      expect fog.cy.send(call) fails e and e.message == "There's no such offer."
      expect fog.mara.send(call) fails e and e.kind is :forbidden
    }

    fog.bo.send(Server.offers.turn_down(second))
    expect fog.bo.send(Server.offers.accept(second)) fails e and e.message.contains("“Turned down”")
    expect held_by(fog.bo).is_empty() and look_at(fog.bo, fog.bos) == at_first
    expect offers_from(fog.bo, fog.bos).map(it => it.standing) == [:retracted, :turned_down]
  })
}

test "an offer can't be answered once it has lapsed, or its request is closed" {
  play(() => {
    fog = Fog()
    (id, label) = (fog.offer(), each("Lapsed", "Request declined", "Request withdrawn"))
    if label == "Lapsed" {
      wait_until("2027-03-09T00:00:00Z")
    } else {
      fog.close_request(is_declined: label == "Request declined")
    }

    for call in [Server.offers.accept(id), Server.offers.turn_down(id)] {
      expect fog.bo.send(call) fails e and e.message.contains("“{label}”")
    }

    expect held_by(fog.bo).is_empty()
  })
}

// Cy has asked for shared editorial use in Japan in March. Returns that request, and its offer.
pub fn Fog.offer_japan(self, deadline: Str = "2027-03-10") -> (Text, Text) {
  id = ask(@cy, @picture_id, japan, is_exclusive: false)
  fee = Fee { amount: 80, currency: :usd }
  terms = Proposal { ..usual_terms(), last: none, fee, deadline: date(deadline) }
  (id, @mara.send(proposing(look_at(@mara, id), terms)))
}

const japan = scope([:japan], [:editorial], "2027-03-01", "2027-03-31")

test "a shared hold stops only others' exclusive requests, and the fee outlasts lost days" {
  play(() => {
    fog = Fog()
    (_, id) = fog.offer_japan()
    expect preview(fog.ann, fog.picture_id, japan, is_exclusive: false) == [:available]
    expect preview(fog.ann, fog.picture_id, japan, is_exclusive: true) == [:clash]
    expect preview(fog.cy, fog.picture_id, japan, is_exclusive: true) == [:available]

    wait_until("2027-03-05T12:00:00Z")
    fog.cy.send(Server.offers.accept(id))
    expect held_by(fog.cy) == ["Japan | 5 Mar 2027 – 31 Mar 2027 | USD 80.00"]
    fog.mara.send(ending(fog.cy.send(Server.licenses.list())[0], "2027-03-20"))
    expect held_by(fog.cy) == ["Japan | 5 Mar 2027 – 19 Mar 2027 | USD 80.00"]
  })
}

test "a piece whose days have all passed makes no license" {
  play(() => {
    var fog = Fog()
    _ = licensed(fog.ann, fog.picture_id, book_covers([:japan], "2027-03-03", "2027-03-04"))
    fog.bos = ask(fog.bo, fog.picture_id, book_covers([:japan], "2027-03-01", "2027-03-08"))
    id = fog.offer()
    wait_until("2027-03-08T12:00:00Z")
    fog.bo.send(Server.offers.accept(id))
    expect held_by(fog.bo) == ["Japan | 8 Mar 2027 | EUR 1,250.50"]
  })
}

test "of an acceptance and a retraction at once, exactly one succeeds, and the other is told" {
  play(() => {
    fog = Fog()
    id = fog.offer()
    simulate(only: [], () => {
      [bos, hers] = tasks.map_index(2, i => {
        if i == 0 { return fog.bo.post_call(Server.offers.accept(id)) }
        fog.mara.post_call(Server.decisions.retract(id))
      }) else panic("there are two")

      if bos.status() == 200 {
        expect hers.status() == 400 and hers.contains("Accepted") and held_by(fog.bo) == bos_two
      } else {
        expect hers.status() == 200 and bos.contains("Retracted") and held_by(fog.bo).is_empty()
      }
    })
  })
}

test "an acceptance is saved whole and once, even if the server crashes or its disk fails" {
  play(() => {
    fog = Fog()
    (accepting, same_call) =
      (Server.offers.accept(fog.offer()), fog.bo.with_header("idempotency-key", "k1"))
    _ = simulate(() => same_call.post_call(accepting))
    same_call.send(accepting)
    expect held_by(fog.bo) == bos_two
  })
}

pub type Sequel = granted_to_cy | offered_to_cy | granted_to_bo

// Returns the id of Bo's offer, which has just lapsed and then lost some of its rights.
pub fn Fog.lapse_and_then(self, sequel: Sequel) -> Text {
  (cys, id) = (@ask_for_cy(), @offer())
  wait_until("2027-03-09T00:00:10Z")
  match sequel {
    :granted_to_cy => grant_free(@mara, cys)
    :granted_to_bo => grant_free(@mara, @bos)
    :offered_to_cy => {
      terms = Proposal { ..usual_terms(), deadline: date("2027-03-20") }
      _ = @mara.send(proposing(look_at(@mara, cys), terms))
    }
  }

  id
}

test "putting the clock back doesn't let a lapsed offer take rights that have gone since" {
  sequel = each(Sequel.all)
  play(() => {
    fog = Fog()
    id = fog.lapse_and_then(sequel)
    move_clock(-1h)  // The store's own time stands still through a minute or less.
    expect fog.bo.send(Server.offers.accept(id)) fails e and e.message.contains("have gone")
  })
}

// ## Extending

// A refusal has to give its reason, and leave the request's page as it was.
fn Fog.expect_refused(self, call: calls.ExportCall<()>, reason: Str) {
  before = @mara.send(Server.request_page.get(@bos))
  expect @mara.send(call) fails e and e.kind is :invalid and e.message.contains(reason)
  expect @mara.send(Server.request_page.get(@bos)) == before
}

test "an offer that's extended twice is the same offer, and is accepted in its last minute" {
  play(() => {
    fog = Fog()
    id = fog.offer(Proposal { ..usual_terms(), message: "One year first." })
    [made] = offers_from(fog.bo, fog.bos) else panic("there's one")
    expect made.original_deadline is none
    for (today, deadline) in [("2027-03-05", "2027-03-15"), ("2027-03-12", "2027-03-20")] {
      wait_until("{today}T12:00:00Z")
      fog.mara.send(extending(id, deadline))
      expect offers_from(fog.bo, fog.bos)
        == [ListedOffer { ..made, deadline: day(deadline), original_deadline: day("2027-03-08") }]
    }

    kill()
    start([])
    wait_until("2027-03-20T23:59:00Z")
    expect fog.april_for_cy() == [:clash]
    fog.bo.send(Server.offers.accept(id))
    expect held_by(fog.bo) == bos_two
  })
}

test "only she extends an offer, and only to a later day that's at most 60 ahead" {
  play(() => {
    fog = Fog()
    id = fog.offer()
    wait_until("2027-03-05T12:00:00Z")
    since = checkpoint()
    fog.expect_refused(extending(id, "2027-03-07"), "later than 8 Mar 2027")
    fog.expect_refused(extending(id, "2027-03-08"), "later than 8 Mar 2027")
    fog.expect_refused(extending(id, "2027-05-05"), "at most 60 days")
    for client in [fog.bo, fog.cy] {
      expect client.send(extending(id, "2027-03-15")) fails e and e.kind is :forbidden
    }

    wait(20s)
    expect offers_from(fog.bo, fog.bos).map(it => it.deadline) == [day("2027-03-08")]
    expect since.outgoing_calls("MAIL").is_empty()
    fog.mara.send(extending(id, "2027-05-04"))
  })
}

test "a lapsed offer can be extended until 14 days after its deadline" {
  is_in_time = each(true, false)
  play(() => {
    fog = Fog()
    id = fog.offer()
    if is_in_time {
      wait_until("2027-03-22T23:59:00Z")
      fog.mara.send(extending(id, "2027-03-22"))
      expect fog.standings() == [:open] and fog.april_for_cy() == [:clash]
    } else {
      wait_until("2027-03-23T00:00:00Z")
      fog.expect_refused(extending(id, "2027-03-30"), "more than 14 days ago")
    }
  })
}

type Meanwhile = nothing | licensed_to_ann | offered_to_ann | granted_to_cy

test "an extended offer loses the days that have passed, whoever has had those since" {
  meanwhile = each(Meanwhile.all)
  play(() => {
    var fog = Fog()
    (cys, id) = fog.offer_japan(deadline: "2027-03-03")
    fog.bos = cys
    wait_until("2027-03-04T12:00:00Z")
    (gap, april) = (
      scope([:japan], [:editorial], "2027-03-04", "2027-03-09"),
      scope([:japan], [:editorial], "2027-04-01", "2027-04-30"),
    )
    match meanwhile {
      :nothing => {}
      :licensed_to_ann => _ = licensed(fog.ann, fog.picture_id, gap)
      :offered_to_ann => {
        // Her offer is of the gap and of April, and is still open when Cy's is extended.
        _ = licensed(
          fog.cy,
          fog.picture_id,
          japan.between(day("2027-03-10"), none) else panic("it has those"),
        )
        anns = ask(fog.ann, fog.picture_id, Scope {
          ..gap,
          period: Period { first: gap.period.first, last: april.period.last },
        })

        terms = Proposal { ..usual_terms(), deadline: date("2027-03-20") }
        _ = fog.mara.send(proposing(look_at(fog.mara, anns), terms))
      }
      :granted_to_cy => {
        terms = Proposal { ..usual_terms(), last: date("2027-03-09") }
        fog.cy.send(Server.offers.accept(fog.offer(terms)))
      }
    }

    wait_until("2027-03-10T12:00:00Z")
    fog.expect_refused(extending(id, "2027-03-09"), "deadline has passed")
    fog.expect_refused(extending(id, "2027-04-01"), "last day offered")
    fog.mara.send(extending(id, "2027-03-31"))
    fog.cy.send(Server.offers.accept(id))
    expect held_by(fog.cy).last() == "Japan | 10 Mar 2027 – 31 Mar 2027 | USD 80.00"
    for other in fog.ann.send(Server.desk.get()).offers {
      fog.ann.send(Server.offers.accept(other.id))
    }
  })
}

test "an offer that has ended in any way but a lapse can't be extended" {
  ending = each(OfferStanding.all.filter(it => it is not :open | :lapsed))
  play(() => {
    fog = Fog()
    id = fog.offer()
    match ending {
      :accepted => fog.bo.send(Server.offers.accept(id))
      :turned_down => fog.bo.send(Server.offers.turn_down(id))
      :retracted => fog.mara.send(Server.decisions.retract(id))
      else => fog.close_request(is_declined: ending is :declined)
    }

    fog.expect_refused(extending(id, "2027-03-15"), "“{ending.label}”")
  })
}

test "a disabled client's offer can't be extended until they're enabled" {
  play(() => {
    fog = Fog()
    (id, bo_id) = (fog.offer(), id_of(fog.mara, "bo"))
    wait_until(each("2027-03-05T12:00:00Z", "2027-03-09T12:00:00Z"))
    fog.mara.send(Server.people.set_disabled(bo_id, true))
    fog.expect_refused(extending(id, "2027-03-15"), "disabled")
    fog.mara.send(Server.people.set_disabled(bo_id, false))
    fog.mara.send(extending(id, "2027-03-15"))
  })
}

test "a lapsed offer can't be extended once its request is closed" {
  play(() => {
    fog = Fog()
    id = fog.offer()
    wait_until("2027-03-09T00:00:00Z")
    fog.close_request(is_declined: each(true, false))
    fog.expect_refused(extending(id, "2027-03-15"), "declined or withdrawn")
  })
}

test "a lapsed offer can't be extended while its rights have gone, even if the clock is put back" {
  (sequel, is_clock_back) = (each(Sequel.all), each(false, true))
  play(() => {
    fog = Fog()
    id = fog.lapse_and_then(sequel)
    if is_clock_back { move_clock(-1h) }
    fog.expect_refused(extending(id, "2027-03-15"), "since it lapsed")
  })
}

test "a lapsed offer can be extended once what was in its way has ended" {
  play(() => {
    fog = Fog()
    id = fog.lapse_and_then(:granted_to_cy)
    fog.mara.send(ending(fog.cy.send(Server.licenses.list())[0], "2027-04-01"))
    rest = fog.offer(Proposal {
      ..usual_terms(),
      first: date("2028-04-01"),
      last: none,
      deadline: date("2027-03-20"),
    })

    fog.expect_refused(extending(id, "2027-03-15"), "another open offer")
    fog.mara.send(Server.decisions.retract(rest))
    fog.mara.send(extending(id, "2027-03-15"))
    fog.bo.send(Server.offers.accept(id))
    expect held_by(fog.bo) == bos_two
  })
}

test "of an extension and a grant of the lapsed offer's rights at once, exactly one is made" {
  play(() => {
    fog = Fog()
    (cys, id) = (fog.ask_for_cy(), fog.offer())
    wait_until("2027-03-09T12:00:00Z")
    racing = [extending(id, "2027-03-15"), granting(look_at(fog.mara, cys))]
    simulate(only: [], () => {
      statuses = tasks.map_index(2, i => fog.mara.post_call(racing[i]).status())
      expect statuses.sorted() == [200, 400]
      expect (fog.standings(), held_by(fog.cy).size)
        == if statuses[0] == 200 { ([:open], 0) } else { ([:lapsed], 1) }
    })
  })
}
