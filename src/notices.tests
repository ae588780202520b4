import calls { Seen }
import tasks
import server/scenarios { TestClient, checkpoint, kill, set_peer, start, wait }
import ../share/samples { french_ads }
import ./decisions { Proposal }
import ./helpers/accounts { id_of, invited, joined, mail_to, photographer, stranger }
import ./helpers/actions {
  add_picture, ask, ending, extending, granting, licensed, look_at, usual_terms, wait_until,
}
import ./helpers/cast { Cast, partly_clashing }
import ./licensing { Wanted }
import ./main { play }
import ./offers
import ./people

with scenarios

test "a client is told just what was granted, once, and then that the rest was declined" {
  play(() => {
    (mara, bo) = (photographer(), joined("bo"))
    fog = add_picture(mara, "Fog")
    _ = licensed(joined("ann"), fog, french_ads("2027-03-11", "2027-03-15"))
    id = ask(bo, fog, french_ads("2027-03-01", "2027-03-31"))
    (seen, since) = (look_at(mara, id), checkpoint())
    mara.send(granting(seen))
    expect mara.send(granting(seen)) fails _
    expect mail_to("bo", since) == [
      [
        "You've been granted these rights to “Fog”:",
        "Exclusive · Advertising · France · 1 Mar 2027 – 10 Mar 2027",
        "Exclusive · Advertising · France · 16 Mar 2027 – 31 Mar 2027",
        "https://app.example/requests/{id}",
      ],
    ]

    mara.send(Server.decisions.decline(Seen.of(look_at(mara, id)), "Sorry."))
    expect mail_to("bo", since)[1][1] == "“Sorry.”"
  })
}

test "a holder is told their new last day" {
  play(() => {
    mara = photographer()
    held = licensed(joined("ann"), add_picture(mara, "Fog"), french_ads("2027-03-01", "2027-03-31"))
    wait(20s)
    since = checkpoint()
    mara.send(ending(held, "2027-03-11"))
    expect mail_to("ann", since).map(lines => lines[2]) == ["Its last day is now 10 Mar 2027."]
  })
}

test "the photographer hears of a client's requests, but only once for a run of them" {
  play(() => {
    (fog, ann, since) = (add_picture(photographer(), "Fog"), joined("ann"), checkpoint())
    for pause in [0s, 59m, 61m] {
      wait(pause)
      _ = ask(ann, fog, french_ads("2027-04-01", "2027-04-30"))
    }

    expect mail_to("mara", since).map(lines => lines[0])
      == ["ann has asked for “Fog”:", "ann has asked for “Fog”:"]
    expect mail_to("ann", since).is_empty()
  })
}

test "she hears of a client's request even if she has just entered another for them" {
  play(() => {
    (mara, (ann, ann_id), april) =
      (photographer(), invited("ann"), french_ads("2027-04-01", "2027-04-30"))
    (fog, since) = (add_picture(mara, "Fog"), checkpoint())
    for_ann = Wanted { picture_id: fog, is_exclusive: true, scope: april, client_id: ann_id }
    _ = mara.send(Server.requests.make(for_ann, ""))
    _ = ask(ann, add_picture(mara, "Dunes"), april)
    expect mail_to("mara", since).map(lines => lines[0]) == ["ann has asked for “Dunes”:"]
  })
}

data Arrival { pause: Pause, is_bos: Bool, is_entered_by_her: Bool }
type Arrivals = List<Arrival> where 3 <= it.size <= 6

table Pause | length: Duration {
  short     | 1m
  medium    | 35m
  long      | 61m
}

test "she's mailed each request that a client makes, unless they made another in the hour before" (
  arrivals: Arrivals,
) {
  set_time_limit(2m)
  play(() => {
    (mara, clients, april) =
      (photographer(), [invited("ann"), invited("bo")], french_ads("2027-04-01", "2027-04-30"))
    picture_id = add_picture(mara, "Fog")
    var now = 0s, last_made = Map<Text, Duration>()
    for arrival in arrivals {
      wait(arrival.pause.length)
      now += arrival.pause.length
      ((client, client_id), since) = (clients[if arrival.is_bos { 1 } else { 0 }], checkpoint())
      making =
        Server.requests.make(Wanted { picture_id, is_exclusive: true, scope: april, client_id }, "")
      if arrival.is_entered_by_her {
        _ = mara.send(making)
        expect mail_to("mara", since).is_empty()
      } else {
        _ = client.send(making)
        is_in_a_run = last_made.get(client_id) is some(earlier) and now - earlier < 1h
        expect mail_to("mara", since).size == if is_in_a_run { 0 } else { 1 }
        last_made[client_id] = now
      }
    }
  })
}

test "an address whose invitation as a photographer has expired isn't told of requests" {
  play(() => {
    (mara, ann) = (photographer(), joined("ann"))
    mara.send(Server.people.invite("Agent", "mistyped@example.com", :photographer))
    wait(200h)
    since = checkpoint()
    _ = ask(ann, add_picture(mara, "Fog"), french_ads("2027-04-01", "2027-04-30"))
    expect mail_to("mistyped", since).is_empty() and mail_to("mara", since).size == 1
  })
}

type Agent = working | never_accepted | uninvited | demoted | disabled

// The relay is down while the request is made, so its mail is sent later.
test "a request is mailed to just those who can see it when the mail is sent" {
  (agent, is_before_request) = (each(Agent.all), each(true, false))
  play(() => {
    (mara, ann) = (photographer(), joined("ann"))
    if agent is :never_accepted | :uninvited {
      mara.send(Server.people.invite("cy", "cy@example.com", :photographer))
    } else {
      _ = invited("cy", :photographer)
    }

    wait(20s)
    set_peer("smtp", :down)
    if is_before_request { agent.happen(mara) }
    _ = ask(ann, add_picture(mara, "Fog"), french_ads("2027-04-01", "2027-04-30"))
    wait(1m)
    if not is_before_request { agent.happen(mara) }

    since = checkpoint()
    set_peer("smtp", :ok)
    wait(20m)
    expect mail_to("cy", since).size == if agent is :working { 1 } else { 0 }
    expect mail_to("mara", since).size == 1
  })
}

fn Agent.happen(self, mara: TestClient) {
  id = id_of(mara, "cy")
  match self {
    :working | :never_accepted => {}
    :uninvited => mara.send(Server.people.withdraw(id))
    :demoted => mara.send(Server.people.set_role(id, :client))
    :disabled => mara.send(Server.people.set_disabled(id, true))
  }
}

test "she and her agent hear of the first and the third who join, at 10:00, 10:20 and 11:30" {
  play(() => {
    (_, since) = (invited("cy", :photographer), checkpoint())
    for (pause, name) in [(1h, "eve"), (20m, "flo"), (70m, "gus")] {
      wait(pause)
      _ = stranger(name)
    }

    wait(2h)
    rest =
      "You won't be mailed about others who join in the next hour, but they'll be listed here too:"
    for name in ["mara", "cy"] {
      expect mail_to(name, since) == [
        [
          "eve@example.com has joined, and is waiting for your approval. {rest}",
          "https://app.example/people",
        ],
        [
          "gus@example.com has joined, and is waiting for your approval. {rest}",
          "https://app.example/people",
        ],
      ]
    }
  })
}

test "the hour runs from her last mail and not the last to join, and a restart doesn't end it" {
  play(() => {
    since = checkpoint()
    for (pause, name, mails) in [(0s, "a", 1), (58m, "b", 1), (2m, "c", 2), (58m, "d", 2)] {
      wait(pause)
      kill()
      start([])
      _ = stranger(name)
      expect mail_to("mara", since).size == mails
    }
  })
}

test "she gets one mail when several join at once" {
  play(() => {
    since = checkpoint()
    simulate(only: [], () => { _ = tasks.map_index(3, number => stranger("eve{number}")) })
    expect mail_to("mara", since).size == 1
  })
}

test "a client is mailed once, though she approves them from two tabs at once, and again later" {
  play(() => {
    (mara, _) = (photographer(), stranger("eve"))
    (approving, since) = (Server.people.approve(id_of(mara, "eve")), checkpoint())
    simulate(only: [], () => {
      expect tasks.map_index(2, _ => mara.post_call(approving).status()) == [200, 200]
    })

    mara.send(approving)
    expect mail_to("eve", since) == [
      [
        "The photographer has approved your account. You can now see which rights are free, and ask for a license.",
        "https://app.example/pictures",
      ],
    ]
  })
}

test "a notice that was queued before notices named a screen still leads to its request" {
  notice = json.decode<Notice>(`{"to":"ann@example.com","subject":"","text":"","request_id":"1"}`)
  expect notice.screen is :requests and notice.request_id == "1"
}

// ## Offers

const the_offer: List<Text> = [
  "Exclusive · Book covers · France · 1 Jun 2027 – 31 Mar 2028",
  "Exclusive · Book covers · Germany · 1 Apr 2027 – 31 Mar 2028",
  "Fee for the whole offer: EUR 1,250.50",
]

// Also returns the link to Bo's request, once the scene's own mail has been sent.
fn quietly_clashing() -> (Cast, Text, Text) {
  (cast, bos) = partly_clashing()
  wait(20s)
  (cast, bos, "https://app.example/requests/{bos}")
}

test "a client is mailed an offer and its retraction, and nobody else is" {
  play(() => {
    ((cast, bos, link), since) = (quietly_clashing(), checkpoint())
    id = cast.offer(bos, Proposal { ..usual_terms(), message: "One year first." })
    cast.mara.send(Server.decisions.retract(id))
    hold = "They're held for you until the end of 8 Mar 2027 (UTC). Days that pass before you accept are lost, and the fee stays the same."
    expect mail_to("bo", since) == [
      ["The photographer offers you these rights to “Fog”:"]
        + the_offer
        + [hold, "“One year first.”", link],
      ["The photographer has retracted her offer of these rights to “Fog”:"]
        + the_offer
        + ["Your request goes on waiting.", link],
    ]
    expect since.outgoing_calls("MAIL").size == 2
  })
}

test "she's mailed each answer once, and the grant's mail gives the fee" {
  (is_accepted, answer) = each((true, "accepted"), (false, "turned down"))
  play(() => {
    (cast, bos, link) = quietly_clashing()
    id = cast.offer(bos)
    wait(20s)
    since = checkpoint()
    call = if is_accepted { Server.offers.accept(id) } else { Server.offers.turn_down(id) }
    _ = tasks.map_index(2, _ => cast.bo.post_call(call).status())
    expect mail_to("mara", since)
      == [["bo has {answer} your offer for “Fog”:"] + the_offer + [link]]
    granted = ["You've been granted these rights to “Fog”:"] + the_offer + [link]
    expect mail_to("bo", since) == if is_accepted { [granted] } else { [] }
  })
}

test "the mail about an acceptance leaves out the days that were lost" {
  play(() => {
    (cast, _) = partly_clashing()
    (_, id) = cast.offer_japan()
    wait_until("2027-03-05T12:00:00Z")
    since = checkpoint()
    cast.cy.send(Server.offers.accept(id))
    expect mail_to(each("cy", "mara"), since).map(lines => lines[1])
      == ["Shared · Editorial · Japan · 5 Mar 2027 – 31 Mar 2027"]
  })
}

test "a lapse sends no mail, and a refusal says so if it ends an offer" {
  has_lapsed = each(true, false)
  play(() => {
    (cast, bos) = partly_clashing()
    _ = cast.offer(bos)
    wait(20s)
    since = checkpoint()
    if has_lapsed { wait_until("2027-03-10T00:00:00Z") }
    expect since.outgoing_calls("MAIL").is_empty()
    cast.decline(bos)
    expect mail_to("bo", since).map(lines => lines[0].ends_with("ends her offer too."))
      == [not has_lapsed]
  })
}

test "a client gets one mail for each extension, though it's sent twice, and none for a lapse" {
  play(() => {
    (cast, bos, link) = quietly_clashing()
    id = cast.offer(bos)
    for (today, deadline) in [("05", "15"), ("12", "20"), ("21", "25")] {
      wait_until("2027-03-{today}T12:00:00Z")
      since = checkpoint()
      call = extending(id, "2027-03-{deadline}")
      expect tasks.map_index(2, _ => cast.mara.post_call(call).status()).sorted() == [200, 400]
      hold = "They're now held for you until the end of {deadline} Mar 2027 (UTC). Offered days that pass before it's accepted are lost, and the fee stays the same."
      expect mail_to("bo", since) == [
        ["The photographer has extended her offer of these rights to “Fog”:"]
          + the_offer
          + [hold, link],
      ]
      expect since.outgoing_calls("MAIL").size == 1
    }

    since = checkpoint()
    wait_until("2027-03-27T00:00:00Z")
    expect since.outgoing_calls("MAIL").is_empty()
  })
}

test "the mail about an extension says which days have passed" {
  play(() => {
    (cast, _) = partly_clashing()
    (_, id) = cast.offer_japan(deadline: "2027-03-03")
    wait_until("2027-03-10T12:00:00Z")
    since = checkpoint()
    cast.mara.send(extending(id, "2027-03-31"))
    expect mail_to("cy", since)
        .map(lines => lines[3].contains("1 Mar 2027 – 9 Mar 2027 have passed."))
      == [true]
  })
}

test "she's mailed a withdrawal once if it ends an offer, and otherwise not at all" {
  has_lapsed = each(false, true)
  play(() => {
    (cast, bos, link) = quietly_clashing()
    (cys, _) = (cast.ask_for_cy(), cast.offer(bos))
    wait_until(if has_lapsed { "2027-03-09T00:00:00Z" } else { "2027-03-08T23:59:00Z" })
    since = checkpoint()
    cast.cy.send(Server.requests.withdraw(cys))
    _ = tasks.map_index(2, _ => cast.bo.post_call(Server.requests.withdraw(bos)).status())
    told = ["bo has withdrawn their request for “Fog”. That has ended your offer too.", link]
    expect mail_to("mara", since) == if has_lapsed { [] } else { [told] }
    expect since.outgoing_calls("MAIL").size == if has_lapsed { 0 } else { 1 }
  })
}
