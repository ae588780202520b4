import test_tabs { css }
import time { Date }
import server/scenarios { TestClient, becomes_true, kill, set_disk_fault, start, wait }
import ../share/rights { day_of }
import ../share/samples { book_covers, day, french_ads, scope }
import ./decisions { Proposal }
import ./helpers/accounts { approve_by_name, id_of, joined, photographer, stranger }
import ./helpers/actions { add_picture, ask, ending, grant_free, licensed, usual_terms }
import ./helpers/cast { Cast, partly_clashing }
import ./licensing { Wanted }
import ./main { play }
import ./people

with scenarios, test_tabs

test "an empty desk says where to start" {
  play(() => {
    desk = photographer().open_tab("/")
    expect desk.texts(css(".stats dd")) == ["0", "0", "0", "0"]
    desk.click("List a picture")
    expect desk.is_visible("No pictures yet")
  })
}

test "the desk counts and lists what's waiting, and follows a license that's ended" {
  play(() => {
    (mara, ann, bo, cy) = (photographer(), joined("ann"), joined("bo"), joined("cy"))
    (fog, dunes) = (add_picture(mara, "Fog"), add_picture(mara, "Dunes"))
    held = licensed(ann, fog, french_ads("2027-03-01", "2027-04-01"))
    _ = licensed(bo, dunes, french_ads("2027-03-01", "2027-03-31"), is_exclusive: false)
    _ = licensed(cy, dunes, french_ads("2027-03-01", "2027-03-01"), is_exclusive: false)
    _ = licensed(cy, dunes, french_ads("2027-03-02", "2027-03-03"), is_exclusive: false)
    grant_free(mara, ask(bo, fog, french_ads("2027-03-20", "2027-04-10")))
    _ = ask(cy, fog, french_ads("2027-03-10", "2027-04-20"))
    _ = ask(ann, dunes, french_ads("2027-05-01", "2027-05-31"))
    ann.send(Server.requests.withdraw(ask(ann, dunes, french_ads("2027-06-01", "2027-06-30"))))

    desk = mara.open_tab("/")
    expect desk.texts(css(".stats dd")) == ["2", "1", "3", "2"]
    expect desk.texts(css(".ready a")) == ["Fog for cy", "Dunes for ann"]
    expect desk.texts(css(".ready .tally")) == ["1 available · 1 clashing", "1 available"]
    expect desk.texts(css(".blocked .tally")) == ["1 clashing · 1 granted"]
    expect desk.texts(css(".ending a")) == ["Dunes · cy", "Dunes · bo"]

    mara.send(ending(held, "2027-03-15"))
    expect becomes_true(15s, () => desk.texts(css(".stats dd")) == ["3", "0", "3", "3"])
    expect desk.texts(css(".ending small:last-child"))
      == ["1 Mar 2027", "1 Mar 2027 – 14 Mar 2027", "1 Mar 2027 – 31 Mar 2027"]
    expect desk.texts(css(".ready a")) == ["Fog for bo", "Fog for cy", "Dunes for ann"]
  })
}

test "the desk counts those who await approval, without the disabled ones, and links to them" {
  play(() => {
    (mara, ann) = (photographer(), joined("ann"))
    desk = mara.open_tab("/")
    expect desk.count(css(".applicants")) == 0
    (eve, _, _) = (stranger("eve"), stranger("flo"), stranger("gus"))
    expect becomes_true(5s, () => desk.is_visible("3 people are waiting for approval"))
    for client in [ann, eve] { expect client.send(Server.desk.get()).awaiting_approval == 0 }

    mara.send(Server.people.set_disabled(id_of(mara, "flo"), true))
    expect becomes_true(5s, () => desk.is_visible("2 people are waiting for approval"))
    mara.send(Server.people.set_disabled(id_of(mara, "flo"), false))
    expect becomes_true(5s, () => desk.is_visible("3 people are waiting for approval"))
    for name in ["eve", "gus"] { approve_by_name(mara, name) }
    wait(5s)
    desk.click("1 person is waiting for approval")
    expect desk.texts(css(".applicants small")) == ["flo@example.com · client, not approved"]
  })
}

test "the table of requests has the newest first, and a client's has only their own" {
  play(() => {
    (mara, ann, bo) = (photographer(), joined("ann"), joined("bo"))
    fog = add_picture(mara, "Fog")
    _ = licensed(ann, fog, french_ads("2027-03-01", "2027-03-31"))
    _ = ask(bo, fog, french_ads("2027-03-31", "2027-04-30"), is_exclusive: false)
    expect mara.open_tab("/requests")
        .texts(css("tbody td"))
        .chunks(7)
        .map(cells => cells.join(" | "))
      == [
        "Fog | bo | Shared | Advertising France | 31 Mar 2027 – 30 Apr 2027 | 1 Mar 2027 | Waiting, partly free 1 available · 1 clashing",
        "Fog | ann | Exclusive | Advertising France | 1 Mar 2027 – 31 Mar 2027 | 1 Mar 2027 | Granted 1 granted",
      ]
    expect bo.open_tab("/requests").texts(css("tbody .stage")) == ["Waiting, partly free"]
  })
}

test "both tables can be searched by territory, and only hers have a column for the client" {
  play(() => {
    (Cast { mara, cy, fog, .. }, _) = partly_clashing()
    _ = licensed(cy, fog, book_covers([:japan], "2027-06-01", "2027-06-30"), is_exclusive: false)
    (address, territory, client, last_columns): (Str, Str, Str, List<Text>) = each(
      // The digits give the order in which it's sorted.
      ("/licenses", "Japan", "cy", ["First day", "Last day 2", "Status 1"]),
      ("/requests", "Germany", "bo", ["Dates", "Asked", "Status"]),
    )
    desk = mara.open_tab(address)
    expect desk.texts(css("thead th")) == ["Picture", "Client", "Kind", "Rights"] + last_columns
    expect cy.open_tab(address).texts(css("thead th"))
      == ["Picture", "Kind", "Rights"] + last_columns
    desk.type(css("input[type=search]"), territory)
    wait(1s)
    expect desk.texts(css("tbody td:nth-child(2)")) == [client]
  })
}

// What the desk, the picture's page, one request's rivals and the table of requests each list.
fn listings(mara: TestClient, picture_id: Str, request_id: Str) -> List<List<Text>> {
  [
    mara.open_tab("/").texts(css(".queues a")),
    mara.open_tab("/pictures/{picture_id}").texts(css(".waiting a")),
    mara.open_tab("/requests/{request_id}").texts(css(".rivals a")),
    mara.open_tab("/requests").texts(css("tbody td")).chunks(7).map(row => "{row[1]} | {row[6]}"),
  ]
}

test "a disabled client's waiting request leaves her screens, and comes back when they're enabled" {
  play(() => {
    (mara, ann, bo) = (photographer(), joined("ann"), joined("bo"))
    (fog, june) =
      (add_picture(mara, "Fog"), scope([:japan], [:editorial], "2027-06-01", "2027-06-30"))
    _ = licensed(ann, fog, french_ads("2027-05-01", "2027-07-31"))
    (anns, bos) = (ask(ann, fog, june), ask(bo, fog, june))
    before = listings(mara, fog, bos)
    expect before.map(rows => rows.size) == [2, 2, 1, 3]

    mara.send(Server.people.set_disabled(id_of(mara, "ann"), true))
    expect listings(mara, fog, bos) == [
      ["Fog for bo"],
      ["bo · Exclusive"],
      [],
      ["bo | Waiting, all free 1 available", "ann | Granted 1 granted"],
    ]

    by_link = mara.open_tab("/requests/{anns}")
    expect by_link.texts(css("header .stage")) == ["Waiting, all free"]
    expect by_link.is_visible("Grant 1 piece")
    expect mara.send(Server.licenses.list()).map(license => license.client) == ["ann"]
    wanted = Wanted {
      picture_id: fog,
      is_exclusive: false,
      scope: french_ads("2027-06-01", "2027-06-30"),
    }

    expect bo.send(Server.requests.preview(wanted)).pieces.map(it => it.status) == [:clash]

    mara.send(Server.people.set_disabled(id_of(mara, "ann"), false))
    expect listings(mara, fog, bos) == before
  })
}

test "a disabled client's request stays off her desk after a restart, even on a full disk" {
  play(() => {
    (mara, ann) = (photographer(), joined("ann"))
    _ = ask(ann, add_picture(mara, "Fog"), french_ads("2027-03-01", "2027-03-31"))
    mara.send(Server.people.set_disabled(id_of(mara, "ann"), true))
    kill()
    set_disk_fault(each(:ok, :full))
    start([])
    expect mara.send(Server.desk.get()).ready.is_empty()
  })
}

type Ahead = Int where 0 <= it <= 1  // days to the deadline
type Pick = Int where 0 <= it <= 3   // an offer, in the order that they were made
type End = lapse | accept | turn_down | retract

// One of a request's offers is open for a while. It's a new one, unless she can extend `pick`.
data Spell { pick: Pick, ahead: Ahead, end: End, waits_a_day: Bool }
type Spells = List<Spell> where 4 <= it.size <= 8

test "a row tells of a lapse just when the offer that was open most recently lapsed" (
  spells: Spells,
) {
  set_time_limit(2m)
  play(() => {
    (cast, bos) = partly_clashing()
    var made = List<Text>()
    for Spell { pick, ahead, end, waits_a_day } in spells {
      deadline = Date.from_day_number(day_of(Clock.now()) + ahead)
      is_extended = made.get(pick) is some(id)
        and cast.mara.post_call(Server.decisions.extend(id, deadline)).status() == 200
      if not is_extended {
        // Each is for a day of its own, so that accepting one leaves the others free.
        only = Date.from_day_number(day("2029-01-01") + made.size)
        terms = Proposal { ..usual_terms(), first: only, last: only, deadline }
        made.push(cast.offer(bos, terms))
      }

      overview = cast.mara.send(Server.desk.get())
      expect overview.offers.size == 1 and overview.lapses.is_empty()
      open_id = overview.offers[0].id
      match end {
        :lapse => wait(24h * (ahead + 1))
        :accept => cast.bo.send(Server.offers.accept(open_id))
        :turn_down => cast.bo.send(Server.offers.turn_down(open_id))
        :retract => cast.mara.send(Server.decisions.retract(open_id))
      }

      if waits_a_day { wait(24h) }
      expect cast.mara.send(Server.desk.get()).lapses.get(bos)
        == if end is :lapse { deadline.day_number() } else { none }
    }
  })
}
