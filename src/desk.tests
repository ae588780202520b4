import test_tabs { css }
import server/scenarios { becomes_true }
import ./account { joined, photographer }
import ./decisions { grant_free }
import ./licenses { ending, licensed }
import ./main { play }
import ./pictures { add_picture }
import ./requests { ask, french_ads }

with scenarios, test_tabs

test "an empty desk says where to start" {
  play(() => {
    desk = photographer().open_tab("/")
    expect desk.texts(css(".stats dd")) == ["0", "0", "0", "0"]
    desk.click("List a picture")
    expect desk.is_visible("No pictures yet")
  })
}

test "the desk counts and lists what's waiting, and follows a license that's ended" {
  play(() => {
    (mara, ann, bo, cy) = (photographer(), joined("ann"), joined("bo"), joined("cy"))
    (fog, dunes) = (add_picture(mara, "Fog"), add_picture(mara, "Dunes"))
    held = licensed(ann, fog, french_ads("03-01", "04-01"))
    _ = licensed(bo, dunes, french_ads("03-01", "03-31"), is_exclusive: false)
    _ = licensed(cy, dunes, french_ads("03-01", "03-01"), is_exclusive: false)
    _ = licensed(cy, dunes, french_ads("03-02", "03-03"), is_exclusive: false)
    grant_free(mara, ask(bo, fog, french_ads("03-20", "04-10")))
    _ = ask(cy, fog, french_ads("03-10", "04-20"))
    _ = ask(ann, dunes, french_ads("05-01", "05-31"))
    ann.send(Server.requests.withdraw(ask(ann, dunes, french_ads("06-01", "06-30"))))

    desk = mara.open_tab("/")
    expect desk.texts(css(".stats dd")) == ["2", "1", "3", "2"]
    expect desk.texts(css(".ready a")) == ["Fog for cy", "Dunes for ann"]
    expect desk.texts(css(".ready .tally")) == ["1 available · 1 clashing", "1 available"]
    expect desk.texts(css(".blocked .tally")) == ["1 clashing · 1 granted"]
    expect desk.texts(css(".ending a")) == ["Dunes · cy", "Dunes · bo"]

    mara.send(ending(held, "03-15"))
    expect becomes_true(15s, () => desk.texts(css(".stats dd")) == ["3", "0", "3", "3"])
    expect desk.texts(css(".ending small:last-child"))
      == ["1 Mar 2027", "1 Mar 2027 – 14 Mar 2027", "1 Mar 2027 – 31 Mar 2027"]
    expect desk.texts(css(".ready a")) == ["Fog for bo", "Fog for cy", "Dunes for ann"]
  })
}

test "the table of requests has the newest first, and a client's has only their own" {
  play(() => {
    (mara, ann, bo) = (photographer(), joined("ann"), joined("bo"))
    fog = add_picture(mara, "Fog")
    _ = licensed(ann, fog, french_ads("03-01", "03-31"))
    _ = ask(bo, fog, french_ads("03-31", "04-30"), is_exclusive: false)
    expect mara.open_tab("/requests")
        .texts(css("tbody td"))
        .chunks(7)
        .map(cells => cells.join(" | "))
      == [
        "Fog | bo | Shared | Advertising France | 31 Mar 2027 – 30 Apr 2027 | 1 Mar 2027 | Waiting, partly free 1 available · 1 clashing",
        "Fog | ann | Exclusive | Advertising France | 1 Mar 2027 – 31 Mar 2027 | 1 Mar 2027 | Granted 1 granted",
      ]
    expect bo.open_tab("/requests").texts(css("tbody .stage")) == ["Waiting, partly free"]
  })
}
