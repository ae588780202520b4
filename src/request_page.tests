import test_tabs { css }
import server/scenarios { becomes_true, wait }
import ../share/rights { Region }
import ../share/samples { french_ads, scope }
import ./helpers/accounts { joined, photographer }
import ./helpers/actions { add_picture, ask, drawn_pieces, grant_free, licensed, runs }
import ./main { play }

with scenarios, test_tabs

test "the photographer sees what's in the way and grants the rest, and the client sees no name" {
  play(() => {
    (mara, vega, bo) = (photographer(), joined("Vega"), joined("bo"))
    (fog, europe) = (add_picture(mara, "Fog"), Region.europe.territories())
    _ = licensed(vega, fog, scope([:france, :japan], [:advertising], "2027-03-01", "2027-03-20"))
    id = ask(bo, fog, scope(europe, [:advertising, :book_covers], "2027-03-11", "2027-04-19"))
    (desk, tab) = (mara.open_tab("/requests/{id}"), bo.open_tab("/requests/{id}"))
    expect drawn_pieces(desk) == [
      "Available | Advertising · Europe (except France) | 11 Mar 2027 – 19 Apr 2027 · 40 days",
      "Available | Book covers · Europe | 11 Mar 2027 – 19 Apr 2027 · 40 days",
      "Available | Advertising · France | 21 Mar 2027 – 19 Apr 2027 · 30 days",
      "Clashes | Advertising · France | 11 Mar 2027 – 20 Mar 2027 · 10 days",
    ]
    expect drawn_pieces(tab) == drawn_pieces(desk)
    expect desk.texts(css(".in-the-way a")) == ["Vega · Exclusive"]
      and desk.is_visible("bo@example.com")
    expect not tab.screen().contains("Vega") and not tab.is_visible("Grant 3 pieces")

    mixed = css(".map .track:has(.is-clash)")
    expect tab.texts(css(".map .territory")) == ["Europe (except France)", "France"]
    expect tab.texts(css(".map .use")) == ["Advertising", "Book covers"]
    expect tab.count(css(".map .bar.is-available")) == 4
    expect tab.name_of(mixed)
      == "Advertising, France. Clashes: 11 Mar 2027 – 20 Mar 2027. Available: 21 Mar 2027 – 19 Apr 2027"
    expect tab.attribute(css(".map .bar.is-clash"), "style") == "left: 0%; width: 25%;"

    desk.click("Grant 3 pieces")
    expect desk.is_visible("3 licenses granted to bo.") and desk.count(css(".granted li")) == 3
    expect becomes_true(
      15s,
      () => tab.texts(css(".verdict")) == ["Granted", "Granted", "Granted", "Clashes"],
    )
    expect tab.texts(css(".stage")) == ["Granted, rest waiting"]
  })
}

test "she grants just the pieces that she ticks, and declines the rest with a message" {
  play(() => {
    (mara, ann, bo) = (photographer(), joined("ann"), joined("bo"))
    fog = add_picture(mara, "Fog")
    _ = licensed(ann, fog, french_ads("2027-03-11", "2027-03-15"))
    id = ask(bo, fog, french_ads("2027-03-01", "2027-03-31"))
    desk = mara.open_tab("/requests/{id}")
    desk.click("Grant Advertising · France, 1 Mar 2027 – 10 Mar 2027")
    desk.click("Grant 1 piece")
    expect runs(bo, id) == [(10, :available), (5, :clash), (16, :granted)]

    desk.click("Decline the rest")
    desk.type("Message", "Too soon for me.")
    desk.click("Decline it")
    tab = bo.open_tab("/requests/{id}")
    expect tab.is_visible("“Too soon for me.”") and tab.is_visible("Partly granted")
    expect runs(bo, id) == [(15, :declined), (16, :granted)] and not desk.is_visible("Decline it")
  })
}

test "a piece that she has unticked stays so when it loses a day, or the others are granted" {
  play(() => {
    (mara, ann, bo) = (photographer(), joined("ann"), joined("bo"))
    fog = add_picture(mara, "Fog")
    _ = licensed(ann, fog, french_ads("2027-03-11", "2027-03-15"))
    id = ask(bo, fog, french_ads("2027-03-01", "2027-03-31"))
    desk = mara.open_tab("/requests/{id}")
    desk.click("Grant Advertising · France, 1 Mar 2027 – 10 Mar 2027")
    if each(true, false) {
      wait(24h)
      expect not desk.is_checked("Grant Advertising · France, 2 Mar 2027 – 10 Mar 2027")
    } else {
      desk.click("Grant 1 piece")
      desk.press("enter")
      expect runs(bo, id) == [(10, :available), (5, :clash), (16, :granted)]
    }
  })
}

test "she can tick a piece again when it's the only one that's still available" {
  play(() => {
    (mara, ann, bo) = (photographer(), joined("ann"), joined("bo"))
    fog = add_picture(mara, "Fog")
    _ = licensed(ann, fog, french_ads("2027-03-11", "2027-03-15"))
    desk = mara.open_tab("/requests/{ask(bo, fog, french_ads("2027-03-01", "2027-03-31"))}")
    desk.click("Grant Advertising · France, 1 Mar 2027 – 10 Mar 2027")
    _ = licensed(ann, fog, french_ads("2027-03-16", "2027-03-31"))
    wait(15s)
    desk.click("Grant Advertising · France, 1 Mar 2027 – 10 Mar 2027")
    expect desk.is_enabled("Grant 1 piece")
  })
}

test "a grant that's overtaken by one from her other screen is refused, and she's told" {
  play(() => {
    (mara, ann, bo) = (photographer(), joined("ann"), joined("bo"))
    fog = add_picture(mara, "Fog")
    (anns, bos) = (
      ask(ann, fog, french_ads("2027-03-01", "2027-03-10")),
      ask(bo, fog, french_ads("2027-03-01", "2027-03-31")),
    )
    desk = mara.open_tab("/requests/{bos}")
    desk.set_network(:late_request(2s))
    desk.click("Grant 1 piece")
    grant_free(mara, anns)
    desk.set_network(:ok)
    expect becomes_true(
      15s,
      () => desk.has_text(css("body"), "pieces have changed since you saw them"),
    )
    expect runs(bo, bos) == [(10, :clash), (21, :available)]

    wait(15s)
    desk.click("Grant 1 piece")
    expect runs(bo, bos) == [(10, :clash), (21, :granted)]
  })
}

test "she's warned of the requests that a grant would block, and of rights that are held already" {
  play(() => {
    (mara, ann, bo) = (photographer(), joined("ann"), joined("bo"))
    (fog, march) = (add_picture(mara, "Fog"), french_ads("2027-03-01", "2027-03-31"))
    _ = licensed(ann, fog, french_ads("2027-03-01", "2027-03-02"), is_exclusive: false)
    id = ask(ann, fog, march, is_exclusive: false)
    _ = ask(bo, fog, french_ads("2027-03-31", "2027-04-30"))

    // These lose nothing: one is shared, one is later, one is blocked anyway, and one is elsewhere.
    _ = ask(bo, fog, march, is_exclusive: false)
    _ = ask(bo, fog, french_ads("2027-04-01", "2027-04-30"))
    _ = ask(bo, fog, french_ads("2027-03-01", "2027-03-02"))
    _ = ask(bo, add_picture(mara, "Dunes"), march)

    (desk, tab) = (mara.open_tab("/requests/{id}"), ann.open_tab("/requests/{id}"))
    expect desk.texts(css(".rivals small")) == ["Advertising · France", "31 Mar 2027 – 30 Apr 2027"]
    expect desk.texts(css(".already-held a")) == ["ann · Shared"]
    expect tab.count(css(".rivals")) == 0 and tab.count(css(".already-held a")) == 1
  })
}

test "a client's own shared license is neither in their way nor as good as an exclusive one" {
  play(() => {
    (mara, ann, bo) = (photographer(), joined("ann"), joined("bo"))
    (fog, march) = (add_picture(mara, "Fog"), french_ads("2027-03-01", "2027-03-31"))
    _ = licensed(ann, fog, march, is_exclusive: false)
    _ = licensed(bo, fog, french_ads("2027-03-01", "2027-03-10"), is_exclusive: false)
    _ = licensed(bo, add_picture(mara, "Dunes"), march)
    desk = mara.open_tab("/requests/{ask(ann, fog, march)}")
    expect desk.texts(css(".in-the-way a")) == ["bo · Shared"]
    expect desk.count(css(".already-held")) == 0
  })
}
