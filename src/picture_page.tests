import test_tabs { css }
import server/scenarios { becomes_true, kill, start, wait }
import ../share/samples { french_ads, scope }
import ./helpers/accounts { approve_by_name, joined, photographer, stranger }
import ./helpers/actions {
  add_picture, ask, drawn_pieces, ending, licensed, runs, setting_preview, wide_png,
}
import ./main { play }

with scenarios, test_tabs

test "the calendar names each holder to the photographer, and no other client to a client" {
  play(() => {
    (mara, vega, kite, bo) = (photographer(), joined("Vega"), joined("Kite"), joined("bo"))
    fog = add_picture(mara, "Fog")
    _ = licensed(vega, fog, french_ads("2027-03-01", "2027-03-31"))
    mara.send(ending(licensed(kite, fog, french_ads("2027-04-01", "2027-12-31")), "2027-05-13"))
    mara.send(ending(licensed(kite, fog, french_ads("2027-07-01", "2027-07-31")), "2027-07-01"))
    _ = licensed(kite, fog, french_ads("2027-08-01", "2027-08-31"), is_exclusive: false)
    _ = licensed(bo, fog, scope([:japan], [:editorial], "2027-09-01", "2027-09-30"))
    _ = licensed(vega, add_picture(mara, "Dunes"), french_ads("2027-06-01", "2027-06-30"))
    _ = ask(vega, fog, french_ads("2027-04-01", "2027-04-30"))

    desk = mara.open_tab("/pictures/{fog}")
    expect desk.texts(css(".calendar .words")) == [
      "Vega · Exclusive Advertising · France 1 Mar 2027 – 31 Mar 2027",
      "Kite · Exclusive Advertising · France 1 Apr 2027 – 12 May 2027",
      "Kite · Shared Advertising · France 1 Aug 2027 – 31 Aug 2027",
      "bo · Exclusive Editorial · Japan 1 Sep 2027 – 30 Sep 2027",
    ]
    expect desk.texts(css(".waiting a")) == ["Vega · Exclusive"]

    // Vega's and Kite's licenses touch, so they're drawn as one: 73 days of the 365 that are shown.
    tab = bo.open_tab("/pictures/{fog}")
    expect tab.texts(css(".calendar .words")) == [
      "bo · Exclusive Editorial · Japan 1 Sep 2027 – 30 Sep 2027",
      "Held exclusively by someone else Advertising · France 1 Mar 2027 – 12 May 2027",
    ]
    expect tab.attribute(css(".calendar .is-clash .bar"), "style") == "left: 0%; width: 20%;"
    expect tab.texts(css(".months span")) == ["Apr 2027", "Jul 2027", "Oct 2027", "Jan 2028"]
    expect not tab.screen().contains("Vega") and not tab.screen().contains("Kite")
  })
}

test "the form shows a shared license as a clash only while the request is exclusive" {
  play(() => {
    fog = add_picture(photographer(), "Fog")
    _ = licensed(joined("ann"), fog, french_ads("2027-03-01", "2027-03-31"), is_exclusive: false)
    tab = joined("bo").open_tab("/pictures/{fog}")
    for target in ["Advertising", "France"] { tab.click(target) }
    expect tab.texts(css(".verdict")) == ["Available"]
    tab.click("Exclusive")
    expect drawn_pieces(tab) == [
      "Available | Advertising · France | 1 Apr 2027 – 29 Feb 2028 · 335 days",
      "Clashes | Advertising · France | 1 Mar 2027 – 31 Mar 2027 · 31 days",
    ]
  })
}

test "a stranger sees the picture, and is told to await approval in place of its form and calendar" {
  play(() => {
    mara = photographer()
    fog = add_picture(mara, "Fog")
    mara.send(setting_preview(fog, wide_png()))
    _ = licensed(joined("ann"), fog, french_ads("2027-05-01", "2027-07-31"))
    eve = stranger("eve")
    tab = eve.open_tab("/")
    tab.click("Fog")
    expect tab.count(css(".calendar")) == 0 and not tab.received_text().contains("advertising")
    expect tab.texts(css("main h1, main h2, main h3"))
      == ["Fog", "The photographer has to approve you first"]
    expect tab.count(css("form")) == 0
    expect tab.count(css(".hero img")) == 1 and eve.get("/previews/{fog}").status() == 200
  })
}

test "once she's approved, her open page offers the form, and a restart doesn't undo that" {
  play(() => {
    (mara, eve) = (photographer(), stranger("eve"))
    fog = add_picture(mara, "Fog")
    _ = licensed(joined("ann"), fog, french_ads("2027-05-01", "2027-07-31"))
    tab = eve.open_tab("/pictures/{fog}")
    approve_by_name(mara, "eve")
    expect becomes_true(5s, () => tab.is_visible("Ask for a license"))
    expect not tab.screen().contains("approv") and tab.count(css(".calendar .is-clash")) == 1

    wait(1s)
    for target in ["Advertising", "France"] { tab.click(target) }
    tab.type("First day", "2027-07-01")
    tab.type("Last day", "2027-08-31")
    tab.click("Send request")
    expect tab.address().starts_with("/requests/")
      and drawn_pieces(tab) == [
        "Available | Advertising · France | 1 Aug 2027 – 31 Aug 2027 · 31 days",
        "Clashes | Advertising · France | 1 Jul 2027 – 31 Jul 2027 · 31 days",
      ]

    kill()
    start([])
    expect runs(eve, ask(eve, fog, french_ads("2027-09-01", "2027-09-30"))) == [(30, :available)]
  })
}
