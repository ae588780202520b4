import test_tabs { css }
import server/scenarios { becomes_true, checkpoint, wait }
import ../share/samples { book_covers, french_ads }
import ./helpers/accounts { joined, mail_to, photographer }
import ./helpers/actions { add_picture, ask, ending, licensed, runs }
import ./helpers/cast { Cast, partly_clashing }
import ./main { play }

with scenarios, test_tabs

test "the photographer ends a license, and the request that waited for it becomes free" {
  play(() => {
    (mara, ann, bo) = (photographer(), joined("ann"), joined("bo"))
    fog = add_picture(mara, "Fog")
    held = licensed(ann, fog, french_ads("2027-03-01", "2027-03-31"))
    id = ask(bo, fog, french_ads("2027-03-11", "2027-03-20"))

    // These aren't waiting for it: one is later, one is its holder's, and one is for another
    // picture.
    _ = ask(bo, fog, french_ads("2027-04-01", "2027-04-30"))
    _ = ask(ann, fog, french_ads("2027-03-11", "2027-03-20"))
    _ = ask(bo, add_picture(mara, "Dunes"), french_ads("2027-03-11", "2027-03-20"))
    (desk, holder) = (mara.open_tab("/licenses/{held.id}"), ann.open_tab("/licenses/{held.id}"))
    expect desk.texts(css(".waiting .stage")) == ["Waiting, blocked"]
    expect holder.count(css(".waiting")) == 0 and not holder.is_visible("End early")
    expect bo.open_tab("/licenses/{held.id}").is_visible("There's no such license.")

    desk.click("End early")
    expect desk.is_visible("The whole license will be canceled. This can't be undone.")
    desk.type("Free the rights from", "2027-04-01")
    desk.click("End the license")
    expect desk.is_visible("Choose a day up to 31 Mar 2027, when it ends anyway.")
    desk.type("Free the rights from", "2027-03-11")
    expect desk.is_visible(
      "Their last day will be 10 Mar 2027, and they'll lose 21 days. This can't be undone."
    )
    desk.type("Message", "As we agreed.")
    desk.click("End the license")

    expect desk.texts(css(".waiting .stage")) == ["Waiting, all free"]
      and runs(bo, id) == [(10, :available)]
    expect becomes_true(15s, () => holder.is_visible("1 Mar 2027 – 10 Mar 2027 (10 days)"))
    expect holder.is_visible("“As we agreed.”")
      and holder.screen().contains("granted until 31 Mar 2027")
  })
}

test "a message that's too long is refused with the reason, and the license stands" {
  play(() => {
    (mara, ann) = (photographer(), joined("ann"))
    held = licensed(ann, add_picture(mara, "Fog"), french_ads("2027-03-01", "2027-03-31"))
    desk = mara.open_tab("/licenses/{held.id}")
    desk.click("End early")
    desk.type("Message", "x".repeat(2_001))
    desk.click("End the license")
    expect desk.is_visible("Keep this to 2,000 characters.")
    expect runs(ann, held.request_id) == [(31, :granted)]
  })
}

test "the table has each license's dates as they now stand, and a client's has only their own" {
  play(() => {
    (mara, ann, bo) = (photographer(), joined("ann"), joined("bo"))
    expect ann.open_tab("/licenses").is_visible("No licenses have been granted yet.")
    fog = add_picture(mara, "Fog")
    _ = licensed(bo, fog, french_ads("2027-06-01", "2027-06-30"), is_exclusive: false)
    mara.send(ending(licensed(ann, fog, french_ads("2027-03-01", "2027-03-31")), "2027-03-11"))

    desk = mara.open_tab("/licenses")
    expect desk.texts(css("tbody td")).chunks(7).map(cells => cells.join(" | ")) == [
      "Fog | ann | Exclusive | Advertising France | 1 Mar 2027 | 10 Mar 2027 | In force",
      "Fog | bo | Shared | Advertising France | 1 Jun 2027 | 30 Jun 2027 | Upcoming",
    ]
    expect bo.open_tab("/licenses").texts(css("tbody .standing")) == ["Upcoming"]
  })
}

test "a canceled license shows the dates that it was granted for, and leaves the calendar" {
  play(() => {
    (Cast { mara, cy, fog, .. }, _) = partly_clashing()
    cys = licensed(cy, fog, book_covers([:japan], "2027-06-01", "2027-06-30"))
    wait(20s)
    since = checkpoint()
    mara.send(ending(cys, "2027-05-01"))
    expect mail_to("cy", since).map(lines => lines[2]) == ["It has been canceled altogether."]

    tab = cy.open_tab("/licenses")
    expect tab.texts(css("tbody td"))[3..] == ["1 Jun 2027", "30 Jun 2027", "Canceled"]
    tab.visit("/licenses/{cys.id}")
    expect tab.is_visible("This license was canceled, so it gives none of these rights.")
    expect tab.is_visible("1 Jun 2027 – 30 Jun 2027 (30 days)")
    tab.visit("/requests/{cys.request_id}")
    expect tab.texts(css(".granted small")) == ["Book covers · Japan", "1 Jun 2027 – 30 Jun 2027"]
    expect tab.texts(css("header .stage")) == ["Ended early"]
    expect mara.open_tab("/pictures/{fog}").texts(css(".calendar a")) == ["ann · Exclusive"]
  })
}
