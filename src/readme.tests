// Plays the example in README.md, step by step. Change the two together.
import test_tabs { BrowserTab, css, open_tab }
import server/scenarios
import ./helpers/accounts { sign_in_by_form }
import ./helpers/actions { drawn_pieces }
import ./main { play }

with scenarios, test_tabs

fn enter_request(desk: BrowserTab, name: Str, territories: [Str], first: Str, last: Str) {
  for target in ["Pictures", "Fog", "Enter a request"] { desk.click(target) }
  desk.type("Client", name)
  desk.click("{name} ({name.lower_ascii()}@example.com)")
  for target in ["Exclusive", "Book covers"] { desk.click(target) }
  for territory in territories { desk.click(territory) }
  desk.type("First day", first)
  desk.type("Last day", last)
  desk.click("Send request")
}

test "the example grants the free pieces of a request that partly clashes" {
  play(() => {
    desk = open_tab("/")
    sign_in_by_form(desk, "mara", "a-password")
    for target in ["Pictures", "Add a picture"] { desk.click(target) }
    desk.type("Title", "Fog")
    for target in ["Add", "People"] { desk.click(target) }
    for name in ["Ann", "Bo"] {
      desk.type("Their name", name)
      desk.type("Their email", "{name.lower_ascii()}@example.com")
      desk.click("Invite")
    }

    enter_request(desk, "Ann", ["France"], "2040-03-01", "2040-05-31")
    desk.click("Grant 1 piece")
    enter_request(desk, "Bo", ["France", "Germany"], "2040-04-01", "2041-03-31")
    expect drawn_pieces(desk) == [
      "Available | Book covers · Germany | 1 Apr 2040 – 31 Mar 2041 · 365 days",
      "Available | Book covers · France | 1 Jun 2040 – 31 Mar 2041 · 304 days",
      "Clashes | Book covers · France | 1 Apr 2040 – 31 May 2040 · 61 days",
    ]

    desk.click("Grant 2 pieces")
    expect desk.is_visible("2 licenses granted to Bo.")
    expect desk.texts(css("header .stage")) == ["Granted, rest waiting"]
  })
}
