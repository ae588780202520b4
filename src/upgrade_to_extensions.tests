// Starts on data that the last release before extensions saved, in a scene that ended on 2 March
// 2027. It has an offer in each standing. This isn't a script like the upgrades in test/, since by
// the real clock its open offer would lapse.
import test_tabs { css }
import server/scenarios { kill, start }
import ../share/stages { OfferStanding }
import ./helpers/accounts { photographer, signed_in }
import ./helpers/actions { extending, wait_until }
import ./main { play_on }
import ./request_page
import ./requests

with scenarios, test_tabs

const log_0: [u8] = embed "../test/support/before-extensions/state.0"
const log_1: [u8] = embed "../test/support/before-extensions/state.1"
const log_end: [u8] = embed "../test/support/before-extensions/state.end"
const repeats: [u8] = embed "../test/support/before-extensions/state.repeats"

// Each line has one request's offers, as that release sent them to her.
const listed_before: [u8] = embed "../test/support/before-extensions/offers.jsonl"

test "offers from before there were extensions are as they were, and an open one can be extended" {
  files: [(Str, [u8])] = [
    ("data/state.0", log_0),
    ("data/state.1", log_1),
    ("data/state.end", log_end),
    ("data/state.repeats", repeats),
  ]

  play_on(files, () => {
    wait_until("2027-03-05T12:00:00Z")
    mara = photographer()
    pages = mara.send(Server.requests.list()).map(request => Server.request_page.get(request.id))
    expect pages.map(page => mara.post_call(page).json_at("offers"))
      == listed_before.utf8_lossy().lines().map(line => Text(line))
    saved = pages.flat_map(page => mara.send(page).offers)
    expect OfferStanding.all.all(standing => saved.any(offer => offer.standing == standing))
    expect saved.all(offer => offer.original_deadline is none)

    [open] = saved.filter(offer => offer.standing is :open) else panic("just one is open")
    desk = mara.open_tab("/requests/{open.request_id}")
    expect not desk.screen().contains("extended")
    desk.close()
    mara.send(extending(open.id, "2027-03-15"))
    kill()
    start([])
    wait_until("2027-03-15T12:00:00Z")
    tab = signed_in("bo").open_tab("/requests/{open.request_id}")
    expect tab.screen().contains("extended to 15 Mar 2027. Its original deadline was 8 Mar 2027.")
    for target in ["Accept", "Accept it"] { tab.click(target) }
    expect tab.texts(css(".granted a")) == List.filled(2, "bo · Exclusive")
  })
}
