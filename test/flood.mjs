#!/usr/bin/env node
// Accounts send the largest request over and over, for a picture that has a hundred licenses. The
// photographer's screens still have to open.
import assert from "node:assert/strict"
import { forPeople, joined, signedIn, withServer } from "./support/server.mjs"

const territories = `uk_ireland france germany nordics rest_of_europe united_states canada
  latin_america china japan rest_of_asia oceania africa middle_east`.split(/\s+/)
const uses = `advertising book_covers book_interiors editorial packaging merchandise film_tv
  web_social`.split(/\s+/)
const tomorrow = Math.floor(Date.now() / 86_400_000) + 1

function scope(territories, uses, from, days) {
  return { territories, uses, period: { first: tomorrow + from, last: tomorrow + from + days } }
}

await withServer(async () => {
  const [mara, ann, eve] = [await signedIn("mara"), await joined("ann"), await joined("eve")]
  await forPeople(mara, ["ann", "eve"], "people/approve")
  const picture_id = await mara.send("pictures/add", { details: { title: "Fog", caption: "" } })
  const asking = (is_exclusive, scope, note = "") => {
    return { wanted: { picture_id, is_exclusive, scope }, note }
  }

  for (let i = 0; i < 100; i++) {
    const places = territories.filter((_, at) => (at + i) % 5 == 0)
    const wanted = scope(places, [uses[i % uses.length]], i * 7, 30)
    const id = await ann.send("requests/make", asking(false, wanted))
    const { pieces } = (await mara.send("request_page/get", { id })).request
    await mara.send("decisions/grant", { seen: { id, pieces }, chosen: [wanted] })
  }

  // JSON takes six bytes for each of these characters.
  const largest = asking(true, scope(territories, uses, 0, 3_000), "\x01".repeat(2_000))

  // Sixty strangers join, and each sends a hundred.
  const names = Array.from({ length: 60 }, (_, i) => `stranger${i}`)
  const strangers = []
  for (const name of names) strangers.push(await joined(name))
  const flood = async () => new Set((await Promise.all(strangers.map(async stranger => {
    const statuses = []
    for (let sent = 0; sent < 100; sent++) {
      statuses.push((await stranger.post("requests/make", largest)).status)
    }
    return statuses
  }))).flat())

  const honest = asking(false, scope(["japan"], ["editorial"], 900, 9))
  const id = await ann.send("requests/make", honest)
  const [license] = await mara.send("licenses/list")
  const ids = requests => requests.map(request => request.id)
  const checkScreens = async () => {
    const open = async (path, body) => {
      const start = performance.now()
      const reply = await mara.send(path, body)
      assert(performance.now() - start < 1_000, `${path} took over a second`)
      return reply
    }

    const { ready, blocked } = await open("desk/get")
    assert.deepEqual(ids([...ready, ...blocked]), [id])
    assert.deepEqual((await open("requests/list")).map(it => it.client), Array(101).fill("ann"))
    assert.deepEqual(ids((await open("picture_page/get", { id: picture_id })).waiting), [id])
    assert.deepEqual((await open("request_page/get", { id })).rivals, [])
    assert.deepEqual((await open("license_page/get", { id: license.id })).waiting, [])
  }

  const statuses = await flood()
  await checkScreens()
  assert.deepEqual(statuses, new Set([403]))
  assert.equal((await mara.send("desk/get")).awaiting_approval, 60)

  // She approves them all, they send the same again, and she disables them.
  await forPeople(mara, names, "people/approve")
  assert.deepEqual(await flood(), new Set([200]))
  await forPeople(mara, names, "people/set_disabled", { is_disabled: true })
  await checkScreens()

  // One client whom she has approved sends as many as they may.
  for (let sent = 0; sent < 5_000; sent++) {
    const { status, text } = await eve.post("requests/make", largest)
    if (status == 400 && sent > 0) break
    assert.equal(status, 200, text)
  }

  const last = await ann.send("requests/make", honest)
  assert.equal((await mara.send("desk/get")).ready.at(-1).id, last)
  assert.equal((await mara.send("requests/list")).at(-1).id, last)
  assert.equal((await mara.send("picture_page/get", { id: picture_id })).waiting.at(-1).id, last)
  assert.equal((await mara.send("request_page/get", { id: last })).request.stage, "free")

  // She offers one of the largest whole, with the largest fee and message. She extends that as far
  // as she can, and it's accepted.
  const { id: widest, pieces } = (await mara.send("desk/get")).ready.at(-2)
  const chosen = pieces.filter(piece => piece.status == "available").map(piece => piece.scope)
  const ahead = days => new Date((tomorrow + days - 1) * 86_400_000).toISOString().slice(0, 10)
  const fee = { amount: 9_999_999.99, currency: "gbp" }
  const proposal = { fee, deadline: ahead(59), message: largest.note }
  const seen = { id: widest, pieces }
  const offer = await mara.send("decisions/offer", { seen, chosen, proposal })
  await mara.send("decisions/extend", { id: offer, deadline: ahead(60) })
  const { offers } = await mara.send("desk/get")
  assert.deepEqual(offers.map(it => [it.id, it.deadline]), [[offer, tomorrow + 59]])
  await eve.send("offers/accept", { id: offer })
  const held = (await eve.send("licenses/list")).map(license => [license.scope, license.fee])
  assert(chosen.length > 100)
  assert.deepEqual(held, chosen.map(scope => [scope, fee]))
})
