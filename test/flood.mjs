#!/usr/bin/env node
// Accounts send the largest request over and over, for a picture that has a hundred licenses. The
// photographer's screens still have to open.
import assert from "node:assert/strict"
import { spawn } from "node:child_process"
import { randomUUID } from "node:crypto"
import { setTimeout as sleep } from "node:timers/promises"

const territories = `uk_ireland france germany nordics rest_of_europe united_states canada
  latin_america china japan rest_of_asia oceania africa middle_east`.split(/\s+/)
const uses = `advertising book_covers book_interiors editorial packaging merchandise film_tv
  web_social`.split(/\s+/)
const tomorrow = Math.floor(Date.now() / 86_400_000) + 1
const password = "a-long-password"
const url = process.env.URL

const server = spawn(process.env.PROGRAM, {
  env: { ...process.env, ADMIN_EMAIL: "mara@example.com", ADMIN_PASSWORD: password, SMTP: "log" },
  timeout: 300_000,
})
let log = ""
for (const stream of [server.stdout, server.stderr]) stream.on("data", text => log += text)

async function eventually(find) {
  for (let tries = 0; tries < 600; tries++) {
    const found = await find()
    if (found) return found
    await sleep(50)
  }
  assert.fail(`gave up waiting:\n${log}`)
}

class Caller {
  cookie = ""

  async post(path, body) {
    const headers = {
      "content-type": "application/json",
      "idempotency-key": randomUUID(),
      cookie: this.cookie,
      origin: url,
    }
    const request = { method: "POST", headers, body: JSON.stringify(body) }
    const reply = await fetch(`${url}/_calls/${path}`, request)
    this.cookie = reply.headers.get("set-cookie")?.split(";")[0] ?? this.cookie
    return { status: reply.status, text: await reply.text() }
  }

  async send(path, body = {}) {
    const { status, text } = await this.post(path, body)
    assert.equal(status, 200, `${path} got ${status}: ${text.slice(0, 200)}`)
    return JSON.parse(text)
  }
}

async function joined(name) {
  const [caller, since] = [new Caller(), log.length]
  const details = { name, email: `${name}@example.com`, password }
  await caller.send("account/join", details)
  const [, code] = await eventually(() => log.slice(since).match(/mail: +(\w+-\w+-\w+)/))
  await caller.send("account/join", { ...details, code })
  return caller
}

// Calls one of the People screen's mutations for each account that has one of these names.
async function forPeople(mara, names, path, body = {}) {
  for (const { id, name } of await mara.send("people/list")) {
    if (names.includes(name)) await mara.send(path, { id, ...body })
  }
}

function scope(territories, uses, from, days) {
  return { territories, uses, period: { first: tomorrow + from, last: tomorrow + from + days } }
}

try {
  await eventually(() => fetch(`${url}/healthz`).catch(() => null))
  const [mara, ann, eve] = [new Caller(), await joined("ann"), await joined("eve")]
  await mara.send("account/sign_in", { email: "mara@example.com", password })
  await forPeople(mara, ["ann", "eve"], "people/approve")
  const picture_id = await mara.send("pictures/add", { details: { title: "Fog", caption: "" } })
  const asking = (is_exclusive, scope, note = "") => {
    return { wanted: { picture_id, is_exclusive, scope }, note }
  }

  for (let i = 0; i < 100; i++) {
    const places = territories.filter((_, at) => (at + i) % 5 == 0)
    const wanted = scope(places, [uses[i % uses.length]], i * 7, 30)
    const id = await ann.send("requests/make", asking(false, wanted))
    const { pieces } = (await mara.send("request_page/get", { id })).request
    await mara.send("decisions/grant", { seen: { id, pieces }, chosen: [wanted] })
  }

  // JSON takes six bytes for each of these characters.
  const largest = asking(true, scope(territories, uses, 0, 3_000), "\x01".repeat(2_000))

  // Sixty strangers join, and each sends a hundred.
  const names = Array.from({ length: 60 }, (_, i) => `stranger${i}`)
  const strangers = []
  for (const name of names) strangers.push(await joined(name))
  const flood = async () => new Set((await Promise.all(strangers.map(async stranger => {
    const statuses = []
    for (let sent = 0; sent < 100; sent++) {
      statuses.push((await stranger.post("requests/make", largest)).status)
    }
    return statuses
  }))).flat())

  const id = await ann.send("requests/make", asking(false, scope(["japan"], ["editorial"], 900, 9)))
  const [license] = await mara.send("licenses/list")
  const ids = requests => requests.map(request => request.id)
  const checkScreens = async () => {
    const open = async (path, body) => {
      const start = performance.now()
      const reply = await mara.send(path, body)
      assert(performance.now() - start < 1_000, `${path} took over a second`)
      return reply
    }

    const { ready, blocked } = await open("desk/get")
    assert.deepEqual(ids([...ready, ...blocked]), [id])
    assert.deepEqual((await open("requests/list")).map(it => it.client), Array(101).fill("ann"))
    assert.deepEqual(ids((await open("picture_page/get", { id: picture_id })).waiting), [id])
    assert.deepEqual((await open("request_page/get", { id })).rivals, [])
    assert.deepEqual((await open("license_page/get", { id: license.id })).waiting, [])
  }

  const statuses = await flood()
  await checkScreens()
  assert.deepEqual(statuses, new Set([403]))

  // She approves them all, they send the same again, and she disables them.
  await forPeople(mara, names, "people/approve")
  assert.deepEqual(await flood(), new Set([200]))
  await forPeople(mara, names, "people/set_disabled", { is_disabled: true })
  await checkScreens()

  // One client whom she has approved sends as many as they may.
  for (let sent = 0; sent < 5_000; sent++) {
    const { status, text } = await eve.post("requests/make", largest)
    if (status == 400 && sent > 0) break
    assert.equal(status, 200, text)
  }

  const last = await ann.send("requests/make", asking(false, scope(["japan"], ["editorial"], 900, 9)))
  assert.equal((await mara.send("desk/get")).ready.at(-1).id, last)
  assert.equal((await mara.send("requests/list")).at(-1).id, last)
  assert.equal((await mara.send("picture_page/get", { id: picture_id })).waiting.at(-1).id, last)
  assert.equal((await mara.send("request_page/get", { id: last })).request.stage, "free")
} finally {
  server.kill()
}
