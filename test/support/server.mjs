// Starts the built server, and calls it as the page would.
import assert from "node:assert/strict"
import { spawn } from "node:child_process"
import { randomUUID } from "node:crypto"
import { setTimeout as sleep } from "node:timers/promises"

const password = "a-long-password"
const url = process.env.URL
let log = ""

// Runs `scene` once the server is up, and then stops it.
export async function withServer(scene) {
  const server = spawn(process.env.PROGRAM, {
    env: { ...process.env, ADMIN_EMAIL: "mara@example.com", ADMIN_PASSWORD: password, SMTP: "log" },
    timeout: 300_000,
  })
  for (const stream of [server.stdout, server.stderr]) stream.on("data", text => log += text)
  try {
    await eventually(() => fetch(`${url}/healthz`).catch(() => null))
    await scene()
  } finally {
    server.kill()
  }
}

async function eventually(find) {
  for (let tries = 0; tries < 600; tries++) {
    const found = await find()
    if (found) return found
    await sleep(50)
  }
  assert.fail(`gave up waiting:\n${log}`)
}

class Caller {
  cookie = ""

  async post(path, body) {
    const headers = {
      "content-type": "application/json",
      "idempotency-key": randomUUID(),
      cookie: this.cookie,
      origin: url,
    }
    const request = { method: "POST", headers, body: JSON.stringify(body) }
    const reply = await fetch(`${url}/_calls/${path}`, request)
    this.cookie = reply.headers.get("set-cookie")?.split(";")[0] ?? this.cookie
    return { status: reply.status, text: await reply.text() }
  }

  async send(path, body = {}) {
    const { status, text } = await this.post(path, body)
    assert.equal(status, 200, `${path} got ${status}: ${text.slice(0, 200)}`)
    return JSON.parse(text)
  }
}

export async function signedIn(name) {
  const caller = new Caller()
  await caller.send("account/sign_in", { email: `${name}@example.com`, password })
  return caller
}

export async function joined(name) {
  const [caller, since] = [new Caller(), log.length]
  const details = { name, email: `${name}@example.com`, password }
  await caller.send("account/join", details)
  const [, code] = await eventually(() => log.slice(since).match(/mail: +(\w+-\w+-\w+)/))
  await caller.send("account/join", { ...details, code })
  return caller
}

// Calls one of the People screen's mutations for each account that has one of these names.
export async function forPeople(mara, names, path, body = {}) {
  for (const { id, name } of await mara.send("people/list")) {
    if (names.includes(name)) await mara.send(path, { id, ...body })
  }
}
