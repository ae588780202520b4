#!/usr/bin/env node
// Starts on data that was saved by the last release before offers, and compares its requests and
// licenses with what that release listed. Ann holds book covers in France until 31 May 2127, and Bo
// has asked for France and Germany from 1 April 2127 to 31 March 2130. The dates are that far off
// because this runs by the real clock.
import assert from "node:assert/strict"
import { execFileSync } from "node:child_process"
import { readFileSync } from "node:fs"
import { fileURLToPath } from "node:url"
import { signedIn, withServer } from "./support/server.mjs"

const support = name => fileURLToPath(new URL(`support/${name}`, import.meta.url))
execFileSync("tar", ["--no-same-owner", "-xzf", support("before-offers.tgz")])
const before = JSON.parse(readFileSync(support("before-offers.json"), "utf8"))

await withServer(async () => {
  const [mara, bo] = [await signedIn("mara"), await signedIn("bo")]
  assert.deepEqual(await mara.send("requests/list"), before.requests)
  assert.deepEqual(await mara.send("licenses/list"), before.licenses)

  const { id, pieces } = before.requests[1]
  const chosen = pieces.filter(piece => piece.status == "available").map(piece => piece.scope)
  await mara.send("decisions/grant", { seen: { id, pieces }, chosen })
  const last = Date.parse("2130-03-31") / 86_400_000
  const held = (await bo.send("licenses/list")).map(it => [it.in_force.period.last, it.fee])
  assert.deepEqual(held, [[last, undefined], [last, undefined]])
  assert.deepEqual((await bo.send("request_page/get", { id })).offers, [])
})
