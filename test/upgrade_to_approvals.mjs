#!/usr/bin/env node
// Starts on data that was saved by the last release before approvals. Ann and Eve had joined. Ann
// had asked for nothing. Eve had a request waiting, for January 2100, and had been disabled.
import assert from "node:assert/strict"
import { execFileSync } from "node:child_process"
import { fileURLToPath } from "node:url"
import { forPeople, signedIn, withServer } from "./support/server.mjs"

const saved = fileURLToPath(new URL("support/before-approvals.tgz", import.meta.url))
execFileSync("tar", ["--no-same-owner", "-xzf", saved])

await withServer(async () => {
  const [mara, ann] = [await signedIn("mara"), await signedIn("ann")]
  assert.deepEqual((await mara.send("people/list")).map(it => it.is_approved), [true, true, true])

  const [picture] = await ann.send("pictures/list")
  const period = { first: 47482, last: 47512 }
  const scope = { territories: ["japan"], uses: ["editorial"], period }
  const wanted = { picture_id: picture.id, is_exclusive: true, scope }
  await ann.send("requests/make", { wanted, note: "" })

  const desk = async () => (await mara.send("desk/get")).ready.map(request => request.client)
  assert.deepEqual(await desk(), ["ann"])
  await forPeople(mara, ["eve"], "people/set_disabled", { is_disabled: false })
  assert.deepEqual(await desk(), ["eve", "ann"])
})
