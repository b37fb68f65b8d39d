#!/bin/sh
# Every reader downloads the whole dictionary, so this checks that the built server sends all of a
# large one.
set -e
DATA=$(mktemp -d)
PORT=$(node -e 'const s = net.createServer().listen(0, "127.0.0.1", () => { console.log(`${s.address().port}`); s.close() })')
export DATA PORT ADMIN_EMAIL=admin@example.com ADMIN_PASSWORD=a-long-password
timeout 180 "$PROGRAM" >/dev/null 2>&1 &
server=$!
trap 'kill $server; wait $server || true; rm -r "$DATA"' EXIT

node --input-type=module <<'END'
import assert from "node:assert"
import { setTimeout as sleep } from "node:timers/promises"

const site = `http://127.0.0.1:${process.env.PORT}`
const headers = { "content-type": "application/json", origin: site }
const count = 5000, batch = 10

async function call(name, args) {
  const reply = await fetch(`${site}/_calls/${name}`, { method: "POST", headers, body: JSON.stringify(args) })
  const text = await reply.text()
  assert(reply.ok, `${name}: ${reply.status} ${text}`)
  return { text, cookies: reply.headers.getSetCookie().map(cookie => cookie.split(";")[0]) }
}

for (let tries = 0; tries < 200 && !(await fetch(`${site}/healthz`).catch(() => null)); tries++) await sleep(100)
const login = await call("account/sign_in", { email: process.env.ADMIN_EMAIL, password: process.env.ADMIN_PASSWORD })
headers.cookie = login.cookies.join("; ")

for (let first = 0; first < count; first += batch) {
  await Promise.all(Array.from({ length: batch }, (_, i) => call("suggestions/add", {
    letters: `AB${first + i}`,
    wording: { expansion: "x".repeat(120), note: "y".repeat(400) },
    scope_ids: ["company"],
  })))
}

assert.equal(JSON.parse((await call("dictionary/glossary", {})).text).meanings.length, count)
END
