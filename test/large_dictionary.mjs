#!/usr/bin/env node
// Every reader downloads the whole dictionary, so this checks that the built server sends all of a
// large one.
import assert from "node:assert"
import { repeat, withServer } from "./support/server.mjs"

const count = 5000

await withServer(async call => {
  const wording = { expansion: "x".repeat(120), note: "y".repeat(400) }
  await repeat(count, n => call("suggestions/add", { letters: `AB${n}`, wording, scope_ids: ["company"] }))
  assert.equal((await call("dictionary/glossary")).meanings.length, count)
})
