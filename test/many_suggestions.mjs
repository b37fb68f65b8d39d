#!/usr/bin/env node
// However one person's suggestions are spread, they mustn't keep anyone from reading or reviewing.
import assert from "node:assert"
import { repeat, withServer } from "./support/server.mjs"

const count = 10_000

// A query takes a small part of this, unless its work grows faster than the rows do.
const slowestMs = 8000

// The admin suggests for departments that have no editor, and then becomes the first one's.
async function suggestAndRead({ departments, acronyms }) {
  await withServer(async call => {
    const scope_ids = [], each = count / departments
    await repeat(departments, async n => scope_ids.push(await call("departments/add", { name: `Team ${n}` })))
    const suggest = n => call("suggestions/add", {
      letters: `PO${n % acronyms}`,
      wording: { expansion: `${n} ${"𐐀".repeat(114)}`, note: "𐐀".repeat(400) },
      scope_ids,
    })

    await repeat(each, suggest)
    const [admin] = await call("people/list")
    const seat = { department_id: scope_ids[0], is_editor: true }
    await call("people/place", { id: admin.id, change: { was: admin.placement, now: seat } })

    async function quickly(name, args) {
      const start = performance.now(), reply = await call(name, args), ms = Math.round(performance.now() - start)
      assert(ms < slowestMs, `${name} took ${ms} ms`)
      return reply
    }

    assert.equal((await quickly("review/desk")).waiting.length, each)
    assert.equal(await quickly("review/waiting_count"), each)
    assert.equal((await quickly("departments/summaries"))[0].waiting, each)
    assert.equal((await quickly("dictionary/glossary")).awaited.length, count)
    assert.equal((await quickly("dictionary/look_up", { letters: "PO0" })).length, count / acronyms)
    assert.equal((await quickly("suggestions/mine")).length, count)
  })
}

await suggestAndRead({ departments: 1, acronyms: 1 })
await suggestAndRead({ departments: 50, acronyms: 1 })
await suggestAndRead({ departments: 50, acronyms: 200 })
