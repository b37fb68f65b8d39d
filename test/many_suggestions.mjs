#!/usr/bin/env node
// However one person's suggestions are spread, they mustn't keep anyone from reading or reviewing.
import assert from "node:assert"
import { addTeams, seat } from "./support/company.mjs"
import { repeat, timed, withServer } from "./support/server.mjs"

const count = 10_000, atLimit = /400 .*at most 10,000 meanings/

// A query takes a small part of this, unless its work grows faster than the rows do.
const slowestMs = 8000

// The largest wording is about 2 KB. A reply mustn't grow faster than the rows do either.
const mostBytesPerRow = 6000

// Each wording is different, and as large as one can be.
function suggest(call, n, letters, scope_ids) {
  const wording = { expansion: `${n} ${"𐐀".repeat(114)}`, note: "𐐀".repeat(400) }
  return call("suggestions/add", { letters, wording, scope_ids })
}

// The admin suggests for departments that have no editor, and then becomes the first one's. What
// she adds to it after that is approved at once, and so is what's company-wide.
async function suggestAndRead({ departments, acronyms, approved = 0, companyWide = 0 }) {
  await withServer(async call => {
    const scope_ids = await addTeams(call, departments)
    const waiting = count - approved - companyWide, each = waiting / departments
    await repeat(each, n => suggest(call, n, `PO${n % acronyms}`, scope_ids))

    await seat(call, "Admin", scope_ids[0], { is_editor: true })
    await repeat(approved, n => suggest(call, each + n, `PO${n % acronyms}`, [scope_ids[0]]))
    await repeat(companyWide, n => suggest(call, each + n, `PO${n % acronyms}`, ["company"]))

    // Checks the reply's size as well as its time.
    async function measured(name, args) {
      const reply = await timed(call, slowestMs)(name, args), bytes = Buffer.byteLength(JSON.stringify(reply))
      assert(bytes < count * mostBytesPerRow, `${name} sent ${bytes} bytes`)
      return reply
    }

    assert.equal((await measured("review/desk")).waiting.length, each)
    assert.equal(await measured("review/waiting_count"), each)
    assert.equal((await measured("departments/summaries"))[0].waiting, each)
    assert.equal((await measured("dictionary/glossary")).meanings.length, count - waiting)
    assert.equal((await measured("dictionary/awaited")).flatMap(([, keys]) => keys).length, departments * acronyms)
    assert.equal((await measured("dictionary/look_up", { letters: "PO0" })).length, count / acronyms)
    assert.equal((await measured("suggestions/mine")).length, count)
  })
}

await suggestAndRead({ departments: 1, acronyms: 1 })
await suggestAndRead({ departments: 50, acronyms: 1 })
await suggestAndRead({ departments: 50, acronyms: 200 })
await suggestAndRead({ departments: 1, acronyms: 1, approved: 50 })
await suggestAndRead({ departments: 1, acronyms: 1, approved: 2500, companyWide: 2500 })
await suggestAndRead({ departments: 1, acronyms: 100, approved: 1000, companyWide: 1000 })

// Someone who goes on and on is stopped at their limit.
await withServer(async call => {
  const scope_ids = await addTeams(call, 50)
  await repeat(1500, n => suggest(call, n, `PO${n}`, scope_ids).catch(error => assert.match(error.message, atLimit)))
  assert.equal((await call("suggestions/mine")).length, count)
})
