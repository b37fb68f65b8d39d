#!/usr/bin/env node
// The largest sheets, batches and undos go through the built server, each step in under ten seconds.
import assert from "node:assert"
import { importSheet, withCompany } from "./support/company.mjs"
import { timed } from "./support/server.mjs"

const count = 5000, maxBytes = 2_000_000, slowestMs = 10_000

const sheetOf = (rows, rowFor) =>
  "Letters,Meaning,Note\n" + Array.from({ length: rows }, (_, n) => `${rowFor(n + 1)}\n`).join("")

const undo = async call => call("undoing/undo", { agreed: await call("undoing/offer") })

// Each of Fay's and Ann's calls is timed.
function withTimedCompany(steps) {
  return withCompany(company => {
    const fay = timed(company.fay, slowestMs), ann = timed(company.ann, slowestMs)
    const importForFinance = (call, text) => importSheet(call, text, company.finance)
    const queue = async () => (await fay("review/desk")).waiting.map(it => it.listed.entry)
    const approved = async () => (await ann("dictionary/glossary")).meanings.length
    return steps({ ...company, fay, ann, importForFinance, queue, approved })
  })
}

await withTimedCompany(async ({ fay, ann, importForFinance, queue, approved, restart }) => {
  const row = n => `A${n}X,Meaning ${n}`
  await assert.rejects(importForFinance(ann, sheetOf(count + 1, row)), /at most 5,000 rows/)
  assert.deepEqual(await importForFinance(ann, sheetOf(count, row)), ["waiting"])
  await fay("batches/approve", { ticked: await queue() })
  await restart()
  assert.equal(await approved(), count + 1)
  assert.deepEqual(await importForFinance(ann, sheetOf(count, row)), ["already_there"])

  // With 9,999 in her name, she has room for one. A row that isn't saved takes no room.
  await importForFinance(ann, sheetOf(count - 1, n => `B${n}X,Meaning ${n}`))
  await assert.rejects(importForFinance(ann, sheetOf(2, n => `C${n}X,New`)), /10,001 meanings.*at most 10,000/)
  assert.equal((await queue()).length, count - 1)
  const oneNew = sheetOf(1, () => "C1X,New\nPO,Purchase order")
  assert.deepEqual(await importForFinance(ann, oneNew), ["waiting", "already_there"])
  assert.equal((await queue()).length, count)
})

// With 10,000 in her name, an undo makes room to import the second sheet for another department.
await withTimedCompany(async ({ admin, ann, importForFinance, queue, restart }) => {
  const sales = await admin("departments/add", { name: "Sales" })
  const [first, second] = ["A", "B"].map(start => sheetOf(count, n => `${start}${n}X,Meaning ${n}`))
  for (const text of [first, second]) await importForFinance(ann, text)
  assert.equal((await ann("suggestions/mine")).length, 2 * count)
  await restart()
  assert.deepEqual(await undo(ann), { going: count, staying: 0 })
  assert.deepEqual((await queue()).map(it => it.letters[0]), Array(count).fill("A"))
  assert.deepEqual(await importSheet(ann, second, sales), ["waiting"])
  assert.equal((await ann("suggestions/mine")).filter(it => it.used_by == "Sales").length, count)
})

// JSON takes six bytes for a control character. All the rows have the same letters, and so they tie.
await withTimedCompany(async ({ fay, ann, importForFinance, queue, approved }) => {
  const wide = "\x01", full = n => `PO,${`${n}`.padEnd(120, wide)},${wide.repeat(400)}`
  const text = sheetOf(count, n => full(n).slice(0, 398)).padEnd(maxBytes, "\n")
  await assert.rejects(importForFinance(fay, text + "\n"), /at most 2 MB/)
  assert.deepEqual(await importForFinance(fay, text), ["approved"])
  assert.equal(await approved(), count + 1)

  // The largest batch has more in it than one sheet can.
  const halves = [1, 2].map(half => sheetOf(count / 2, n => full(half * count + n)))
  for (const half of halves) await importForFinance(ann, half)
  const ticked = await queue()
  await fay("batches/decline", { ticked, reason: "𐐀".repeat(400) })
  await assert.rejects(fay("batches/approve", { ticked }), error => error.message.match(/has changed/g).length == count)
  for (const half of halves) assert.deepEqual(await importForFinance(ann, half), ["turned_down"])

  assert.deepEqual(await undo(ann), { going: count / 2, staying: 0 })
  assert.deepEqual(await undo(fay), { going: count, staying: 0 })
  assert.equal(await approved(), 1)
})

// 2 MB can be cut up into very many columns or blank rows.
await withTimedCompany(async ({ ann, finance }) => {
  for (const filler of [",", "\n", `"",`, "x,", "'1,"]) {
    const middle = filler.repeat((maxBytes - 40) / filler.length) + (filler == "\n" ? "" : "x")
    for (const text of [`Letters,Meaning,${middle}\nPO,Order`, `Letters,Meaning\nPO,Order,${middle}`]) {
      const { lines } = await ann("importing/preview", { text, scope_id: finance })
      assert.deepEqual(lines.map(line => line.row.meaning), ["Order"])
    }
  }
})
