#!/usr/bin/env node
// Twelve members each save as many of the largest suggestions as they may.
import assert from "node:assert"
import { repeat, withServer } from "./support/server.mjs"

await withServer(async (admin, { invited }) => {
  const scope_ids = [await admin("departments/add", { name: "Finance" })]
  for (let n = 1; n < 50; n++) scope_ids.push(await admin("departments/add", { name: `Team ${n}` }))

  const fay = await invited("Fay"), ann = await invited("Ann")
  const { id, placement } = (await admin("people/list")).find(person => person.name == "Fay")
  await admin("people/place", { id, change: { was: placement, now: { department_id: scope_ids[0], is_editor: true } } })
  await fay("suggestions/add", { letters: "PO", wording: { expansion: "Purchase order" }, scope_ids: [scope_ids[0]] })

  for (let member = 0; member < 12; member++) {
    const call = await invited(`Member${member}`)
    await repeat(200, n => {
      const start = `${member} ${n} `
      const wording = { expansion: start + "𐐀".repeat(120 - start.length), note: "𐐀".repeat(400) }
      return call("suggestions/add", { letters: "PO", wording, scope_ids })
    })
  }

  assert.deepEqual((await ann("dictionary/glossary")).meanings.map(it => it.expansion), ["Purchase order"])
})
