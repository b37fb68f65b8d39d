#!/usr/bin/env node
// Twelve members each save as many of the largest suggestions as they may, and an admin clears up.
import assert from "node:assert"
import { longLetters, withFlood } from "./support/flood.mjs"

await withFlood({ members: 12, departments: 50, lettersFor: () => "PO" }, async ({ admin, fay, ann, restart }) => {
  assert.deepEqual((await ann("dictionary/glossary")).meanings.map(it => it.expansion), ["Purchase order"])
  assert.deepEqual((await ann("dictionary/awaited")).map(([, keys]) => keys), Array(50).fill(["PO"]))
  const people = await admin("people/list")
  assert.deepEqual(people.map(it => it.waiting), [0, 0, 0, ...Array(12).fill(10_000)])

  for (const { id, name, waiting } of people.slice(3)) {
    await admin("people/set_disabled", { id, is_disabled: true })
    await admin("people/clear_up", { seen: { author_id: id, name, waiting } })
  }

  async function expectCleared() {
    assert.deepEqual((await fay("review/desk")).waiting, [])
    const found = await ann("dictionary/look_up", { letters: "PO" })
    assert.deepEqual(found.map(it => it.entry.wording.expansion), ["Purchase order"])
  }

  await expectCleared()
  await restart()
  await expectCleared()
})

await withFlood({ members: 1, departments: 50, lettersFor: longLetters })
