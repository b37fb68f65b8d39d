#!/usr/bin/env node
// Twelve members each save as many of the largest suggestions as they may.
import assert from "node:assert"
import { longLetters, withFlood } from "./support/flood.mjs"

await withFlood({ members: 12, departments: 50, lettersFor: () => "PO" }, async ({ admin, ann }) => {
  assert.deepEqual((await ann("dictionary/glossary")).meanings.map(it => it.expansion), ["Purchase order"])
  assert.deepEqual((await admin("people/list")).map(it => it.waiting), [0, 0, 0, ...Array(12).fill(10_000)])
})

await withFlood({ members: 12, departments: 50, lettersFor: longLetters })
