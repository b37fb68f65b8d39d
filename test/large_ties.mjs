#!/usr/bin/env node
// With thousands of meanings for the same letters, Chromium opens the Read screen within five
// seconds, and explains a memo within ten.
import assert from "node:assert"
import { skipWithoutChromium, withTab } from "./support/browser.mjs"
import { password, site, withServer } from "./support/server.mjs"

skipWithoutChromium()

const numbered = (count, itemFor) => Array.from({ length: count }, (_, n) => itemFor(n))

// `sheets` has each department's approved rows. Ann works in Sales, and reads a memo from `source`.
async function annReads(sheets, memo, source) {
  let shown
  await withServer(async (admin, { invited }) => {
    async function place(name, now) {
      const { id, placement } = (await admin("people/list")).find(person => person.name == name)
      await admin("people/place", { id, change: { was: placement, now } })
    }

    await invited("Ann")
    const fay = await invited("Fay")
    for (const [name, rows] of Object.entries(sheets)) {
      const scope_id = await admin("departments/add", { name })
      if (name == "Sales") await place("Ann", { department_id: scope_id, is_editor: false })
      await place("Fay", { department_id: scope_id, is_editor: true })
      const { lines } = await fay("importing/preview", { text: ["Letters,Meaning", ...rows].join("\n"), scope_id })
      await fay("importing/confirm", { seen: lines, scope_id })
    }

    await withTab(async ({ send, run, drawnWithin }) => {
      const click = label => run(label => {
        [...document.querySelectorAll("button")].find(it => it.textContent.trim() == label).click()
      }, label)

      await drawnWithin(60_000, "input[type=password]", () => send("Page.navigate", { url: site }))
      await run(body => fetch("/_calls/account/sign_in", {
        method: "POST", headers: { "content-type": "application/json" }, body,
      }), JSON.stringify({ email: "ann@example.com", password }))

      const openingMs = await drawnWithin(5_000, "#memo", () => send("Page.navigate", { url: site }))
      const explainingMs = await drawnWithin(10_000, ".memo-text", async () => {
        await run(() => document.querySelector("#memo").focus())
        await send("Input.insertText", { text: memo })
        await click(source)
      })

      console.log(`opened in ${openingMs} ms, and explained in ${explainingMs} ms`)
      await drawnWithin(10_000, ".toast", () => click("Copy"))
      shown = await run(async () => ({
        copied: await navigator.clipboard.readText(),
        warnings: [...document.querySelectorAll(".margin .clashing em")].map(it => it.textContent),
      }))
    })
  })

  return shown
}

const ledger = numbered(5000, n => `Accounts receivable ledger item ${n}`)
const targets = numbered(5000, n => `Sales target ${n}`)
const asFin = meanings => meanings.map(it => `FIN,${it}`)

assert.deepEqual(await annReads({ Finance: asFin(ledger), Sales: asFin(targets) }, "Ask FIN.", "Finance"), {
  copied: `Ask FIN [either ${ledger.join(" or ")}].`,
  warnings: [targets.join(" or ")],
})
