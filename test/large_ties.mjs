#!/usr/bin/env node
// However ten thousand meanings are spread among letters and departments, Chromium opens the Read
// screen within five seconds, and explains a memo within ten.
import assert from "node:assert"
import { skipWithoutChromium, withTab } from "./support/browser.mjs"
import { importSheet, seat } from "./support/company.mjs"
import { password, site, withServer } from "./support/server.mjs"

skipWithoutChromium()

const numbered = (count, itemFor) => Array.from({ length: count }, (_, n) => itemFor(n))

// `sheets` has each department's approved rows. Ann works in Sales, and reads a memo from `source`.
async function annReads(sheets, memo, source) {
  let shown
  await withServer(async (admin, { invited }) => {
    await invited("Ann")
    const fay = await invited("Fay")
    for (const [name, rows] of Object.entries(sheets)) {
      const scope_id = await admin("departments/add", { name })
      if (name == "Sales") await seat(admin, "Ann", scope_id)
      await seat(admin, "Fay", scope_id, { is_editor: true })
      await importSheet(fay, ["Letters,Meaning", ...rows].join("\n"), scope_id)
    }

    await withTab(async ({ send, run, drawnWithin }) => {
      const click = label => run(label => {
        [...document.querySelectorAll("button")].find(it => it.textContent.trim() == label).click()
      }, label)

      await drawnWithin(60_000, "input[type=password]", () => send("Page.navigate", { url: site }))
      await run(body => fetch("/_calls/account/sign_in", {
        method: "POST", headers: { "content-type": "application/json" }, body,
      }), JSON.stringify({ email: "ann@example.com", password }))

      const openingMs = await drawnWithin(5_000, "#memo", () => send("Page.navigate", { url: site }))
      const explainingMs = await drawnWithin(10_000, ".memo-text", async () => {
        await run(() => document.querySelector("#memo").focus())
        await send("Input.insertText", { text: memo })
        await click(source)
      })

      console.log(`opened in ${openingMs} ms, and explained in ${explainingMs} ms`)

      // The page may write to the clipboard, but not read it.
      await run(() => { navigator.clipboard.writeText = async text => { window.copied = text } })
      await drawnWithin(10_000, ".toast", () => click("Copy"))
      shown = await run(() => ({
        copied: window.copied,
        warnings: [...document.querySelectorAll(".margin .clashing em")].map(it => it.textContent),
      }))
    })
  })

  return shown
}

const ledger = numbered(5000, n => `Accounts receivable ledger item ${n}`)
const targets = numbered(5000, n => `Sales target ${n}`)
const asFin = meanings => meanings.map(it => `FIN,${it}`)

assert.deepEqual(await annReads({ Finance: asFin(ledger), Sales: asFin(targets) }, "Ask FIN.", "Finance"), {
  copied: `Ask FIN [either ${ledger.join(" or ")}].`,
  warnings: [targets.join(" or ")],
})

// Each spread has 10,000 meanings. The departments agree on them all, or on none.
for (const [letterCount, departmentCount] of [[1, 2], [1, 100], [50, 2], [5000, 2]]) {
  const letters = numbered(letterCount, n => `F${n}X`), each = 10_000 / letterCount / departmentCount
  const names = ["Sales", ...numbered(departmentCount - 1, n => `Team ${n}`)]
  for (const [doAgree, source] of [[true, "Team 0"], [false, "Team 0"], [false, "I’m not sure"]]) {
    const meanings = (name, short) => numbered(each, n => `Item ${n} of ${short} in ${doAgree ? "common" : name}`)
    const rows = name => letters.flatMap(short => meanings(name, short).map(it => `${short},${it}`))
    const writers = source == "Team 0" ? [source] : names, used = letters.slice(0, 50)
    const spelledOut = short => {
      const all = writers.flatMap(name => meanings(name, short))
      return `${short} [${all.length > 1 ? "either " : ""}${all.join(" or ")}]`
    }

    console.log(`${letterCount} letters, ${departmentCount} departments, agreeing: ${doAgree}, from ${source}`)
    assert.deepEqual(await annReads(Object.fromEntries(names.map(it => [it, rows(it)])), used.join(" "), source), {
      copied: used.map(spelledOut).join(" "),
      warnings: doAgree || source != "Team 0" ? [] : used.map(short => meanings("Sales", short).join(" or ")),
    })
  }
}
