// Fills a company with waiting suggestions, and checks that its readers aren't held up by them.
import assert from "node:assert"
import { repeat, withServer } from "./server.mjs"

// All that the Read, Dictionary and Departments screens wait for.
const screenQueries = [
  "account/me", "review/waiting_count", "departments/list", "dictionary/glossary", "departments/summaries",
]

// Each takes a few milliseconds, unless it goes through the suggestions.
const slowestMs = 2000

async function screensFor(call) {
  const replies = []
  for (const name of screenQueries) {
    const start = performance.now(), reply = await call(name), ms = Math.round(performance.now() - start)
    assert(ms < slowestMs, `${name} took ${ms} ms`)
    replies.push(name == "departments/summaries" ? reply.map(({ waiting, is_in_use, ...rest }) => rest) : reply)
  }
  return replies
}

// The longest letters, which are different for each number.
export const longLetters = n => [...n.toString(16).padStart(16, "0")]
  .map(digit => String.fromCodePoint(0x10400 + parseInt(digit, 16))).join("")

// Fay edits Finance, which has PO approved. Each of `members` saves 10,000 of the largest suggestions,
// for all the departments at once, and `lettersFor` gives each one's letters. Then `steps` goes on.
export function withFlood({ members, departments, lettersFor }, steps = () => {}) {
  return withServer(async (admin, { invited, restart }) => {
    const scope_ids = [await admin("departments/add", { name: "Finance" })]
    for (let n = 1; n < departments; n++) scope_ids.push(await admin("departments/add", { name: `Team ${n}` }))

    const fay = await invited("Fay"), ann = await invited("Ann")
    const { id, placement } = (await admin("people/list")).find(person => person.name == "Fay")
    await admin("people/place", { id, change: { was: placement, now: { department_id: scope_ids[0], is_editor: true } } })
    await fay("suggestions/add", { letters: "PO", wording: { expansion: "Purchase order" }, scope_ids: [scope_ids[0]] })

    const before = await screensFor(ann), each = 10_000 / departments
    for (let member = 0; member < members; member++) {
      const call = await invited(`Member${member}`)
      await repeat(each, n => {
        const start = `${member} ${n} `
        const wording = { expansion: start + "𐐀".repeat(120 - start.length), note: "𐐀".repeat(400) }
        return call("suggestions/add", { letters: lettersFor(member * each + n), wording, scope_ids })
      })
    }

    // Those replies can't become too large if they don't grow at all.
    assert.deepEqual(await screensFor(ann), before)
    await steps({ admin, fay, ann, restart })
  })
}
