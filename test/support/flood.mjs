// Fills a company with waiting suggestions, and checks that its readers aren't held up by them.
import assert from "node:assert"
import { addTeams, withCompany } from "./company.mjs"
import { repeat, timed } from "./server.mjs"

// All that the Read, Dictionary and Departments screens wait for.
const screenQueries = [
  "account/me", "review/waiting_count", "departments/list", "dictionary/glossary", "departments/summaries",
]

// Each takes a few milliseconds, unless it goes through the suggestions.
const slowestMs = 2000

async function screensFor(call) {
  const replies = []
  for (const name of screenQueries) {
    const reply = await timed(call, slowestMs)(name)
    replies.push(name == "departments/summaries" ? reply.map(({ waiting, is_in_use, ...rest }) => rest) : reply)
  }
  return replies
}

// The longest letters, which are different for each number.
export const longLetters = n => [...n.toString(16).padStart(16, "0")]
  .map(digit => String.fromCodePoint(0x10400 + parseInt(digit, 16))).join("")

// Each of `members` saves 10,000 of the largest suggestions, for all the departments at once, and
// `lettersFor` gives each one's letters. Then `steps` goes on.
export function withFlood({ members, departments, lettersFor }, steps = () => {}) {
  return withCompany(async ({ admin, fay, ann, finance, invited, restart }) => {
    const scope_ids = [finance, ...await addTeams(admin, departments - 1)]
    const before = await screensFor(ann), each = 10_000 / departments
    for (let member = 0; member < members; member++) {
      const call = await invited(`Member${member}`)
      await repeat(each, n => {
        const start = `${member} ${n} `
        const wording = { expansion: start + "𐐀".repeat(120 - start.length), note: "𐐀".repeat(400) }
        return call("suggestions/add", { letters: lettersFor(member * each + n), wording, scope_ids })
      })
    }

    // Those replies can't become too large if they don't grow at all.
    assert.deepEqual(await screensFor(ann), before)
    await steps({ admin, fay, ann, restart })
  })
}
