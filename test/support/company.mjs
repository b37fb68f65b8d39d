// A small company for scripts to start from, and the steps that they share.
import { withServer } from "./server.mjs"

// Puts someone in a department, wherever they were before.
export async function seat(admin, name, department_id, { is_editor = false } = {}) {
  const { id, placement } = (await admin("people/list")).find(person => person.name == name)
  await admin("people/place", { id, change: { was: placement, now: { department_id, is_editor } } })
}

// Returns the ids of the new departments.
export async function addTeams(admin, count) {
  const ids = []
  for (let n = 0; n < count; n++) ids.push(await admin("departments/add", { name: `Team ${n}` }))
  return ids
}

// Previews the sheet and confirms it. Returns the outcomes that its rows had.
export async function importSheet(call, text, scope_id) {
  const { lines } = await call("importing/preview", { text, scope_id })
  await call("importing/confirm", { seen: lines, scope_id })
  return [...new Set(lines.map(line => line.outcome))]
}

// Fay edits Finance, which has PO approved. Ann has no department, and `finance` is an id.
export function withCompany(steps) {
  return withServer(async (admin, { invited, restart }) => {
    const finance = await admin("departments/add", { name: "Finance" })
    const fay = await invited("Fay"), ann = await invited("Ann")
    await seat(admin, "Fay", finance, { is_editor: true })
    await fay("suggestions/add", { letters: "PO", wording: { expansion: "Purchase order" }, scope_ids: [finance] })
    await steps({ admin, fay, ann, finance, invited, restart })
  })
}
