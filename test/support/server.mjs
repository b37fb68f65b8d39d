// Runs the built server for a script.
import assert from "node:assert"
import { spawn } from "node:child_process"
import { once } from "node:events"
import { mkdtempSync, rmSync } from "node:fs"
import { setTimeout as sleep } from "node:timers/promises"

const site = `http://127.0.0.1:${process.env.PORT}`
const email = "admin@example.com", password = "a-long-password"

// Starts it with no data, and gives `steps` a function that calls an export as the admin.
export async function withServer(steps) {
  const folder = mkdtempSync("data-")
  const env = { ...process.env, DATA: folder, ADMIN_EMAIL: email, ADMIN_PASSWORD: password }
  const server = spawn("timeout", ["180", process.env.PROGRAM], { env, stdio: "ignore" })
  const stopped = once(server, "exit")
  const headers = { "content-type": "application/json", origin: site }

  async function call(name, args = {}) {
    const reply = await fetch(`${site}/_calls/${name}`, { method: "POST", headers, body: JSON.stringify(args) })
    const text = await reply.text()
    assert(reply.ok, `${name}: ${reply.status} ${text}`)
    headers.cookie ??= reply.headers.getSetCookie().map(cookie => cookie.split(";")[0]).join("; ")
    return JSON.parse(text)
  }

  try {
    for (let tries = 0; tries < 200 && !(await fetch(`${site}/healthz`).catch(() => null)); tries++) await sleep(100)
    await call("account/sign_in", { email, password })
    await steps(call)
  } finally {
    server.kill()
    await stopped
    rmSync(folder, { recursive: true })
  }
}

// Calls `step` with each number below `count`, ten at a time.
export async function repeat(count, step) {
  for (let first = 0; first < count; first += 10) {
    await Promise.all(Array.from({ length: Math.min(10, count - first) }, (_, i) => step(first + i)))
  }
}
