// Runs the built server for a script.
import assert from "node:assert"
import { spawn } from "node:child_process"
import { once } from "node:events"
import { mkdtempSync, rmSync } from "node:fs"
import { setTimeout as sleep } from "node:timers/promises"

export const site = `http://127.0.0.1:${process.env.PORT}`
export const password = "a-long-password"
const email = "admin@example.com"

// Returns a function that calls an export, and keeps its own session.
function newClient() {
  const headers = { "content-type": "application/json", origin: site }
  return async (name, args = {}) => {
    const reply = await fetch(`${site}/_calls/${name}`, { method: "POST", headers, body: JSON.stringify(args) })
    const text = await reply.text()
    assert(reply.ok, `${name}: ${reply.status} ${text}`)
    headers.cookie ||= reply.headers.getSetCookie().map(cookie => cookie.split(";")[0]).join("; ")
    return JSON.parse(text)
  }
}

async function signedIn(email) {
  const call = newClient()
  await call("account/sign_in", { email, password })
  return call
}

// Starts it with no data, and gives `steps` the admin's client, and ways to add a member and to restart.
export async function withServer(steps) {
  const folder = mkdtempSync("data-")
  const env = { ...process.env, DATA: folder, ADMIN_EMAIL: email, ADMIN_PASSWORD: password, SMTP: "log" }
  let server, stopped, admin, printed = ""

  async function start() {
    server = spawn("timeout", ["900", process.env.PROGRAM], { env })
    stopped = once(server, "exit")
    for (const output of [server.stdout, server.stderr]) output.on("data", text => { printed += text })
    for (let tries = 0; tries < 600 && !(await fetch(`${site}/healthz`).catch(() => null))?.ok; tries++) await sleep(100)
  }

  async function stop() {
    server.kill()
    await stopped
  }

  // SMTP=log makes the server print each mail.
  async function invited(name) {
    const email = `${name.toLowerCase()}@example.com`, link = /\/reset#([\w.-]+)[^\w.-]/
    printed = ""
    await admin("people/invite", { name, email, role: "member" })
    for (let tries = 0; tries < 1000 && !link.test(printed); tries++) await sleep(20)
    await newClient()("reset/set_password", { code: printed.match(link)[1], password })
    return signedIn(email)
  }

  try {
    await start()
    admin = await signedIn(email)
    await steps(admin, { invited, restart: () => stop().then(start) })
  } finally {
    await stop()
    rmSync(folder, { recursive: true })
  }
}

// Returns a client like `call`, which fails if a reply takes `slowestMs` or more.
export const timed = (call, slowestMs) => async (name, args) => {
  const start = performance.now(), reply = await call(name, args), ms = Math.round(performance.now() - start)
  assert(ms < slowestMs, `${name} took ${ms} ms`)
  return reply
}

// Calls `step` with each number below `count`, ten at a time.
export async function repeat(count, step) {
  for (let first = 0; first < count; first += 10) {
    await Promise.all(Array.from({ length: Math.min(10, count - first) }, (_, i) => step(first + i)))
  }
}
