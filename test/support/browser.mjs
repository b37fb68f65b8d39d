// Drives Chromium for a script, since a scene's clock can't say how long the real page takes.
import assert from "node:assert"
import { spawn, spawnSync } from "node:child_process"
import { once } from "node:events"
import { mkdtempSync, writeFileSync } from "node:fs"
import { setTimeout as sleep } from "node:timers/promises"

const program = process.env.CHROME || "chromium"

export function skipWithoutChromium() {
  if (spawnSync(program, ["--version"]).status === 0) return
  writeFileSync(process.env.SKIP_FILE, "Chromium isn't installed.")
  process.exit(0)
}

// Gives `steps` a new tab. Its `run` calls a function in the page, and `send` is for the DevTools protocol.
export async function withTab(steps) {
  // Chromium's sandbox doesn't start for root, and only this app's own page is opened.
  const flags = ["--headless", "--no-sandbox", "--remote-debugging-pipe", `--user-data-dir=${mkdtempSync("profile-")}`]
  const browser = spawn("timeout", ["600", program, ...flags], { stdio: ["ignore", "ignore", "ignore", "pipe", "pipe"] })
  const stopped = once(browser, "exit"), waiting = []
  let unread = "", sessionId

  browser.stdio[4].setEncoding("utf8").on("data", text => {
    const messages = (unread + text).split("\0")
    unread = messages.pop()
    for (const message of messages.map(it => JSON.parse(it))) waiting[message.id]?.(message)
  })

  async function send(method, params = {}) {
    const { result, error } = await new Promise(resolve => {
      browser.stdio[3].write(JSON.stringify({ id: waiting.push(resolve) - 1, method, params, sessionId }) + "\0")
    })
    assert(!error, `${method}: ${error?.message}`)
    return result
  }

  async function run(code, ...args) {
    const expression = `(${code})(...${JSON.stringify(args)})`
    const reply = await send("Runtime.evaluate", { expression, awaitPromise: true, returnByValue: true, userGesture: true })
    assert(!reply.exceptionDetails, reply.exceptionDetails?.exception?.description)
    return reply.result.value
  }

  // Does `step`, and fails unless `selector` is then drawn in time. Returns how long that took.
  async function drawnWithin(limitMs, selector, step) {
    const start = performance.now()
    let isLate = false
    const drawn = async () => {
      await step()
      while (!isLate && !await run(it => !!document.querySelector(it), selector)) await sleep(20)
      await run(() => new Promise(done => requestAnimationFrame(() => setTimeout(done))))
    }

    await Promise.race([drawn(), sleep(limitMs, null, { ref: false }).then(() => { isLate = true })])
    assert(!isLate, `${selector} wasn't drawn within ${limitMs} ms`)
    return Math.round(performance.now() - start)
  }

  try {
    const { targetId } = await send("Target.createTarget", { url: "about:blank" })
    sessionId = (await send("Target.attachToTarget", { targetId, flatten: true })).sessionId
    await send("Emulation.setFocusEmulationEnabled", { enabled: true })
    await steps({ send, run, drawnWithin })
  } finally {
    browser.kill()
    await stopped
  }
}
