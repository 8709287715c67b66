// A tab in Chromium, for what Stet's own tabs can't do: forcing colors, and reading the pixels.
import assert from "node:assert/strict"
import { spawn, spawnSync } from "node:child_process"
import { once } from "node:events"
import { mkdtempSync, rmSync } from "node:fs"
import { tmpdir } from "node:os"
import { join } from "node:path"
import { inflateSync } from "node:zlib"
import { waitFor } from "./wait.mjs"

export const chromium = [process.env.CHROME_PATH, "chromium", "chromium-browser", "google-chrome"]
  .find(name => name && spawnSync(name, ["--version"]).status === 0)

export async function openTab() {
  const profile = mkdtempSync(join(tmpdir(), "chromium-"))
  const flags = ["--headless", "--no-sandbox", "--remote-debugging-pipe", `--user-data-dir=${profile}`]
  const browser = spawn(chromium, flags, { stdio: ["ignore", "ignore", "ignore", "pipe", "pipe"] })
  const exited = once(browser, "exit")
  const waiting = new Map()
  let unread = ""
  browser.stdio[4].setEncoding("utf8").on("data", chunk => {
    const messages = (unread + chunk).split("\0")
    unread = messages.pop()
    for (const message of messages.map(text => JSON.parse(text))) waiting.get(message.id)?.(message)
  })

  let sessionId
  async function send(method, params = {}) {
    const id = waiting.size + 1
    browser.stdio[3].write(`${JSON.stringify({ id, method, params, sessionId })}\0`)
    const reply = await Promise.race([
      new Promise(resolve => waiting.set(id, resolve)),
      exited.then(() => ({ error: { message: "Chromium has stopped" } })),
    ])
    assert(!reply.error, `${method}: ${reply.error?.message}`)
    return reply.result
  }

  // Calls `f` in the page.
  async function run(f, ...args) {
    const expression = `(${f})(...${JSON.stringify(args)})`
    const reply = await send("Runtime.evaluate", { expression, awaitPromise: true, returnByValue: true })
    assert(!reply.exceptionDetails, reply.result.description)
    return reply.result.value
  }

  const { targetId } = await send("Target.createTarget", { url: "about:blank" })
  sessionId = (await send("Target.attachToTarget", { targetId, flatten: true })).sessionId
  await send("Emulation.setDeviceMetricsOverride", { width: 1280, height: 1000, deviceScaleFactor: 1, mobile: false })

  const boxes = selector =>
    run(it => [...document.querySelectorAll(it)].map(found => found.getBoundingClientRect().toJSON()), selector)
  const waitToShow = selector => waitFor(selector, async () => (await boxes(selector)).length > 0)
  return {
    boxes,
    waitToShow,
    async visit(url, cookie, selector) {
      const [name, value] = cookie.split("=")
      await send("Network.setCookie", { url, name, value, path: "/", secure: name.startsWith("__") })
      await send("Page.navigate", { url })
      await waitToShow(selector)
    },
    async picture(theme, { isForced }) {
      const media = { "prefers-color-scheme": theme, "forced-colors": isForced ? "active" : "none" }
      const features = Object.entries(media).map(([name, value]) => ({ name, value }))
      await send("Emulation.setEmulatedMedia", { features })
      await run(async () => {
        await new Promise(requestAnimationFrame)
        await Promise.allSettled(document.getAnimations().map(animation => animation.finished))
      })
      return decodePng(Buffer.from((await send("Page.captureScreenshot")).data, "base64"))
    },
    async close() {
      sessionId = undefined
      await send("Browser.close").catch(() => {})
      await exited
      rmSync(profile, { recursive: true, force: true, maxRetries: 10 })
    },
  }
}

// `at(x, y)` gives a pixel as 0xRRGGBB. Chromium writes 8 bits a channel, with no interlacing.
function decodePng(png) {
  const [width, height, channels] = [png.readUInt32BE(16), png.readUInt32BE(20), png[25] === 6 ? 4 : 3]
  const chunks = []
  for (let at = 8; at < png.length; at += png.readUInt32BE(at) + 12) {
    if (png.toString("latin1", at + 4, at + 8) !== "IDAT") continue
    chunks.push(png.subarray(at + 8, at + 8 + png.readUInt32BE(at)))
  }

  const [bytes, stride] = [inflateSync(Buffer.concat(chunks)), width * channels + 1]
  const byteAt = (i, y) => (i < 1 || y < 0 ? 0 : bytes[y * stride + i])
  for (let y = 0; y < height; y++) {
    const filter = filters[bytes[y * stride]]
    for (let i = 1; i < stride; i++) {
      bytes[y * stride + i] += filter(byteAt(i - channels, y), byteAt(i, y - 1), byteAt(i - channels, y - 1))
    }
  }

  return { width, height, at: (x, y) => bytes.readUIntBE(y * stride + 1 + x * channels, 3) }
}

const filters = [
  () => 0,
  left => left,
  (_, up) => up,
  (left, up) => (left + up) >> 1,
  (left, up, corner) => {
    const error = guess => Math.abs(left + up - corner - guess)
    return [left, up, corner].reduce((best, guess) => (error(guess) < error(best) ? guess : best))
  },
]
