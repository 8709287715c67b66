import assert from "node:assert/strict"
import { setTimeout as sleep } from "node:timers/promises"

// Gives up after a minute.
export async function waitFor(what, isDone) {
  for (let tries = 0; !(await isDone()); tries++) {
    assert(tries < 600, `gave up waiting for ${what}`)
    await sleep(100)
  }
}
