#!/usr/bin/env node
// Imports the largest list that's allowed through the built server: 2,000 people with every cell
// full, in a file of 10 MB. It then brings the download back, replaces the whole company, and
// lists all the leavers again.
import assert from "node:assert/strict"
import { spawn } from "node:child_process"
import { randomUUID } from "node:crypto"
import { setTimeout as sleep } from "node:timers/promises"

const { PROGRAM, URL: site } = process.env
const admin = { email: "admin@example.com", password: "a-long-password" }
const server = spawn(PROGRAM, {
  env: { ...process.env, ADMIN_EMAIL: admin.email, ADMIN_PASSWORD: admin.password, SMTP: "log" },
})
let log = ""
for (const stream of [server.stdout, server.stderr]) stream.on("data", chunk => (log += chunk))

async function waitFor(what, isDone) {
  for (let tries = 0; !(await isDone()); tries++) {
    assert(tries < 600, `gave up waiting for ${what}:\n${log.slice(-2000)}`)
    await sleep(100)
  }
}

let cookie = ""
async function call(name, args, status = 200) {
  const started = performance.now()
  const reply = await fetch(`${site}/_calls/${name}`, {
    method: "POST",
    headers: { "content-type": "application/json", "idempotency-key": randomUUID(), cookie },
    body: JSON.stringify(args),
  })
  const body = await reply.text()
  console.log(`${name}: ${Math.round(performance.now() - started)} ms`)
  assert.equal(reply.status, status, body.slice(0, 500))
  cookie = reply.headers.get("set-cookie")?.split(";")[0] ?? cookie
  return JSON.parse(body)
}

async function importList(bytes, is_whole_company, expected) {
  const list = { file: bytes.toString("base64"), is_whole_company }
  const { counts, fingerprint } = (await call("imports/preview", list)).ready
  const nothing = { invited: 0, changed: 0, enabled: 0, disabled: 0, kept: 0, unchanged: 0 }
  assert.deepEqual(counts, { ...nothing, ...expected })
  assert.deepEqual(await call("imports/apply", { ...list, fingerprint }), counts)
}

// Each person is managed by the next. An ignored column fills the file up to `size` bytes.
function largest(prefix, people, size) {
  const domain = `${"d".repeat(61)}.`.repeat(3) + "com"
  const email = i => (i < people ? `${`${prefix}${i}`.padEnd(64, "x")}@${domain}` : "")
  const row = i => `${"𠮷".repeat(100)},${email(i)},${"𠮷".repeat(60)},${email(i + 1)},${"n".repeat(3800)}`
  const rows = Array.from({ length: people }, (_, i) => row(i))
  const list = Buffer.from(["Name,Email,Job title,Manager,Notes", ...rows].join("\r\n"))
  return Buffer.concat([list, Buffer.alloc(size - list.length, "n")])
}

try {
  await waitFor("the server", () => fetch(`${site}/healthz`).then(it => it.ok, () => false))
  await call("account/sign_in", admin)

  // With the admin, that's 2,000 to download.
  await importList(largest("a", 1999, 10_000_000), false, { invited: 1999 })
  const download = await fetch(`${site}/people.csv`, { headers: { cookie } })
  await importList(Buffer.from(await download.arrayBuffer()), true, { unchanged: 2000 })
  const invitations = () => log.split("/reset#").length - 1
  await waitFor("the first invitations", () => invitations() >= 1999)

  await importList(largest("b", 2000, 10_000_000), true, { invited: 2000, disabled: 1999, kept: 1 })
  await waitFor("the other invitations", () => invitations() >= 3999)

  const renamed = largest("a", 1999, 10_000_000).toString().replaceAll("𠮷,a", "𠀋,a")
  const list = { file: Buffer.from(renamed).toString("base64"), is_whole_company: false }
  const { problems } = await call("imports/preview", list)
  assert.equal(problems.filter(it => it.message.includes("whose account is disabled")).length, 1999)
  await importList(largest("a", 1999, 10_000_000), false, { enabled: 1999 })

  const { id } = (await call("people/list", {})).find(person => person.email.startsWith("a0"))
  await call("people/invite_again", { id })
  await waitFor("the new invitation", () => invitations() >= 4000)

  const file = largest("c", 2000, 10_000_001).toString("base64")
  const refusal = await call("imports/preview", { file, is_whole_company: false }, 400)
  assert.match(refusal.message, /over 10 MB/)
  assert.equal(invitations(), 4000)
} finally {
  server.kill()
}
