#!/usr/bin/env node
// Imports the largest list that's allowed through the built server: 2,000 people with every cell
// full, in a file of 10 MB. It then brings the download back, replaces the whole company, and
// lists all the leavers again.
import assert from "node:assert/strict"
import { call, log, site, withServer } from "./support/server.mjs"
import { waitFor } from "./support/wait.mjs"

async function importList(admin, bytes, is_whole_company, expected) {
  const list = { file: bytes.toString("base64"), is_whole_company }
  const { counts, fingerprint } = (await call(admin, "imports/preview", list)).ready
  const nothing = { invited: 0, changed: 0, enabled: 0, disabled: 0, kept: 0, unchanged: 0 }
  assert.deepEqual(counts, { ...nothing, ...expected })
  assert.deepEqual(await call(admin, "imports/apply", { ...list, fingerprint }), counts)
}

// Each person is managed by the next. An ignored column fills the file up to `size` bytes.
function largest(prefix, people, size) {
  const domain = `${"d".repeat(61)}.`.repeat(3) + "com"
  const email = i => (i < people ? `${`${prefix}${i}`.padEnd(64, "x")}@${domain}` : "")
  const row = i => `${"𠮷".repeat(100)},${email(i)},${"𠮷".repeat(60)},${email(i + 1)},${"n".repeat(3800)}`
  const rows = Array.from({ length: people }, (_, i) => row(i))
  const list = Buffer.from(["Name,Email,Job title,Manager,Notes", ...rows].join("\r\n"))
  return Buffer.concat([list, Buffer.alloc(size - list.length, "n")])
}

await withServer(async admin => {
  // With the admin, that's 2,000 to download.
  await importList(admin, largest("a", 1999, 10_000_000), false, { invited: 1999 })
  const download = await fetch(`${site}/people.csv`, { headers: { cookie: admin.cookie } })
  await importList(admin, Buffer.from(await download.arrayBuffer()), true, { unchanged: 2000 })
  const invitations = () => log.split("/reset#").length - 1
  await waitFor("the first invitations", () => invitations() >= 1999)

  await importList(admin, largest("b", 2000, 10_000_000), true, { invited: 2000, disabled: 1999, kept: 1 })
  await waitFor("the other invitations", () => invitations() >= 3999)

  const renamed = largest("a", 1999, 10_000_000).toString().replaceAll("𠮷,a", "𠀋,a")
  const list = { file: Buffer.from(renamed).toString("base64"), is_whole_company: false }
  const { problems } = await call(admin, "imports/preview", list)
  assert.equal(problems.filter(it => it.message.includes("whose account is disabled")).length, 1999)
  await importList(admin, largest("a", 1999, 10_000_000), false, { enabled: 1999 })

  const { id } = (await call(admin, "people/list", {})).find(person => person.email.startsWith("a0"))
  await call(admin, "people/invite_again", { id })
  await waitFor("the new invitation", () => invitations() >= 4000)

  const file = largest("c", 2000, 10_000_001).toString("base64")
  const refusal = await call(admin, "imports/preview", { file, is_whole_company: false }, 400)
  assert.match(refusal.message, /over 10 MB/)
  assert.equal(invitations(), 4000)
})
