// The built server, for the scripts in test/. A user is an object that keeps their cookie.
import assert from "node:assert/strict"
import { spawn } from "node:child_process"
import { randomUUID } from "node:crypto"
import { waitFor } from "./wait.mjs"

export const site = process.env.URL
const password = "a-long-password"

// All that the server has printed, which includes its mail.
export let log = ""

// Starts the server, and runs `scene` with its admin, who has signed in.
export async function withServer(scene) {
  const settings = { ADMIN_EMAIL: "admin@example.com", ADMIN_PASSWORD: password, SMTP: "log" }
  const server = spawn(process.env.PROGRAM, { env: { ...process.env, ...settings } })
  for (const stream of [server.stdout, server.stderr]) stream.on("data", chunk => (log += chunk))
  try {
    await waitFor("the server", () => fetch(`${site}/healthz`).then(it => it.ok, () => false))
    await scene(await signIn(settings.ADMIN_EMAIL))
  } catch (error) {
    console.error(`The server's log ends:\n${log.slice(-2000)}`)
    throw error
  } finally {
    server.kill()
  }
}

// Calls an export as the page would, and checks the reply's status.
export async function call(user, name, args = {}, status = 200) {
  const started = performance.now()
  const reply = await fetch(`${site}/_calls/${name}`, {
    method: "POST",
    headers: { "content-type": "application/json", "idempotency-key": randomUUID(), cookie: user.cookie ?? "" },
    body: JSON.stringify(args),
  })
  const body = await reply.text()
  console.log(`${name}: ${Math.round(performance.now() - started)} ms`)
  assert.equal(reply.status, status, `${name}: ${body.slice(0, 500)}`)
  user.cookie = reply.headers.get("set-cookie")?.split(";")[0] ?? user.cookie
  return JSON.parse(body)
}

async function signIn(email) {
  const user = {}
  await call(user, "account/sign_in", { email, password })
  return user
}

// Returns a user who has accepted an invitation and signed in, with their id.
export async function hire(admin, name) {
  const [email, since] = [`${name}@example.com`, log.length]
  const code = () => log.slice(since).match(/\/reset#([\w-]+)[^\w-]/)?.[1]
  await call(admin, "people/invite", { name, email, role: "member" })
  await waitFor("an invitation", code)
  await call({}, "reset/set_password", { code: code(), password })
  const { id } = (await call(admin, "people/list")).find(person => person.email === email)
  return { id, ...(await signIn(email)) }
}
