#!/usr/bin/env node
// Looks at the built app in Chromium with forced colors, as in Windows' contrast themes. Those
// drop every background that isn't a system color. It's skipped if there's no Chromium.
import assert from "node:assert/strict"
import { writeFileSync } from "node:fs"
import { chromium, openTab } from "./support/chromium.mjs"
import { call, hire, site, withServer } from "./support/server.mjs"

if (!chromium) {
  writeFileSync(process.env.SKIP_FILE, "Chromium wasn't found")
  process.exit(0)
}

// ## The company

const year = new Date().getUTCFullYear()
const advance = async (admin, step) => call(admin, step, { seen: await call(admin, "reviews/latest") })

// Ann has a blind spot, a hidden strength and a skill that's in line. Rating is still open.
async function rateAnn(admin) {
  const people = []
  for (const name of ["ann", "bo", "cy", "di"]) people.push(await hire(admin, name))
  const [ann, bo, cy, di] = people
  const skills = ["Listening", "Planning", "Teaching"].map((name, id) => ({ id, name }))
  const due = `${year + 1}-06-01`
  const plan = { skills, threshold: "one", usual_limit: 3, nominations_due: due, ratings_due: due }
  await call(admin, "reviews/start", { year, plan })
  await advance(admin, "reviews/open_rating")
  for (const [reviewer, ratings] of [
    [ann, ["always", "rarely", "often"]],
    [bo, ["rarely", "often", "skipped"]],
    [cy, ["sometimes", "always", "usually"]],
    [di, ["always", "usually", "usually"]],
    [await hire(admin, "eve"), ["rarely", "usually", "usually"]],
  ]) {
    if (reviewer !== ann) {
      await call(ann, "nominations/add", { year, reviewer_id: reviewer.id })
      const seen = { year, subject_id: ann.id, reviewer_id: reviewer.id, status: "pending" }
      await call(admin, "approvals/decide", { seen, status: "approved" })
    }

    const change = { was: { ratings: [null, null, null] }, now: { ratings } }
    await call(reviewer, "forms/save", { year, subject_id: ann.id, change })
  }

  return { ann, bo }
}

// ## Looking

function luminance(color) {
  const linear = part => (part <= 0.04045 ? part / 12.92 : ((part + 0.055) / 1.055) ** 2.4)
  const part = shift => linear(((color >> shift) & 255) / 255)
  return 0.2126 * part(16) + 0.7152 * part(8) + 0.0722 * part(0)
}

// Whether a pixel has the contrast with the page's background that WCAG asks of a graphic.
function standsOut(picture, x, y) {
  const both = [picture.at(x, y), picture.at(0, picture.height - 1)].map(it => luminance(it) + 0.05)
  return Math.max(...both) >= 3 * Math.min(...both)
}

// How much of a box stands out, from 0 to 1.
function ink(picture, { left, top, right, bottom }) {
  let [inked, all] = [0, 0]
  for (let y = Math.ceil(top); y < Math.floor(bottom); y++) {
    for (let x = Math.ceil(left); x < Math.floor(right); x++, all++) inked += standsOut(picture, x, y)
  }

  return inked / all
}

// The box round each patch of one color that stands out, and is larger than a letter's stroke.
function* shapes(picture) {
  const { width, height } = picture
  const isSeen = new Uint8Array(width * height)
  for (let start = 0; start < isSeen.length; start++) {
    const [left, top] = [start % width, Math.floor(start / width)]
    const color = picture.at(left, top)
    if (isSeen[start] || color === picture.at(0, height - 1) || !standsOut(picture, left, top)) continue
    const [patch, box] = [[[left, top]], { left, top, right: 0, bottom: 0 }]
    isSeen[start] = 1
    for (const [x, y] of patch) {
      box.left = Math.min(box.left, x)
      box.right = Math.max(box.right, x + 1)
      box.bottom = Math.max(box.bottom, y + 1)
      for (const [a, b] of [[x - 1, y], [x + 1, y], [x, y - 1], [x, y + 1]]) {
        if (a < 0 || a >= width || b < 0 || b >= height) continue
        if (!isSeen[b * width + a] && picture.at(a, b) === color) patch.push([a, b])
        if (picture.at(a, b) === color) isSeen[b * width + a] = 1
      }
    }

    if (patch.length >= 60 && Math.min(box.right - box.left, box.bottom - top) >= 3) yield box
  }
}

const faults = []

// On any screen, whatever stands out in ordinary colors has to leave a mark in forced ones.
async function look(tab, screen, check = () => {}) {
  for (const theme of ["light", "dark"]) {
    const expect = (isRight, fault) => isRight || faults.push(`${screen}, ${theme}: ${fault}`)
    const ordinary = await tab.picture(theme, { isForced: false })
    const forced = await tab.picture(theme, { isForced: true })
    const lost = [...shapes(ordinary)].filter(box => ink(forced, box) < 0.05)
    expect(lost.length === 0, `nothing shows at ${lost.map(box => `(${box.left}, ${box.top})`).join(" ")}`)
    await check(async selector => (await tab.boxes(selector)).map(box => ink(forced, box)), expect)
  }
}

// Each skill has six answers. Bo gave 1, 3 and "Not observed".
async function checkBosForm(inks, expect) {
  const filled = (await inks(".scale label")).flatMap((share, i) => (share > 0.5 ? [i] : []))
  expect(`${filled}` === "0,8,17", `the marked answers are [${filled}]`)
  const words = await inks(".scale label > :not(input)")
  expect(words.every(share => share > 0.03 && share < 0.97), "an answer can't be read")
}

async function checkChart(inks, expect) {
  const count = async (selector, least, most) =>
    (await inks(selector)).filter(share => share >= least && share <= most).length
  expect((await count(".mark.dot", 0.7, 1)) === 3, "a colleagues' dot isn't solid")
  expect((await count(".legend .dot", 0.7, 1)) === 1, "the dots' key isn't solid")
  expect((await count(".ring", 0.15, 0.5)) === 4, "a self-rating or its key isn't a ring")
  expect((await count(".gap", 0.8, 1)) === 3, "a gap has no line")
}

async function lookAtEachScreen(tab, admin) {
  const { ann, bo } = await rateAnn(admin)

  for (const [path, user, selector] of [
    ["/", ann, ".stages"],
    ["/team", admin, ".slots"],
    ["/manage", admin, ".slots"],
    [`/manage/${year}/plan`, admin, ".skill-fields"],
    ["/people", admin, "td .who"],
  ]) {
    await tab.visit(`${site}${path}`, user.cookie, selector)
    await look(tab, path)
  }

  await tab.visit(`${site}/forms/${year}/${ann.id}`, bo.cookie, ".scale :checked")
  await look(tab, "Bo's form", checkBosForm)
  await advance(admin, "reviews/close")
  await tab.waitToShow(".scale :disabled")
  await look(tab, "Bo's locked form", checkBosForm)
  await tab.visit(`${site}/reports/${year}/${ann.id}`, ann.cookie, ".blind_spot .gap")
  await look(tab, "Ann's chart", checkChart)
  await tab.visit(`${site}/reports/${year}/${ann.id}?display=figures`, ann.cookie, "td")
  await look(tab, "Ann's table")
  assert(faults.length === 0, faults.join("\n"))
}

const tab = await openTab()
try {
  await withServer(admin => lookAtEachScreen(tab, admin))
} finally {
  await tab.close()
}
