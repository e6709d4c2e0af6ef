#!/usr/bin/env node
// Leaves a run in a real Chromium, and comes back to it. A page test can't, since its Back and
// Forward always load the page anew.
import assert from "node:assert/strict"
import { spawn } from "node:child_process"
import { once } from "node:events"
import fs from "node:fs"
import http from "node:http"
import os from "node:os"
import path from "node:path"
import { setTimeout as sleep } from "node:timers/promises"

const types = { ".html": "text/html", ".js": "text/javascript", ".css": "text/css" }

const server = http.createServer((request, response) => {
  if (request.url === "/elsewhere") return response.end("Another page")
  const file = path.join(process.env.SITE, request.url === "/" ? "index.html" : request.url)
  if (!fs.existsSync(file)) return response.writeHead(404).end()
  response.writeHead(200, { "content-type": types[path.extname(file)] ?? "text/plain" })
  response.end(fs.readFileSync(file))
})

await once(server.listen(0, "127.0.0.1"), "listening")
const site = `http://127.0.0.1:${server.address().port}`

// Chromium's own sandbox can't start as root, and it only opens this site.
const profile = fs.mkdtempSync(path.join(os.tmpdir(), "harlequin-"))
const chromium = spawn(
  process.env.CHROME_PATH ?? process.env.CHROME ?? "chromium",
  ["--headless", "--remote-debugging-pipe", "--window-size=1280,800", `--user-data-dir=${profile}`]
    .concat(process.getuid() === 0 ? ["--no-sandbox"] : []),
  { stdio: ["ignore", "ignore", "ignore", "pipe", "pipe"], timeout: 300_000 },
)

const replies = new Map()
let unread = "", sessionId

chromium.stdio[4].setEncoding("utf8").on("data", text => {
  const messages = (unread + text).split("\0")
  unread = messages.pop()
  for (const message of messages.map(each => JSON.parse(each))) replies.get(message.id)?.(message)
})

async function send(method, params = {}) {
  const id = replies.size + 1
  const reply = new Promise(resolve => replies.set(id, resolve))
  chromium.stdio[3].write(JSON.stringify({ id, method, params, sessionId }) + "\0")
  return (await reply).result
}

// It's undefined if the page isn't there to answer.
async function read(expression) {
  return (await send("Runtime.evaluate", { expression, returnByValue: true }))?.result.value
}

async function until(expression) {
  for (let tries = 0; !(await read(expression)); tries++) {
    assert(tries < 600, `it never came true that ${expression}`)
    await sleep(50)
  }
}

const clock = `Number(document.querySelector(".clock").textContent)`
const across = `document.querySelector("#player").getBoundingClientRect().x`
const prompt = `document.querySelector(".prompter strong").textContent`

const key = (type, code) => send("Input.dispatchKeyEvent", { type, code, key: code })
const run_on = async seconds => until(`${clock} >= ${(await read(clock)) + seconds}`)

async function visit(address) {
  await send("Page.navigate", { url: site + address })
  await until(`location.pathname === "${address}" && document.readyState === "complete"`)
}

async function start_run() {
  await visit("/elsewhere")
  await visit("/")
  await until(`${clock} === 0`)
  await read("window.is_same_page = true")
  await key("keyDown", "ArrowRight")
  await run_on(0.2)
}

async function go_back_and_forward(meanwhile) {
  await read("history.back()")
  await until(`location.pathname === "/elsewhere"`)
  await meanwhile()
  await read("history.forward()")
}

async function expect_paused_with_nothing_held() {
  await until(`window.is_same_page && document.visibilityState === "visible"`)
  await sleep(200)
  assert.equal(await read(prompt), "Paused")
  const [time, place] = [await read(clock), await read(across)]
  await sleep(2000)
  assert.deepEqual([await read(clock), await read(across)], [time, place])

  await key("keyDown", "ArrowLeft")
  await run_on(1.5)
  await key("keyUp", "ArrowLeft")
  assert((await read(across)) < place, "holding left should move the button left")
}

try {
  const { targetId } = await send("Target.createTarget", { url: "about:blank" })
  sessionId = (await send("Target.attachToTarget", { targetId, flatten: true })).sessionId

  await start_run()
  await go_back_and_forward(() => key("keyUp", "ArrowRight"))
  await expect_paused_with_nothing_held()
} finally {
  server.close()
  sessionId = undefined
  send("Browser.close")
  await once(chromium, "exit")
  fs.rmSync(profile, { recursive: true, force: true, maxRetries: 5 })
}
