#!/usr/bin/env node
// However a run is left, and whatever is held, it comes back paused with nothing held. This needs a
// real Chromium, since a page test's Back and Forward always load the page anew.
import assert from "node:assert/strict"
import { spawn } from "node:child_process"
import { once } from "node:events"
import fs from "node:fs"
import http from "node:http"
import os from "node:os"
import path from "node:path"
import { setTimeout as sleep } from "node:timers/promises"

const types = { ".html": "text/html", ".js": "text/javascript", ".css": "text/css" }

const server = http.createServer((request, response) => {
  if (request.url === "/elsewhere") return response.end("Another page")
  const file = path.join(process.env.SITE, request.url === "/" ? "index.html" : request.url)
  if (!fs.existsSync(file)) return response.writeHead(404).end()
  response.writeHead(200, { "content-type": types[path.extname(file)] ?? "text/plain" })
  response.end(fs.readFileSync(file))
})

await once(server.listen(0, "127.0.0.1"), "listening")
const site = `http://127.0.0.1:${server.address().port}`

// Chromium's own sandbox can't start as root, and it only opens this site.
const profile = fs.mkdtempSync(path.join(os.tmpdir(), "harlequin-"))
const chromium = spawn(
  process.env.CHROME_PATH ?? process.env.CHROME ?? "chromium",
  ["--headless", "--remote-debugging-pipe", "--window-size=1280,800", `--user-data-dir=${profile}`]
    .concat(process.getuid() === 0 ? ["--no-sandbox"] : []),
  { stdio: ["ignore", "ignore", "ignore", "pipe", "pipe"], timeout: 300_000 },
)

chromium.on("close", () => server.close())

const replies = new Map()
let unread = "", sessionId

chromium.stdio[4].setEncoding("utf8").on("data", text => {
  const messages = (unread + text).split("\0")
  unread = messages.pop()
  for (const message of messages.map(each => JSON.parse(each))) replies.get(message.id)?.(message)
})

async function send(method, params = {}) {
  const id = replies.size + 1
  const reply = new Promise(resolve => replies.set(id, resolve))
  chromium.stdio[3].write(JSON.stringify({ id, method, params, sessionId }) + "\0")
  return (await reply).result
}

// It's undefined if the page isn't there to answer.
async function read(expression) {
  return (await send("Runtime.evaluate", { expression, returnByValue: true }))?.result.value
}

async function until(expression) {
  for (let tries = 0; !(await read(expression)); tries++) {
    assert(tries < 600, `it never came true that ${expression}`)
    await sleep(50)
  }
}

const clock = `Number(document.querySelector(".clock").textContent)`
const across = `document.querySelector("#player").getBoundingClientRect().x`
const prompt = `document.querySelector(".prompter strong").textContent`

const key = (type, code) => send("Input.dispatchKeyEvent", { type, code, key: code })
const mouse = (type, at) => send("Input.dispatchMouseEvent", { type, ...at, button: "left" })
const touch = (type, touchPoints) => send("Input.dispatchTouchEvent", { type, touchPoints })

const middle_of = selector => read(`{
  const box = document.querySelector("${selector}").getBoundingClientRect();
  ({ x: box.x + box.width / 2, y: box.y + box.height / 2 })
}`)

const run_on = async seconds => until(`${clock} >= ${(await read(clock)) + seconds}`)

async function visit(address) {
  await send("Page.navigate", { url: site + address })
  await until(`location.pathname === "${address}" && document.readyState === "complete"`)
}

async function start_run() {
  await visit("/elsewhere")
  await visit("/")
  await until(`${clock} === 0`)
  await read("window.is_same_page = true")
  await key("keyDown", "ArrowRight")
  await run_on(0.2)
}

// Each starts with right held, and gives the way to let go of what it ends up holding.
const holds = {
  async "a key"() {
    return () => key("keyUp", "ArrowRight")
  },

  async "nothing"() {
    await key("keyUp", "ArrowRight")
    return async () => {}
  },

  async "a drag, Space and the pedal"() {
    await key("keyUp", "ArrowRight")
    const from = await middle_of("#stage"), to = { x: from.x + 40, y: from.y }
    await mouse("mousePressed", from)
    await mouse("mouseMoved", to)
    await until(`document.querySelector(".stick-base") !== null`)
    await key("keyDown", "Space")
    await touch("touchStart", [await middle_of(".pedal")])
    return async () => {
      await mouse("mouseReleased", to)
      await key("keyUp", "Space")
      await touch("touchEnd", [])
    }
  },
}

const trips = {
  async "Back and Forward"(let_go) {
    await read("history.back()")
    await until(`location.pathname === "/elsewhere"`)
    await let_go()
    await read("history.forward()")
  },

  async "another address and Back"(let_go) {
    await visit("/elsewhere")
    await let_go()
    await read("history.back()")
  },

  async "another tab"() {
    const other = await send("Target.createTarget", { url: "about:blank" })
    await until(`document.visibilityState === "hidden"`)
    await send("Target.closeTarget", other)
    await send("Page.bringToFront")
  },
}

async function expect_paused_with_nothing_held() {
  await until(`window.is_same_page && document.visibilityState === "visible"`)
  await sleep(200)
  assert.equal(await read(prompt), "Paused")
  assert(await read(`document.querySelector(".stick-base") === null`), "the drag should have ended")
  const [time, place] = [await read(clock), await read(across)]
  await sleep(2000)
  assert.deepEqual([await read(clock), await read(across)], [time, place])

  await key("keyDown", "ArrowLeft")
  await run_on(1.5)
  await key("keyUp", "ArrowLeft")
  assert((await read(across)) < place, "holding left should move the button left")
}

try {
  const { targetId } = await send("Target.createTarget", { url: "about:blank" })
  sessionId = (await send("Target.attachToTarget", { targetId, flatten: true })).sessionId

  for (const [trip, take_trip] of Object.entries(trips)) {
    for (const [held, hold] of Object.entries(holds)) {
      console.log(`Leaving by ${trip}, with ${held} held`)
      await start_run()
      const let_go = await hold()
      await take_trip(let_go)
      await expect_paused_with_nothing_held()

      // Nothing can be let go in a hidden tab, so after that trip it's still to do.
      await let_go()
    }
  }
} finally {
  sessionId = undefined
  send("Browser.close")
  await once(chromium, "exit")
  fs.rmSync(profile, { recursive: true, force: true, maxRetries: 5 })
}
