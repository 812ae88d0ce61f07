// Starts the built server and Chromium, for a script that has to measure what's drawn.
import { spawn, spawnSync } from "node:child_process"
import { once } from "node:events"
import { writeFileSync } from "node:fs"
import { setTimeout as sleep } from "node:timers/promises"

const { PROGRAM, URL: ORIGIN, SKIP_FILE, CHROME, CHROME_PATH } = process.env
const ADMIN = { email: "admin@example.com", password: "a-long-test-password" }

// Waits until `attempt` gives something true, and returns that.
export async function until(what, attempt) {
  for (let tries = 0; tries < 600; tries++) {
    const found = await attempt().catch(() => false)
    if (found) return found
    await sleep(100)
  }
  throw new Error(`Gave up waiting for ${what}.`)
}

// Returns a function that sends one command of Chromium's DevTools protocol.
function connect(browser) {
  const waiting = new Map()
  let unread = ""
  browser.stdio[4].setEncoding("utf8").on("data", text => {
    const messages = (unread + text).split("\0")
    unread = messages.pop()
    for (const message of messages.map(it => JSON.parse(it))) waiting.get(message.id)?.(message)
  })
  return (method, params, sessionId) => new Promise((resolve, reject) => {
    const id = waiting.size + 1
    waiting.set(id, ({ result, error }) => error ? reject(new Error(error.message)) : resolve(result))
    browser.stdio[3].write(JSON.stringify({ id, method, params, sessionId }) + "\0")
  })
}

async function openTab(browser, log) {
  const send = connect(browser)
  const { targetId } = await send("Target.createTarget", { url: "about:blank" })
  const { sessionId } = await send("Target.attachToTarget", { targetId, flatten: true })

  // `code` runs in the page, so it can only use its arguments.
  async function run(code, ...args) {
    const expression = `(${code})(...${JSON.stringify(args)})`
    const options = { expression, awaitPromise: true, returnByValue: true }
    const { result, exceptionDetails } = await send("Runtime.evaluate", options, sessionId)
    if (exceptionDetails) throw new Error(exceptionDetails.exception.description)
    return result.value
  }

  async function open(url) {
    await send("Page.navigate", { url }, sessionId)
    await until(url, () => run(url => location.href === url && document.readyState === "complete", url))
  }

  const headers = { "content-type": "application/json", origin: ORIGIN }
  const post = (name, values) => fetch(`${ORIGIN}/_calls/${name}`, { method: "POST", headers, body: JSON.stringify(values) })

  // Calls an export, and throws its message if it's refused.
  async function call(name, values = {}) {
    const reply = await post(name, values)
    const result = JSON.parse(await reply.text() || "null")
    if (!reply.ok) throw new Error(result.message)
    return result
  }

  // An open page would reload itself for the new user, in a race with the next visit.
  async function signIn(account) {
    await open("about:blank")
    const pairs = (await post("account/sign_in", account)).headers.getSetCookie().map(it => it.split(";")[0])
    headers.cookie = pairs.join("; ")
    for (const [, name, value] of pairs.map(it => it.match(/^([^=]*)=(.*)$/))) {
      await send("Network.setCookie", { url: ORIGIN, name, value, secure: name.startsWith("__") }, sessionId)
    }
  }

  const onFirst = (code, selector, text) => until(`${selector} ${text}`, () => run(
    `(selector, text) => {
      const found = [...document.querySelectorAll(selector)]
        .find(it => it.checkVisibility() && it.textContent.includes(text))
      return found && ((${code})(found) ?? true)
    }`, selector, text))

  // Sends these mouse events to an element's middle, once it has stopped moving.
  async function point(selector, text, types) {
    const { x, y } = await onFirst(async it => {
      it.scrollIntoView({ block: "center", behavior: "instant" })
      const before = it.getBoundingClientRect()
      await new Promise(resolve => setTimeout(resolve, 300))
      const { x, y, width, height } = it.getBoundingClientRect()
      return x === before.x && y === before.y && width > 0 && { x: x + width / 2, y: y + height / 2 }
    }, selector, text)
    for (const type of types) {
      const button = type === "mouseMoved" ? "none" : "left"
      await send("Input.dispatchMouseEvent", { type, x, y, button, clickCount: 1 }, sessionId)
    }
  }

  return {
    run,
    waitFor: (selector, text = "") => onFirst(() => {}, selector, text),
    hover: selector => point(selector, "", ["mouseMoved"]),
    click: (selector, text = "") => point(selector, text, ["mouseMoved", "mousePressed", "mouseReleased"]),

    call,
    signIn,
    visit: path => open(ORIGIN + path),

    // Invites an engineer, and signs in as them.
    async becomeEngineer(name) {
      const account = { email: "engineer@example.com", password: ADMIN.password }
      await call("people/invite", { name, email: account.email, role: "engineer" })
      const code = await until("the invitation", async () => log().match(/\/reset#([\w.-]+)/)[1])
      await call("reset/set_password", { code, password: account.password })
      await signIn(account)
    },
  }
}

// Gives `check` a tab in which the admin of a new register is signed in.
export async function inChromium(check) {
  const chromium = [CHROME, CHROME_PATH, "chromium", "chromium-browser", "google-chrome"]
    .find(name => name && spawnSync(name, ["--version"]).status === 0)
  if (!chromium) return writeFileSync(SKIP_FILE, "Chromium isn't installed.")

  const env = { ...process.env, DATA: "data", SMTP: "log", ADMIN_EMAIL: ADMIN.email, ADMIN_PASSWORD: ADMIN.password }
  const flags = ["--headless", "--remote-debugging-pipe", "--user-data-dir=profile", "--no-proxy-server",
    "--disable-background-networking", "--window-size=1600,1200"]
  if (process.getuid() === 0) flags.push("--no-sandbox")  // Chromium won't start as root otherwise.
  const server = spawn(PROGRAM, { env })
  let log = ""
  for (const output of [server.stdout, server.stderr]) output.on("data", text => log += text)
  const browser = spawn(chromium, flags, { stdio: ["ignore", "ignore", "ignore", "pipe", "pipe"] })
  const ends = [server, browser].map(it => once(it, "exit"))
  try {
    await until("the server", async () => (await fetch(`${ORIGIN}/healthz`)).ok)
    const tab = await openTab(browser, () => log)
    await tab.signIn(ADMIN)
    await check(tab)
  } finally {
    server.kill()
    browser.kill()
    await Promise.all(ends)
  }
}
