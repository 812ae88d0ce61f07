// Starts the built server and Chromium, for a script that has to measure what's drawn.
import { spawn, spawnSync } from "node:child_process"
import { once } from "node:events"
import { writeFileSync } from "node:fs"
import { setTimeout as sleep } from "node:timers/promises"

const { PROGRAM, URL: ORIGIN, SKIP_FILE, CHROME, CHROME_PATH } = process.env
const ADMIN = { email: "admin@example.com", password: "a-long-test-password" }

// Waits until `attempt` gives something true, and returns that.
export async function until(what, attempt) {
  for (let tries = 0; tries < 600; tries++) {
    const found = await attempt().catch(() => false)
    if (found) return found
    await sleep(100)
  }
  throw new Error(`Gave up waiting for ${what}.`)
}

// Returns a function that sends one command of Chromium's DevTools protocol.
function connect(browser) {
  const waiting = new Map()
  let unread = ""
  browser.stdio[4].setEncoding("utf8").on("data", text => {
    const messages = (unread + text).split("\0")
    unread = messages.pop()
    for (const message of messages.map(it => JSON.parse(it))) waiting.get(message.id)?.(message)
  })
  return (method, params, sessionId) => new Promise((resolve, reject) => {
    const id = waiting.size + 1
    waiting.set(id, ({ result, error }) => error ? reject(new Error(error.message)) : resolve(result))
    browser.stdio[3].write(JSON.stringify({ id, method, params, sessionId }) + "\0")
  })
}

async function openTab(browser) {
  const send = connect(browser)
  const { targetId } = await send("Target.createTarget", { url: `${ORIGIN}/healthz` })
  const { sessionId } = await send("Target.attachToTarget", { targetId, flatten: true })

  // `code` runs in the page, so it can only use its arguments.
  async function run(code, ...args) {
    const expression = `(${code})(...${JSON.stringify(args)})`
    const options = { expression, awaitPromise: true, returnByValue: true }
    const { result, exceptionDetails } = await send("Runtime.evaluate", options, sessionId)
    if (exceptionDetails) throw new Error(exceptionDetails.exception.description)
    return result.value
  }

  const onFirst = (code, selector, text) => until(`${selector} ${text}`, () => run(
    `(selector, text) => {
      const found = [...document.querySelectorAll(selector)]
        .find(it => it.checkVisibility() && it.textContent.includes(text))
      return found && ((${code})(found) ?? true)
    }`, selector, text))

  return {
    run,
    visit: path => send("Page.navigate", { url: ORIGIN + path }, sessionId),
    waitFor: (selector, text = "") => onFirst(() => {}, selector, text),
    click: (selector, text = "") => onFirst(it => it.click(), selector, text),

    // Returns the export's result, or its refusal.
    call: (name, values = {}) => run(async (name, values) => {
      const headers = { "content-type": "application/json" }
      const reply = await fetch(`/_calls/${name}`, { method: "POST", headers, body: JSON.stringify(values) })
      return JSON.parse(await reply.text() || "null")
    }, name, values),

    async hover(selector) {
      const box = await onFirst(it => {
        it.scrollIntoView({ block: "center", behavior: "instant" })
        return it.getBoundingClientRect().toJSON()
      }, selector, "")
      const [x, y] = [box.x + box.width / 2, box.y + box.height / 2]
      await send("Input.dispatchMouseEvent", { type: "mouseMoved", x, y }, sessionId)
    },
  }
}

// Gives `check` a tab in which the admin of a new register is signed in.
export async function inChromium(check) {
  const chromium = [CHROME, CHROME_PATH, "chromium", "chromium-browser", "google-chrome"]
    .find(name => name && spawnSync(name, ["--version"]).status === 0)
  if (!chromium) return writeFileSync(SKIP_FILE, "Chromium isn't installed.")

  const env = { ...process.env, DATA: "data", ADMIN_EMAIL: ADMIN.email, ADMIN_PASSWORD: ADMIN.password }
  const flags = ["--headless", "--remote-debugging-pipe", "--user-data-dir=profile", "--no-proxy-server",
    "--disable-background-networking", "--window-size=1600,1200"]
  if (process.getuid() === 0) flags.push("--no-sandbox")  // Chromium won't start as root otherwise.
  const server = spawn(PROGRAM, { env, stdio: "ignore" })
  const browser = spawn(chromium, flags, { stdio: ["ignore", "ignore", "ignore", "pipe", "pipe"] })
  const ends = [server, browser].map(it => once(it, "exit"))
  try {
    await until("the server", async () => (await fetch(`${ORIGIN}/healthz`)).ok)
    const tab = await openTab(browser)
    await tab.visit("/")
    await tab.waitFor("form")
    await tab.call("account/sign_in", ADMIN)
    await check(tab)
  } finally {
    server.kill()
    browser.kill()
    await Promise.all(ends)
  }
}
