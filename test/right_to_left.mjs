#!/usr/bin/env node
// Measures where Chromium draws each character, since the page's text can be in order when the
// screen isn't.
import assert from "node:assert/strict"
import { inChromium } from "./browser/chromium.mjs"

const [TAXIS, BUS, WATER, PORT] = ["מוניות", "אוטובוס", "מים", "נמל"]

// An element's characters from left to right, without its spaces.
function asDrawn(selector, text) {
  const element = [...document.querySelectorAll(selector)].find(it => it.parentElement.textContent.includes(text))
  const nodes = document.createTreeWalker(element, NodeFilter.SHOW_TEXT), drawn = []
  while (nodes.nextNode()) {
    for (const { 0: character, index } of nodes.currentNode.data.matchAll(/[^\s\p{Cf}]/gu)) {
      const range = new Range()
      range.setStart(nodes.currentNode, index)
      range.setEnd(nodes.currentNode, index + character.length)
      const { x, y } = range.getBoundingClientRect()
      drawn.push({ character, x, y })
    }
  }
  return drawn.sort((a, b) => Math.abs(a.y - b.y) > 8 ? a.y - b.y : a.x - b.x).map(it => it.character).join("")
}

const backwards = name => [...name].reverse().join("")

async function checkSums(tab) {
  await tab.call("sample/load")
  const quarry = (await tab.call("survey/of_all_masts"))[2].mast
  const plan = (await tab.call("channels/list")).map(it => it.channel)
  const channel = name => plan.find(it => it.details.name === name)
  const add = (name, on) => tab.call("radios/add", { mast_id: quarry.id, channel: channel(on), details: { name } })

  await add(TAXIS, "UHF 1")
  await add(BUS, "UHF 10")
  await tab.visit(`/masts/${quarry.id}`)
  await tab.click("button", "stray signals in view")
  await tab.waitFor("#spectrum td", "452.325")
  assert.equal(await tab.run(asDrawn, "#spectrum td", "452.325"), `2×${backwards(TAXIS)}−${backwards(BUS)}`)

  await add(WATER, "UHF 21")
  await add(PORT, "UHF 16")
  await tab.waitFor(".mast-warnings")
  assert.equal(
    await tab.run(asDrawn, ".warnings p", "459.500"),
    `${backwards(WATER)}+${backwards(PORT)}−${backwards(TAXIS)}`
      + `makesasignalat459.500MHz,whichdeafens${backwards(TAXIS)}.`,
  )
}

// Returns each text in which a name has something beside it, and whether it's drawn as it should be:
// its parts from left to right, and each name as it would be alone. It takes in the whole screen,
// its tooltips, and any `extra` sentences.
function textsWith(names, extra) {
  const probes = document.body.appendChild(document.createElement("div"))
  const probe = text => Object.assign(probes.appendChild(document.createElement("div")), { textContent: text })
  probes.style.whiteSpace = "nowrap"
  for (const text of [...[...document.querySelectorAll("[data-tip]")].map(it => it.dataset.tip), ...extra]) probe(text)

  function paragraphsIn(root) {
    const found = new Map(), nodes = document.createTreeWalker(root, NodeFilter.SHOW_TEXT)
    while (nodes.nextNode()) {
      const node = nodes.currentNode
      let block = node.parentElement
      if (!block.checkVisibility()) continue
      while (getComputedStyle(block).display === "inline" || block.matches(".tag")) block = block.parentElement
      if (!found.has(block)) found.set(block, [])
      for (const { 0: character, index } of node.data.matchAll(/[^\s\p{Cf}]/gu)) {
        const range = new Range()
        range.setStart(node, index)
        range.setEnd(node, index + character.length)
        const { x, y } = range.getBoundingClientRect()
        found.get(block).push({ character, x, y })
      }
    }
    return [...found.values()]
  }

  const spell = characters => characters.map(it => it.character).join("")
  const isOneLine = characters => characters.every(it => Math.abs(it.y - characters[0].y) < 8)
  const drawn = characters => spell(characters.toSorted((a, b) => a.x - b.x))
  const paragraphs = paragraphsIn(document.body)
  const alone = new Map(names.map(name => {
    const [characters] = paragraphsIn(Object.assign(probe(name), { dir: "auto" }))
    return [spell(characters), drawn(characters)]
  }))
  probes.remove()

  return paragraphs.flatMap(characters => {
    const parts = []
    for (let at = 0; at < characters.length; at += parts.at(-1).length) {
      const name = [...alone.keys()].find(it => spell(characters.slice(at)).startsWith(it))
      parts.push(characters.slice(at, at + (name?.length ?? 1)))
    }
    if (parts.length < 2 || !parts.some(it => alone.has(spell(it)))) return []
    const isRight = parts.every((part, at) =>
      (!alone.has(spell(part)) || !isOneLine(part) || drawn(part) === alone.get(spell(part)))
        && part.every(it => (parts[at - 1] ?? []).every(last => !isOneLine([last, it]) || last.x <= it.x)))
    return [{ text: spell(characters), isRight }]
  })
}

// Each name ends in something that's drawn on its wrong side unless the name has its own direction.
async function checkEverySentence(tab) {
  const [hill, tower, ann] = ["גבעה!", "برج (B)!", "דנה K"]
  const [p, q, r, s, t, u] = ["אחד A", "שתיים B", "ثلاثة C", "ארבע D", "חמש E", "שש F"]
  const [taxis, bus, water, cab] = ["רכב FM", "2 הסעות", "ماء!", "٣٤"]
  const names = [hill, tower, ann, p, q, r, s, t, u, taxis, bus, water, cab]
  const wrong = new Set()

  // `sample` is a bit of the text that's being waited for, so that none is passed by being absent.
  async function look(selector, sample, extra = []) {
    await tab.waitFor(selector, sample)
    for (const { text, isRight } of await tab.run(textsWith, names, extra)) if (!isRight) wrong.add(text)
  }

  await tab.becomeEngineer(ann)

  // The first three make a three-way hit, the fourth mixes, the fifth overlaps and the last is clean.
  const tunings = [[453, 459.55], [456.1, 470], [456.4, 480], [440, 459.2], [453.01, 456.1], [445, 490]]
  for (const [at, name] of [p, q, r, s, t, u].entries()) {
    const [transmit, receive] = tunings[at]
    await tab.call("channels/add", { details: { name, tuning: { transmit, receive, width: 25 } } })
  }
  const plan = (await tab.call("channels/list")).map(it => it.channel)
  const channel = name => plan.find(it => it.details.name === name)
  const radio = async name => (await tab.call("radios/list")).find(it => it.radio.name === name).radio
  const addMast = name => tab.call("masts/add", { details: { name } })
  const add = (name, on, mast_id) => tab.call("radios/add", { mast_id, channel: channel(on), details: { name } })
  const edit = (route, id, was, changes) => tab.call(route, { id, change: { was, now: { ...was, ...changes } } })
  const [id, towerId] = [await addMast(hill), await addMast(tower)]

  await add(cab, u, id)
  await tab.call("radios/move", { seen: await radio(cab), channel: channel(p) })
  await edit("radios/update", (await radio(cab)).id, { name: cab, note: "" }, { name: taxis })
  await add(bus, q, id)
  await add(water, r, id)
  await add(cab, q, towerId)
  await add(cab, u, id)
  await edit("channels/update", channel(u).id, channel(u).details, { tuning: { transmit: 445, receive: 490, width: 12 } })
  channel(u).details.tuning.width = 12
  await tab.call("radios/remove", { seen: (await tab.call("radios/list")).findLast(it => it.radio.name === cab).radio })
  await add(bus, u, towerId)

  await tab.visit(`/masts/${id}`)
  await tab.click("button", "stray signals in view")
  await tab.waitFor(".history li", "retuned")
  await look("#spectrum td", "×")
  await tab.hover(".lane-three-way rect")
  await look("[role=tooltip]", "459.500")
  for (const [name, sample] of [[s, "used on"], [t, "overlapping"], [u, "is clean"]]) {
    await tab.click(".picker button", name)
    await look(".verdict", sample)
  }

  await tab.click("button", "Remove mast")
  await look("dialog", "its history")
  await tab.visit(`/masts/${id}?moving=${(await radio(water)).id}&channel=${channel(r).id}`)
  await look(".verdict", "on this channel now")
  await tab.click(".picker button", u)
  await look(".verdict button", "Move to")
  await tab.click(".verdict button", "Move to")
  await look(".toasts", "has been moved")
  await tab.call("radios/move", { seen: await radio(water), channel: channel(r) })

  for (const [path, name, action] of [["/radios", taxis, "Remove radio"], ["/channels", s, "Remove channel"]]) {
    await tab.visit(path)
    await tab.click(`button[aria-label="Change ${name}"]`)
    await tab.click("[role=menuitem]", action)
    await look("dialog", "?")
  }

  await edit("channels/update", channel(u).id, channel(u).details, { is_permitted: false })
  const refusals = await Promise.all([
    add(cab, s, id), add(cab, u, id), add(taxis, s, id), addMast(hill),
    tab.call("channels/add", { details: channel(p).details }),
    edit("masts/update", id, { name: hill, location: "", is_strict: false }, { is_strict: true }),
  ].map(it => it.then(() => "accepted", refusal => refusal.message)))
  assert(refusals.every(text => names.some(name => text.includes(name))), refusals.join("\n"))
  await look("main", "", refusals)
  assert.deepEqual([...wrong], [])
}

await inChromium(async tab => {
  await checkSums(tab)
  await checkEverySentence(tab)
})
