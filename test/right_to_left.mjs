#!/usr/bin/env node
// Measures where Chromium draws each character, since the page's text can be in order when the
// screen isn't.
import assert from "node:assert/strict"
import { inChromium } from "./browser/chromium.mjs"

const [TAXIS, BUS, WATER, PORT] = ["מוניות", "אוטובוס", "מים", "נמל"]

// An element's characters from left to right, without its spaces.
function asDrawn(selector, text) {
  const element = [...document.querySelectorAll(selector)].find(it => it.parentElement.textContent.includes(text))
  const nodes = document.createTreeWalker(element, NodeFilter.SHOW_TEXT), drawn = []
  while (nodes.nextNode()) {
    for (const { 0: character, index } of nodes.currentNode.data.matchAll(/[^\s\p{Cf}]/gu)) {
      const range = new Range()
      range.setStart(nodes.currentNode, index)
      range.setEnd(nodes.currentNode, index + character.length)
      const { x, y } = range.getBoundingClientRect()
      drawn.push({ character, x, y })
    }
  }
  return drawn.sort((a, b) => Math.abs(a.y - b.y) > 8 ? a.y - b.y : a.x - b.x).map(it => it.character).join("")
}

const backwards = name => [...name].reverse().join("")

await inChromium(async tab => {
  await tab.call("sample/load")
  const quarry = (await tab.call("survey/of_all_masts"))[2].mast
  const plan = (await tab.call("channels/list")).map(it => it.channel)
  const channel = name => plan.find(it => it.details.name === name)
  const add = (name, on) => tab.call("radios/add", { mast_id: quarry.id, channel: channel(on), details: { name } })

  await add(TAXIS, "UHF 1")
  await add(BUS, "UHF 10")
  await tab.visit(`/masts/${quarry.id}`)
  await tab.click("button", "stray signals in view")
  await tab.waitFor("#spectrum td", "452.325")
  assert.equal(await tab.run(asDrawn, "#spectrum td", "452.325"), `2×${backwards(TAXIS)}−${backwards(BUS)}`)

  await add(WATER, "UHF 21")
  await add(PORT, "UHF 16")
  await tab.waitFor(".mast-warnings")
  assert.equal(
    await tab.run(asDrawn, ".warnings p", "459.500"),
    `${backwards(WATER)}+${backwards(PORT)}−${backwards(TAXIS)}`
      + `makesasignalat459.500MHz,whichdeafens${backwards(TAXIS)}.`,
  )
})
