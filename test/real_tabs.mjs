#!/usr/bin/env node
// Plays the built site in Chromium, for what a page test can't stage, which is a page that the
// browser loads ahead of time, and tabs that really run at once.
import assert from "node:assert/strict"
import { Browser, serve, sleep, until } from "./support/chromium.mjs"

const firstHerd = "/?level=easy&herd=1"
const sixthHardHerd = "/?level=hard&herd=6"
const easyColors = "bbrxxgx-xxxrrxrx-xxxbxxx-xxbxxrxx-xgxxbxx"
const hardColors = "xxxxgxgxxrx-xrgxbxgxxrx-xrxxbggrxrx"
const easyLink = `${firstHerd}&colors=${easyColors}`
const hardLink = `${sixthHardHerd}&colors=${hardColors}`

// The plates' colors as a link has them, but with no hyphens.
const readPlates = `[...document.querySelectorAll(".plate .shape")]
  .map(({ dataset }) => dataset.color == "blank" ? "x" : dataset.color[0]).join("")`

const firstAnimal = async tab => (await tab.run(readPlates)).slice(0, 7)
const shows = async (tab, colors) => await tab.run(readPlates) == colors.replaceAll("-", "")

async function paint(tab, color, ...plates) {
  await tab.click(`[aria-label="Paint ${color}"]`)
  for (const plate of plates) await tab.click(`#plate-${plate}`)
}

// Has the browser run a link out of sight, and returns the tab that it's waiting behind.
async function prerender(browser, link) {
  const before = site.prerendered.length
  const tab = await browser.open(`/prerender?${encodeURIComponent(link)}`, "a")
  await until("the link is prerendered", () => site.prerendered.length > before)
  await sleep(1500)
  return tab
}

const cases = {
  async "a link that's only prerendered changes no color, and not the player's place"(browser) {
    const first = await browser.open(firstHerd)
    await paint(first, "gold", 3, 4)
    for (const link of [easyLink, hardLink]) await (await prerender(browser, link)).close()
    assert.equal(await firstAnimal(first), "bbxgggx")

    const later = await browser.open("/")
    assert.equal(await later.address(), firstHerd)
    await later.visit(sixthHardHerd)
    assert.equal((await later.run(readPlates)).replaceAll("x", "").length, 8)
  },

  async "a prerendered link that's followed goes by what's saved by then"(browser) {
    const first = await browser.open(firstHerd)
    const second = await prerender(browser, easyLink)
    await paint(first, "gold", 3, 4)
    await second.follow("a")
    assert.ok(await second.run(`performance.getEntriesByType("navigation")[0].activationStart > 0`))
    await until("it asks", () => second.has(".question"))
    assert.equal(await firstAnimal(second), "bbxgggx")
    await second.pressEscape()
    await until("the question goes", async () => !await second.has(".question"))

    const third = await prerender(browser, hardLink)
    await third.follow("a")
    await until("it shows the link's colors", () => shows(third, hardColors))
  },

  async "a tab that was frozen, or in the back/forward cache, catches up with another"(browser) {
    const [first, second] = [await browser.open(firstHerd), await browser.open(firstHerd)]
    await first.send("Page.setWebLifecycleState", { state: "frozen" })
    await paint(second, "gold", 3)
    await first.send("Page.setWebLifecycleState", { state: "active" })
    await until("it shows the first plate", async () => await firstAnimal(first) == "bbxgxgx")

    await first.visit(sixthHardHerd)
    await paint(second, "gold", 4)
    await first.back()
    await until("it shows the second plate", async () => await firstAnimal(first) == "bbxgggx")
  },

  async "a herd that comes back from the back/forward cache is the player's place again"(browser) {
    const tab = await browser.open("/?level=easy&herd=12")
    for (const paints of [true, false]) {
      await tab.visit("/?level=easy&herd=500")
      await tab.back()
      if (paints) await paint(tab, "red", 0)
      await sleep(500)
      assert.equal(await (await browser.open("/")).address(), "/?level=easy&herd=12")
    }
  },
}

for (const gap of [0, 100, 200, 400]) {
  cases[`links to two herds that are opened ${gap} ms apart both keep their colors`] = async browser => {
    const [hard, easy] = [await browser.openBlank(), await browser.openBlank()]
    await Promise.all([hard.visit(hardLink), sleep(gap).then(() => easy.visit(easyLink))])
    await sleep(500)
    assert.ok(await shows(hard, hardColors) && await shows(easy, easyColors))
    await Promise.all([hard.reload(), easy.reload()])
    assert.ok(await shows(hard, hardColors) && await shows(easy, easyColors))
  }
}

for (const address of [sixthHardHerd, firstHerd]) {
  for (const [gap, slowdown] of [[100, 1], [500, 4]]) {
    cases[`a press ${gap} ms into another tab's load of ${address} is kept`] = async browser => {
      const [first, second] = [await browser.open(firstHerd), await browser.openBlank()]
      await paint(first, "red", 3)
      await second.send("Emulation.setCPUThrottlingRate", { rate: slowdown })
      await Promise.all([second.visit(address), sleep(gap).then(() => first.click("#plate-2"))])
      await sleep(500)
      assert.equal(await firstAnimal(first), "bbrrxgx")
      for (const _ of [1, 2]) await first.click(`[aria-label="Undo"]`)
      assert.equal(await firstAnimal(first), "bbxxxgx")
    }
  }
}

const site = await serve(process.env.SITE)
for (const [title, play] of Object.entries(cases)) {
  const browser = new Browser(site.origin)
  try {
    await play(browser)
    console.log(`ok: ${title}`)
  } catch (error) {
    console.log(`failed: ${title}\n${error.stack}`)
    process.exitCode = 1
  } finally {
    await browser.close()
  }
}

site.close()
