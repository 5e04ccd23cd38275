#!/usr/bin/env node
// Leaving the page pauses the flight. A page test's Forward loads the page anew, where a browser
// brings it back as it was.
import { withTab } from "./support/chromium.mjs"
import { expectRiderAt, expectStitches } from "./support/rider.mjs"

function stitches(tab) {
  return tab.ask(() => Number(document.querySelector(".gauges dd").textContent))
}

async function goTo(tab, path) {
  const { entries } = await tab.send("Page.getNavigationHistory")
  const entry = entries.find(entry => entry.url == tab.site + path)
  await tab.send("Page.navigateToHistoryEntry", { entryId: entry.id })
  await expectAt(tab, path)
}

function expectAt(tab, path) {
  return tab.until(`the tab is at ${path}`, path => location.pathname == path, path)
}

async function visit(tab, path) {
  await tab.visit(path)
  await expectAt(tab, path)
}

// In each, Up is let go where the page can't hear it.
const waysToLeave = {
  async backAndForward(tab) {
    await goTo(tab, "/elsewhere")
    await tab.key("keyUp", "ArrowUp")
    await goTo(tab, "/")
  },

  async onwardAndBack(tab) {
    await visit(tab, "/elsewhere")
    await goTo(tab, "/")
  },

  async anotherTab(tab) {
    await tab.send("Target.createTarget", { url: "about:blank" })
    await tab.until("the page is hidden", () => document.hidden)
    await tab.send("Page.bringToFront")
  },
}

for (const [name, leave] of Object.entries(waysToLeave)) {
  console.log(name)
  await withTab(async tab => {
    await visit(tab, "/elsewhere")
    await visit(tab, "/")
    await tab.click("Take off")
    await tab.key("keyDown", "ArrowUp")
    await expectStitches(tab, 0, 500)
    await leave(tab)

    await tab.placeOf("Resume")
    const before = await stitches(tab)
    await tab.click("Resume")
    await tab.key("keyDown", "ArrowDown")
    await expectRiderAt(tab, 0, 13)
    await expectStitches(tab, before + 1, 513)
  })
}
