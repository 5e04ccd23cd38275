#!/usr/bin/env node
// Leaving the page pauses the flight. A page test's Forward loads the page anew, where a browser
// brings it back as it was.
import { withTab } from "./support/chromium.mjs"

function stitches(tab) {
  return tab.ask(() => Number(document.querySelector(".gauges dd").textContent))
}

function expectStitches(tab, least, most) {
  return tab.until(`${least} to ${most} stitches are under him`, (least, most) => {
    const count = Number(document.querySelector(".gauges dd").textContent)
    return least <= count && count <= most
  }, least, most)
}

async function goTo(tab, path) {
  const { entries } = await tab.send("Page.getNavigationHistory")
  const entry = entries.find(entry => entry.url == tab.site + path)
  await tab.send("Page.navigateToHistoryEntry", { entryId: entry.id })
  await expectAt(tab, path)
}

function expectAt(tab, path) {
  return tab.until(`the tab is at ${path}`, path => location.pathname == path, path)
}

await withTab(async tab => {
  await tab.visit("/elsewhere")
  await expectAt(tab, "/elsewhere")
  await tab.visit("/")
  await tab.click("Take off")
  await tab.key("keyDown", "ArrowUp")
  await expectStitches(tab, 0, 500)
  await goTo(tab, "/elsewhere")
  await tab.key("keyUp", "ArrowUp")
  await goTo(tab, "/")

  await tab.placeOf("Resume")
  const before = await stitches(tab)
  await tab.click("Resume")
  await tab.key("keyDown", "ArrowDown")
  await expectStitches(tab, before + 1, 513)
})
