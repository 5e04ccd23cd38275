#!/usr/bin/env node
// A flight is whole on the screen after a pinch. A page test's zoom ends when its fingers lift.
import { withTab } from "./support/chromium.mjs"

function expectZoom(tab) { return tab.until("the page is zoomed", () => visualViewport.scale > 1.05) }

function expectWholeFlight(tab) {
  return tab.until("the gauges, the map and all four buttons are whole on the screen", () => {
    const { offsetLeft: left, offsetTop: top, width, height } = visualViewport
    const boxes = [...document.querySelectorAll(".gauges, .map, footer button")]
      .map(part => part.getBoundingClientRect())
    return boxes.length == 6 && boxes.every(box => {
      return box.left >= left && box.right <= left + width
        && box.top >= top && box.bottom <= top + height
    })
  })
}

await withTab(async tab => {
  await tab.addTouchScreen(360, 640)
  await tab.visit("/")
  await tab.placeOf("Take off")
  await tab.touch([80, 400, -22, 0], [280, 400, 22, 0])
  await expectZoom(tab)
  await tab.tap("Take off")
  await expectWholeFlight(tab)
})
