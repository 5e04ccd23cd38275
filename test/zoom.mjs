#!/usr/bin/env node
// A flight is whole on the screen after a pinch. A page test's zoom ends when its fingers lift.
import { withTab } from "./support/chromium.mjs"
import { expectRiderAt, expectStitches } from "./support/rider.mjs"

function expectZoom(tab) { return tab.until("the page is zoomed", () => visualViewport.scale > 1.05) }

function expectWholeFlight(tab) {
  return tab.until("the gauges, the map and all four buttons are whole on the screen", () => {
    const { offsetLeft: left, offsetTop: top, width, height } = visualViewport
    const boxes = [...document.querySelectorAll(".gauges, .map, footer button")]
      .map(part => part.getBoundingClientRect())
    return boxes.length == 6 && boxes.every(box => {
      return box.left >= left && box.right <= left + width
        && box.top >= top && box.bottom <= top + height
    })
  })
}

async function openTitle(tab) {
  await tab.addTouchScreen(360, 640)
  await tab.visit("/")
  await tab.placeOf("Take off")
}

async function pause(tab) {
  await tab.tap("Take off")
  await tab.tap("Pause")
}

// He flies west until he sinks, with the frames' clock hurried along until then.
async function fall(tab) {
  await tab.tap("Take off")
  await tab.placeOf("Pause")
  await tab.ask(() => {
    const request = requestAnimationFrame
    let gained = 0
    window.requestAnimationFrame = draw => request(now => {
      if (!document.querySelector(".landing")) gained += 100
      draw(now + gained)
    })
  })

  await tab.key("keyDown", "ArrowLeft")
  await tab.placeOf("Fly again")
  await tab.key("keyUp", "ArrowLeft")
}

await withTab(async tab => {
  await openTitle(tab)
  await tab.touch([80, 400, -22, 0], [280, 400, 22, 0])
  await expectZoom(tab)
  await tab.tap("Take off")
  await expectWholeFlight(tab)
})

const screens = [[() => {}, "Take off"], [pause, "Resume"], [fall, "Fly again"]]
for (const [reach, button] of screens) {
  await withTab(async tab => {
    await openTitle(tab)
    await reach(tab)

    // A wide pinch just above the button keeps it in view.
    const [x, y] = await tab.placeOf(button)
    await tab.touch([x, y - 70, 0, -90], [x, y - 30, 0, 30])
    await expectZoom(tab)
    await tab.tap(button)
    await expectWholeFlight(tab)

    // A stitch is 7 pixels of a finger's drag, whatever the zoom.
    await tab.touch([200, 450, 35, 0])
    await expectRiderAt(tab, 5, 0)
    await tab.tap("Turn sound off")
    await tab.placeOf("Turn sound on")
  })
}

// The mouse points at the stitch that's seen under it, which is 6 pixels wide in this window.
await withTab(async tab => {
  await tab.resize(912, 912)
  await tab.visit("/")
  await tab.placeOf("Take off")
  await tab.send("Emulation.setPageScaleFactor", { pageScaleFactor: 2 })
  await tab.until("the page is twice its size", () => visualViewport.scale == 2)
  await tab.click("Take off")
  await expectWholeFlight(tab)
  await tab.clickAt([456 - 5 * 6, 511 - 4 * 6])

  // By then he's had time to go past it, if he was sent too far.
  await expectStitches(tab, 0, 510)
  await expectRiderAt(tab, -5, -4)
})
