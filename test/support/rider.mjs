// Waits until he's this many stitches from the middle of the cloth. It looks for his trousers.
export function expectRiderAt(tab, x, y) {
  return tab.until(`the rider is at ${x}, ${y}`, (x, y) => {
    const sky = document.querySelector(".sky")
    const { data, width, height } = sky.getContext("2d").getImageData(0, 0, sky.width, sky.height)
    let count = 0, across = 0, down = 0
    for (let at = 0; at < data.length; at += 4) {
      if (data[at] != 0x7b || data[at + 1] != 0x3f || data[at + 2] != 0xa0) continue
      count += 1
      across += at / 4 % width - width / 2
      down += Math.floor(at / 4 / width) - height * 0.56
    }

    const stitch = Math.sqrt(width * height) / 38 / 4
    return Math.hypot(across / count / stitch - x, down / count / stitch - y) < 1.2
  }, x, y)
}

// Waits until "Under you" is within these bounds.
export function expectStitches(tab, least, most) {
  return tab.until(`${least} to ${most} stitches are under him`, (least, most) => {
    const count = Number(document.querySelector(".gauges dd").textContent)
    return least <= count && count <= most
  }, least, most)
}
