#!/usr/bin/env python3
"""Checks that each mark can be seen, in light, dark and high-contrast colors.

Page tests can't read an SVG's colors. So this takes a picture of a debrief with and without each
kind of mark, and counts the pixels that the mark changes by a contrast of at least 3 to 1.
"""
import sys

sys.dont_write_bytecode = True
import chromium

# The fewest pixels that make each mark, which is about half of what it has in the usual colors.
MARKS = {".fault-mark": 220, ".loose-ring": 90, ".column span": 15, ".row-number": 15,
         ".symbol": 5, ".purl": 12}

AWAIT_DEBRIEF = """async () => {
  while (!document.querySelector(".debrief")) await new Promise(requestAnimationFrame);
}"""

SET_VISIBILITY = """(mark, visibility) =>
  document.querySelectorAll(mark).forEach(it => it.style.visibility = visibility)"""

COUNT_PIXELS = """async (mark, ...pictures) => {
  const [shown, hidden] = await Promise.all(pictures.map(async png => {
    const bitmap = await createImageBitmap(new Blob([Uint8Array.from(atob(png), c => c.charCodeAt())]));
    const context = new OffscreenCanvas(bitmap.width, bitmap.height).getContext("2d");
    context.drawImage(bitmap, 0, 0);
    return context;
  }));
  const light = (rgb, i) => [0.2126, 0.7152, 0.0722]
    .reduce((sum, weight, channel) => sum + weight * (rgb[i + channel] / 255) ** 2.2, 0.05);
  return [...document.querySelectorAll(mark)].map(it => {
    const { x, y, width, height } = it.getBoundingClientRect();
    const [a, b] = [shown, hidden].map(c => c.getImageData(x - 2, y - 2, width + 4, height + 4).data);
    let count = 0;
    for (let i = 0; i < a.length; i += 4) {
      const ratio = light(a, i) / light(b, i);
      if (ratio >= 3 || ratio <= 1 / 3) count++;
    }
    return count;
  });
}"""


def faint_marks(browser, url, scheme, forced):
    browser.open(url, {"prefers-color-scheme": scheme, "forced-colors": forced,
                       "prefers-reduced-motion": "reduce"})
    browser.press("Column 8", "Check my repair")
    browser.run(AWAIT_DEBRIEF)
    shown = browser.picture()
    for mark, fewest in MARKS.items():
        browser.run(SET_VISIBILITY, mark, "hidden")
        counts = browser.run(COUNT_PIXELS, mark, shown, browser.picture())
        browser.run(SET_VISIBILITY, mark, "")
        if min(counts, default=0) < fewest:
            yield f"{mark} is too faint in {scheme} colors, with forced-colors: {forced}"


chromium.check(lambda browser, site: (
    fault for scheme in ("light", "dark") for forced in ("none", "active")
    for fault in faint_marks(browser, site + "?lesson=8", scheme, forced)))
