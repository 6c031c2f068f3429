#!/usr/bin/env python3
"""Comes back to exercises by Back and Forward, and checks that each has its latest repair.

A page test loads the page afresh each time. Chromium keeps the pages that were left, and shows them
again as they were.
"""
import contextlib, sys, time

sys.dont_write_bytecode = True
import chromium

# Chromium starts another process for the page after a visit here, as it does after any other site.
OTHER_SITE = "data:text/html,elsewhere"

HAS_ARRIVED = """now =>
  window.left != now + location.href && document.readyState == "complete" && !document.hidden"""

PRESS = """async (...names) => {
  const button = name => [...document.querySelectorAll("button")]
    .find(it => (it.ariaLabel ?? it.textContent) == name);
  await new Promise(requestAnimationFrame);
  for (const name of names) {
    while (!button(name)) await new Promise(requestAnimationFrame);
    button(name).click();
    await new Promise(requestAnimationFrame);
  }
}"""

READ = """() => [
  [...document.querySelectorAll(".found")].map(it => it.textContent).reverse(),
  document.querySelector(".commentary").textContent,
  [...document.querySelectorAll("button")].some(it => it.textContent == "Undo" && !it.disabled),
]"""


class Tab:
    def __init__(self, browser, url):
        self.browser = browser
        browser.open("about:blank", {"prefers-reduced-motion": "reduce"})
        self.visit(url)

    def navigate(self, method, **params):
        """Makes a call that leads to another page or address, and waits until that has loaded."""
        now = time.time()
        self.browser.run("now => { window.left = now + location.href }", now)
        self.browser.call(method, **params)
        while True:
            with contextlib.suppress(chromium.Refused):
                if self.browser.run(HAS_ARRIVED, now):
                    return
            time.sleep(0.02)

    def visit(self, *urls):
        for url in urls:
            self.navigate("Page.navigate", url=url, transitionType="typed")

    def reload(self):
        self.navigate("Page.reload")

    def history(self):
        history = self.browser.call("Page.getNavigationHistory")
        return history["entries"], history["currentIndex"]

    def go(self, *offsets):
        for offset in offsets:
            entries, at = self.history()
            self.navigate("Page.navigateToHistoryEntry", entryId=entries[at + offset]["id"])

    def press(self, *names):
        self.browser.run(PRESS, *names)

    def column_5(self):
        """Its rows from the bottom up, where its live loop is, and whether there's any Undo."""
        self.press("Column 5")
        return self.browser.run(READ)

    def differs(self, when, knit_rows, hold, can_undo=True):
        wanted = [["knit"] * knit_rows + ["loose strand"] * (10 - knit_rows),
                  f"Column 5 has its live loop in row {knit_rows}, {hold}.", can_undo]
        if (found := self.column_5()) != wanted:
            yield f"{when}, the page has {found}"


def back_to_an_earlier_visit(browser, lesson, other):
    tab = Tab(browser, lesson)
    tab.press("Column 5", "Hook from the front", "Pull row 7")
    tab.visit(other, lesson)
    tab.press("Column 5", "Pull row 8", "Pull row 9", "Pull row 10", "Onto the needle")
    tab.go(-1, -1)
    yield from tab.differs(f"After Back past {other}", 10, "on the needle")
    tab.press("Pin the loop")
    tab.reload()
    yield from tab.differs("After a pin and a reload", 10, "on a pin")
    tab.press(*["Undo"] * 5)
    yield from tab.differs("After five Undos", 7, "on the hook")
    tab.press("Undo", "Undo")
    yield from tab.differs("After seven Undos", 6, "with nothing holding it", can_undo=False)


def forward_to_a_later_visit(browser, lesson, other):
    tab = Tab(browser, lesson)
    tab.press("Column 5")
    tab.visit(other, lesson)
    tab.press("Column 5")
    tab.go(-1, -1)
    tab.press("Column 5", "Hook from the front", "Pull row 7")
    tab.go(1, 1)
    yield from tab.differs(f"After Forward past {other}", 7, "on the hook")
    tab.press("Undo")
    yield from tab.differs("After an Undo", 6, "on the hook")


def faults(browser, site):
    for other in (site + "?lesson=2", OTHER_SITE):
        yield from back_to_an_earlier_visit(browser, site + "?lesson=1", other)
        yield from forward_to_a_later_visit(browser, site + "?lesson=1", other)


chromium.check(faults)
