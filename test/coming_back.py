#!/usr/bin/env python3
"""Comes back to exercises by Back and Forward, and checks that each has its latest repair.

A page test loads the page afresh each time. Chromium keeps the pages that were left, and shows them
again as they were.
"""
import contextlib, random, sys, time

sys.dont_write_bytecode = True
import chromium

# Chromium starts another process for the page after a visit here, as it does after any other site.
OTHER_SITE = "data:text/html,elsewhere"

# Each query, and the exercise that it opens.
EXERCISES = {
    "": "lesson",
    "?lesson=1": "lesson",
    "?pattern=rib&stitch=twisted&column=5&down=2": "rehearsal",
    "?knitting=0000vv0000000vvf000000vv0000": "rehearsal",
    "?mystery=7": "mystery",
}

HAS_ARRIVED = """now =>
  window.left != now + location.href && document.readyState == "complete" && !document.hidden"""

READ = """() => [
  [...document.querySelectorAll(".found")].map(it => it.textContent).reverse(),
  document.querySelector(".commentary").textContent,
  [...document.querySelectorAll("button")].some(it => it.textContent == "Undo" && !it.disabled),
]"""


class Tab:
    def __init__(self, browser, url):
        self.browser = browser
        browser.open("about:blank", {"prefers-reduced-motion": "reduce"})
        self.visit(url)

    def navigate(self, method, **params):
        """Makes a call that leads to another page or address, and waits until that has loaded."""
        now = time.time()
        self.browser.run("now => { window.left = now + location.href }", now)
        self.browser.call(method, **params)
        while True:
            with contextlib.suppress(chromium.Refused):
                if self.browser.run(HAS_ARRIVED, now):
                    return
            time.sleep(0.02)

    def visit(self, *urls):
        for url in urls:
            self.navigate("Page.navigate", url=url, transitionType="typed")

    def reload(self):
        self.navigate("Page.reload")

    def history(self):
        history = self.browser.call("Page.getNavigationHistory")
        return history["entries"], history["currentIndex"]

    def go(self, *offsets):
        for offset in offsets:
            entries, at = self.history()
            self.navigate("Page.navigateToHistoryEntry", entryId=entries[at + offset]["id"])

    def press(self, *names):
        self.browser.press(*names)

    def column_5(self):
        """Its rows from the bottom up, where its live loop is, and whether there's any Undo."""
        self.press("Column 5")
        return self.browser.run(READ)

    def differs(self, when, knit_rows, hold, can_undo=True):
        wanted = [["knit"] * knit_rows + ["loose strand"] * (10 - knit_rows),
                  f"Column 5 has its live loop in row {knit_rows}, {hold}.", can_undo]
        if (found := self.column_5()) != wanted:
            yield f"{when}, the page has {found}"


def back_to_an_earlier_visit(browser, lesson, other):
    tab = Tab(browser, lesson)
    tab.press("Column 5", "Hook from the front", "Pull row 7")
    tab.visit(other, lesson)
    tab.press("Column 5", "Pull row 8", "Pull row 9", "Pull row 10", "Onto the needle")
    tab.go(-1, -1)
    yield from tab.differs(f"After Back past {other}", 10, "on the needle")
    tab.press("Pin the loop")
    tab.reload()
    yield from tab.differs("After a pin and a reload", 10, "on a pin")
    tab.press(*["Undo"] * 5)
    yield from tab.differs("After five Undos", 7, "on the hook")
    tab.press("Undo", "Undo")
    yield from tab.differs("After seven Undos", 6, "with nothing holding it", can_undo=False)


def forward_to_a_later_visit(browser, lesson, other):
    tab = Tab(browser, lesson)
    tab.press("Column 5")
    tab.visit(other, lesson)
    tab.press("Column 5")
    tab.go(-1, -1)
    tab.press("Column 5", "Hook from the front", "Pull row 7")
    tab.go(1, 1)
    yield from tab.differs(f"After Forward past {other}", 7, "on the hook")
    tab.press("Undo")
    yield from tab.differs("After an Undo", 6, "on the hook")


def back_to_a_page_that_was_told_nothing(browser, lesson, other):
    """A browser needn't throw a kept page away for a message."""
    tab = Tab(browser, lesson)
    browser.run("() => { window.isKept = true }")
    tab.visit(other, lesson)
    browser.run("() => { BroadcastChannel.prototype.postMessage = () => {} }")
    tab.press("Column 5", "Hook from the front", "Pull row 7")
    tab.go(-1, -1)
    if not browser.run("() => window.isKept"):
        yield "Chromium didn't keep the page, so this script tests nothing"
    yield from tab.differs("On a page that was told nothing", 7, "on the hook")


def back_to_a_repair_that_was_not_stored(browser, lesson):
    tab = Tab(browser, lesson)
    browser.run("() => { Storage.prototype.setItem = () => { throw new Error('full') } }")
    tab.press("Column 5", "Hook from the front", "Pull row 7")
    tab.visit(OTHER_SITE)
    tab.go(-1)
    # Nothing has changed, so the column is still chosen.
    tab.press("Pull row 8")
    yield from tab.differs("With storage full", 8, "on the hook")


def wander(tab, site, rng):
    """Goes somewhere else in any way at all, and gives the address that it has come to."""
    entries, at = tab.history()
    here = entries[at]["url"]
    # The first entry is the blank tab.
    others = [to - at for to, entry in enumerate(entries) if to > 0 and entry["url"] != here]
    way = rng.choice(["type", "type", "history", "history", "history", "link", "reload"])
    if way == "history" and others:
        tab.go(rng.choice(sorted(others, key=abs)[:3]))
    elif way == "link" and here.startswith(site) and not here.endswith("lesson=1"):
        tab.navigate("Runtime.evaluate", expression="document.querySelector('.lesson').click()")
    elif way == "reload":
        tab.reload()
    else:
        addresses = [site + query for query in EXERCISES] + [OTHER_SITE] * 2
        tab.visit(rng.choice([url for url in addresses if url != here]))
    entries, at = tab.history()
    return entries[at]["url"]


def any_way_back(browser, site, seed):
    """The model is a list for each exercise, of how column 5 has looked after each move."""
    rng, looks = random.Random(seed), {}
    tab = Tab(browser, site)
    for stop in range(30):
        url = wander(tab, site, rng)
        if url == OTHER_SITE:
            continue
        found = tab.column_5()
        left = looks.setdefault(EXERCISES[url.removeprefix(site)], [found])
        if found == left[-1] and len(left) > 1 and rng.random() < 0.3:
            tab.press("Undo")
            left.pop()
            found = tab.column_5()
        if found != left[-1]:
            yield f"At stop {stop} of walk {seed}, {url} has {found}, and not {left[-1]}"
            return
        # The hook or the pin changes where the loop is, and a turn changes every stitch.
        tab.press("Pin the loop" if "on the hook" in found[1] else "Hook from the front")
        left.append(tab.column_5())
        tab.press("Turn the work")
        left.append(tab.column_5())


def faults(browser, site):
    lesson, other_lesson = site + "?lesson=1", site + "?lesson=2"
    for other in (other_lesson, OTHER_SITE):
        yield from back_to_an_earlier_visit(browser, lesson, other)
        yield from forward_to_a_later_visit(browser, lesson, other)
    yield from back_to_a_page_that_was_told_nothing(browser, lesson, other_lesson)
    yield from back_to_a_repair_that_was_not_stored(browser, lesson)
    for seed in range(2):
        yield from any_way_back(browser, site, seed)


chromium.check(faults)
