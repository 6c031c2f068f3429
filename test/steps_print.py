#!/usr/bin/env python3
"""Prints the longest list of steps to a PDF, from a page in light colors and then in dark ones.

Page tests can't see colors or sheets of paper. So this reads the PDF's own drawing commands.
"""
import base64, re, sys, zlib

sys.dont_write_bytecode = True
import chromium

# Garter with the wrong side facing, and all nine stitches reversed 8 rows down.
LONGEST = "?knitting=1" + "alh" * 9

COUNT_PRINTS = "() => { window.prints = 0; window.print = () => window.prints++ }"

READ_COUNTS = """async () => {
  await new Promise(done => setTimeout(done, 500));
  return [window.prints, document.querySelectorAll(".steps-dialog li").length];
}"""


def sheets_of(pdf):
    for packed in re.findall(rb"stream\n(.*?)\nendstream", pdf, re.S):
        commands = zlib.decompress(packed)
        if b"\nBT\n" in commands:
            yield commands


def faults(browser, site):
    for scheme in ("light", "dark"):
        browser.open(site + LONGEST, {"prefers-color-scheme": scheme})
        browser.run(COUNT_PRINTS)
        browser.press("Steps for my needles", "Copy", "Print")
        times, steps = browser.run(READ_COUNTS)
        if (times, steps) != (1, 180):
            yield f"Print was called {times} times, for {steps} steps"

        pdf = base64.b64decode(browser.call("Page.printToPDF", printBackground=True)["data"])
        sheets = list(sheets_of(pdf))
        colors = {color for sheet in sheets for color in re.findall(rb"(\S+ \S+ \S+) rg", sheet)}
        if colors != {b"0 0 0", b"1 1 1"}:
            yield f"From {scheme} colors, the paper has {colors}"

        # A step is two runs of text, its number and its words. The heading's lines are a few more.
        runs = sum(sheet.count(b"\nBT\n") for sheet in sheets)
        if not 2 * steps < runs <= 2 * steps + 8:
            yield f"From {scheme} colors, {len(sheets)} sheets have {runs} runs of text"


chromium.check(faults)
