#!/usr/bin/env python3
"""Checks that each mark can be seen, in light, dark and high-contrast colors.

Page tests can't read an SVG's colors. So this takes a picture of a debrief with and without each
kind of mark, and counts the pixels that the mark changes by a contrast of at least 3 to 1.
"""
import fcntl, functools, http.server, json, os, shutil, signal, subprocess, sys, tempfile, threading

# The fewest pixels that make each mark, which is about half of what it has in the usual colors.
MARKS = {".fault-mark": 220, ".loose-ring": 90, ".column span": 15, ".row-number": 15,
         ".symbol": 5, ".purl": 12}

OPEN_DEBRIEF = """async () => {
  const button = name => [...document.querySelectorAll("button")]
    .find(it => (it.ariaLabel ?? it.textContent) == name);
  for (const name of ["Column 8", "Check my repair"]) {
    while (!button(name)) await new Promise(requestAnimationFrame);
    button(name).click();
  }
  while (!button("Keep working")) await new Promise(requestAnimationFrame);
}"""

SET_VISIBILITY = """(mark, visibility) =>
  document.querySelectorAll(mark).forEach(it => it.style.visibility = visibility)"""

COUNT_PIXELS = """async (mark, ...pictures) => {
  const [shown, hidden] = await Promise.all(pictures.map(async png => {
    const bitmap = await createImageBitmap(new Blob([Uint8Array.from(atob(png), c => c.charCodeAt())]));
    const context = new OffscreenCanvas(bitmap.width, bitmap.height).getContext("2d");
    context.drawImage(bitmap, 0, 0);
    return context;
  }));
  const light = (rgb, i) => [0.2126, 0.7152, 0.0722]
    .reduce((sum, weight, channel) => sum + weight * (rgb[i + channel] / 255) ** 2.2, 0.05);
  return [...document.querySelectorAll(mark)].map(it => {
    const { x, y, width, height } = it.getBoundingClientRect();
    const [a, b] = [shown, hidden].map(c => c.getImageData(x - 2, y - 2, width + 4, height + 4).data);
    let count = 0;
    for (let i = 0; i < a.length; i += 4) {
      const ratio = light(a, i) / light(b, i);
      if (ratio >= 3 || ratio <= 1 / 3) count++;
    }
    return count;
  });
}"""


class Browser:
    """Talks to Chromium over its debugging pipe, which is on descriptors 3 and 4."""

    def __init__(self, program, profile):
        its_input, commands = os.pipe()
        self.replies, its_output = os.pipe()
        ends = [fcntl.fcntl(end, fcntl.F_DUPFD, 10) for end in (its_input, its_output)]
        self.process = subprocess.Popen(
            [program, "--headless", "--no-sandbox", "--remote-debugging-pipe",
             "--window-size=1280,1000", f"--user-data-dir={profile}"],
            preexec_fn=lambda: [os.dup2(end, to) for end, to in zip(ends, (3, 4))],
            close_fds=False, stderr=subprocess.DEVNULL)
        self.commands, self.unread, self.session = commands, b"", {}

    def next_message(self):
        while b"\0" not in self.unread:
            self.unread += os.read(self.replies, 1 << 20)
        message, self.unread = self.unread.split(b"\0", 1)
        return json.loads(message)

    def call(self, method, **params):
        command = {"id": 1, "method": method, "params": params, **self.session}
        os.write(self.commands, json.dumps(command).encode() + b"\0")
        while "id" not in (reply := self.next_message()):
            pass
        return reply["result"]

    def open(self, url, media):
        self.session = {}
        tab = self.call("Target.createTarget", url="about:blank")
        self.session = self.call("Target.attachToTarget", flatten=True, **tab)
        self.call("Emulation.setEmulatedMedia",
                  features=[{"name": name, "value": value} for name, value in media.items()])
        self.call("Page.navigate", url=url)

    def run(self, function, *arguments):
        reply = self.call("Runtime.evaluate", expression=f"({function})(...{json.dumps(arguments)})",
                          awaitPromise=True, returnByValue=True)
        assert "exceptionDetails" not in reply, reply
        return reply["result"].get("value")

    def picture(self):
        return self.call("Page.captureScreenshot")["data"]


class QuietHandler(http.server.SimpleHTTPRequestHandler):
    def log_message(self, *_):
        pass


def faint_marks(browser, url, scheme, forced):
    browser.open(url, {"prefers-color-scheme": scheme, "forced-colors": forced,
                       "prefers-reduced-motion": "reduce"})
    browser.run(OPEN_DEBRIEF)
    shown = browser.picture()
    for mark, fewest in MARKS.items():
        browser.run(SET_VISIBILITY, mark, "hidden")
        counts = browser.run(COUNT_PIXELS, mark, shown, browser.picture())
        browser.run(SET_VISIBILITY, mark, "")
        if min(counts, default=0) < fewest:
            yield f"{mark} is too faint in {scheme} colors, with forced-colors: {forced}"


def main():
    program = os.environ.get("CHROME_PATH") or shutil.which("chromium") or shutil.which("google-chrome")
    if not program:
        with open(os.environ["SKIP_FILE"], "w") as reason:
            reason.write("Chromium wasn't found.")
        return

    signal.signal(signal.SIGALRM, lambda *_: sys.exit("Chromium stopped answering."))
    signal.alarm(240)
    handler = functools.partial(QuietHandler, directory=os.environ["SITE"])
    server = http.server.ThreadingHTTPServer(("127.0.0.1", 0), handler)
    url = f"http://127.0.0.1:{server.server_port}/?lesson=8"
    with tempfile.TemporaryDirectory(ignore_cleanup_errors=True) as profile:
        browser = Browser(program, profile)
        threading.Thread(target=server.serve_forever, daemon=True).start()
        try:
            faults = [fault for scheme in ("light", "dark") for forced in ("none", "active")
                      for fault in faint_marks(browser, url, scheme, forced)]
        finally:
            browser.process.terminate()
            browser.process.wait()

    if faults:
        sys.exit("\n".join(faults))


main()
