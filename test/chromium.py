"""What the scripts share: a Chromium that's looking at the built site."""
import fcntl, functools, http.server, json, os, shutil, signal, subprocess, sys, tempfile, threading

# Waits for each button in turn, by its label or else its text, and lets the page answer each press.
PRESS = """async (...names) => {
  const button = name => [...document.querySelectorAll("button")]
    .find(it => (it.ariaLabel ?? it.textContent) == name);
  await new Promise(requestAnimationFrame);
  for (const name of names) {
    while (!button(name)) await new Promise(requestAnimationFrame);
    button(name).click();
    await new Promise(requestAnimationFrame);
  }
}"""


class Refused(Exception):
    """Chromium couldn't make a call, as when its page is just being replaced."""


class Browser:
    """Talks to Chromium over its debugging pipe, which is on descriptors 3 and 4."""

    def __init__(self, program, profile):
        its_input, commands = os.pipe()
        self.replies, its_output = os.pipe()
        ends = [fcntl.fcntl(end, fcntl.F_DUPFD, 10) for end in (its_input, its_output)]
        self.process = subprocess.Popen(
            [program, "--headless", "--no-sandbox", "--remote-debugging-pipe",
             "--window-size=1280,1000", f"--user-data-dir={profile}"],
            preexec_fn=lambda: [os.dup2(end, to) for end, to in zip(ends, (3, 4))],
            close_fds=False, stderr=subprocess.DEVNULL)
        self.commands, self.unread, self.session = commands, b"", {}

    def next_message(self):
        while b"\0" not in self.unread:
            self.unread += os.read(self.replies, 1 << 20)
        message, self.unread = self.unread.split(b"\0", 1)
        return json.loads(message)

    def call(self, method, **params):
        command = {"id": 1, "method": method, "params": params, **self.session}
        os.write(self.commands, json.dumps(command).encode() + b"\0")
        while "id" not in (reply := self.next_message()):
            pass
        if "error" in reply:
            raise Refused(method, reply["error"])
        return reply["result"]

    def open(self, url, media):
        self.session = {}
        tab = self.call("Target.createTarget", url="about:blank")
        self.session = self.call("Target.attachToTarget", flatten=True, **tab)
        self.call("Emulation.setEmulatedMedia",
                  features=[{"name": name, "value": value} for name, value in media.items()])
        self.call("Page.navigate", url=url)

    def run(self, function, *arguments):
        reply = self.call("Runtime.evaluate", expression=f"({function})(...{json.dumps(arguments)})",
                          awaitPromise=True, returnByValue=True)
        assert "exceptionDetails" not in reply, reply
        return reply["result"].get("value")

    def press(self, *names):
        self.run(PRESS, *names)

    def picture(self):
        return self.call("Page.captureScreenshot")["data"]


class QuietHandler(http.server.SimpleHTTPRequestHandler):
    def log_message(self, *_):
        pass


def check(find_faults):
    """Serves the site, and fails with whatever find_faults(browser, address) yields."""
    program = os.environ.get("CHROME_PATH") or shutil.which("chromium") or shutil.which("google-chrome")
    if not program:
        with open(os.environ["SKIP_FILE"], "w") as reason:
            reason.write("Chromium wasn't found.")
        return

    signal.signal(signal.SIGALRM, lambda *_: sys.exit("Chromium stopped answering."))
    signal.alarm(240)
    handler = functools.partial(QuietHandler, directory=os.environ["SITE"])
    server = http.server.ThreadingHTTPServer(("127.0.0.1", 0), handler)
    url = f"http://127.0.0.1:{server.server_port}/"
    with tempfile.TemporaryDirectory(ignore_cleanup_errors=True) as profile:
        browser = Browser(program, profile)
        threading.Thread(target=server.serve_forever, daemon=True).start()
        try:
            faults = list(find_faults(browser, url))
        finally:
            browser.process.terminate()
            browser.process.wait()

    if faults:
        sys.exit("\n".join(faults))
