#!/usr/bin/env python3
"""An entry outlasts a browser that's killed. A page test can't kill one, so this drives Chromium."""
import contextlib, functools, http.server, json, os, shutil, signal, subprocess, sys, tempfile
import threading, time

CHROMIUM = os.environ.get("CHROME_PATH") or shutil.which("chromium")


class Browser:
    """Chromium, which reads DevTools commands from descriptor 3 and answers on 4."""

    def __init__(self, profile):
        flags = ["--headless", "--no-sandbox", "--disable-background-networking",
                 "--remote-debugging-pipe", f"--user-data-dir={profile}"]
        self.process = subprocess.Popen(
            ["sh", "-c", 'exec "$@" 3<&0 4>&1 >/dev/null 2>&1', "sh", CHROMIUM, *flags],
            stdin=subprocess.PIPE, stdout=subprocess.PIPE, start_new_session=True)
        self.session = {}

    def call(self, method, **params):
        command = {"id": 1, "method": method, "params": params, **self.session}
        self.process.stdin.write(json.dumps(command).encode() + b"\0")
        self.process.stdin.flush()
        while True:
            reply = json.loads(b"".join(iter(lambda: self.process.stdout.read(1) or b"\0", b"\0")))
            if "id" in reply:
                return reply.get("result", {})

    def open(self, address):
        target = self.call("Target.createTarget", url=address)
        self.session = self.call("Target.attachToTarget", **target, flatten=True)

    def evaluate(self, expression):
        return self.call("Runtime.evaluate", expression=expression).get("result", {}).get("value")

    def expect_text(self, text):
        deadline = time.monotonic() + 20
        while text not in (self.evaluate("document.body.innerText") or ""):
            if time.monotonic() > deadline:
                sys.exit(f"The page never showed {text!r}.")
            time.sleep(0.1)

    def click(self, label):
        self.evaluate(f"document.querySelector('[aria-label=\"{label}\"]').click()")


@contextlib.contextmanager
def killed_afterward(profile, address):
    browser = Browser(profile)
    try:
        browser.open(address)
        yield browser
    finally:
        os.killpg(browser.process.pid, signal.SIGKILL)
        browser.process.wait()


if not CHROMIUM:
    with open(os.environ["SKIP_FILE"], "w") as reason:
        reason.write("Chromium wasn't found.")
    sys.exit()

files = functools.partial(http.server.SimpleHTTPRequestHandler, directory=os.environ["SITE"])
server = http.server.ThreadingHTTPServer(("127.0.0.1", 0), files)
threading.Thread(target=server.serve_forever, daemon=True).start()
winter_menu = f"http://127.0.0.1:{server.server_port}/?job=4103"

with tempfile.TemporaryDirectory(ignore_cleanup_errors=True) as profile:
    with killed_afterward(profile, winter_menu) as browser:
        browser.expect_text("Winter menu")
        browser.click("Smeared rub on pile A")
        browser.expect_text("smeared, so try again later")
        # Chromium waits at least five seconds before it writes plain storage to the disk.
        time.sleep(3)

    with killed_afterward(profile, winter_menu) as browser:
        browser.expect_text("smeared, so try again later")
