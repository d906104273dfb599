"""Serves the built page and opens it in Chromium, for the scripts in this folder."""
import contextlib
import functools
import http.server
import json
import os
import shutil
import signal
import subprocess
import sys
import tempfile
import threading
import time

PATIENCE_SECONDS = 30

# Functions for a script to call in the page.
STEPS = """
window.texts = selector => [...document.querySelectorAll(selector)].map(it => it.innerText.trim());
window.press = label => [...document.querySelectorAll("button")]
  .find(it => (it.ariaLabel ?? it.innerText.trim()) === label).click();
window.choose = text => {
  const chosen = new DataTransfer(), input = document.querySelector("input[type=file]");
  chosen.items.add(new File([text], "sent.json"));
  input.files = chosen.files;
  input.dispatchEvent(new Event("change", { bubbles: true }));
};
"""


class Site(http.server.SimpleHTTPRequestHandler):
    is_reachable = True

    def do_GET(self):
        if self.is_reachable:
            super().do_GET()
        else:
            self.send_error(503)

    def log_message(self, *_):
        pass


class Tab:
    """One tab of Chromium, which takes DevTools commands on descriptor 3 and answers on 4."""

    def __init__(self, chromium, profile):
        self.process = subprocess.Popen(
            ["sh", "-c", 'exec "$@" 3<&0 4>&1 </dev/null >/dev/null 2>&1', "sh", chromium,
             "--headless", "--no-sandbox", "--mute-audio", "--disable-background-networking",
             "--remote-debugging-pipe", f"--user-data-dir={profile}"],
            stdin=subprocess.PIPE, stdout=subprocess.PIPE, start_new_session=True,
            env={**os.environ, "TMPDIR": profile})
        self.unread = b""
        self.last_id = 0
        self.target = None
        self.session = {}

    def call(self, method, **params):
        self.last_id += 1
        command = {"id": self.last_id, "method": method, "params": params, **self.session}
        self.process.stdin.write(json.dumps(command).encode() + b"\0")
        self.process.stdin.flush()
        while True:
            while b"\0" not in self.unread:
                self.unread += self.process.stdout.read1() or sys.exit("Chromium has quit")
            text, self.unread = self.unread.split(b"\0", 1)
            reply = json.loads(text)
            if reply.get("id") == self.last_id:
                return reply["result"] if "result" in reply else sys.exit(f"{method}: {reply}")

    def visit(self, address, script):
        """Loads the page and waits for its keyboard.

        A browser remembers that a tab has been touched, so each visit gets a new one.
        """
        self.session = {}
        if self.target:
            self.call("Target.closeTarget", targetId=self.target)
        self.target = self.call("Target.createTarget", url="about:blank")["targetId"]
        attached = self.call("Target.attachToTarget", targetId=self.target, flatten=True)
        self.session = {"sessionId": attached["sessionId"]}
        self.call("Page.enable")
        self.call("Page.addScriptToEvaluateOnNewDocument", source=script)
        self.call("Page.navigate", url=address)
        self.expect("the keyboard", "document.querySelectorAll('.key').length", lambda keys: keys == 32)

    def evaluate(self, code):
        return self.call("Runtime.evaluate", expression=code, returnByValue=True)["result"].get("value")

    def send_key(self, event, letter):
        self.call("Input.dispatchKeyEvent", type=event, key=letter, code=f"Key{letter.upper()}",
                  windowsVirtualKeyCode=ord(letter.upper()))

    def expect(self, what, code, is_right, seconds=PATIENCE_SECONDS):
        """The page runs in real time, so this waits for the answer instead of timing it."""
        deadline = time.monotonic() + seconds
        while not is_right(found := self.evaluate(code)):
            if time.monotonic() > deadline:
                sys.exit(f"expected {what}, but found {found}")
            time.sleep(0.1)

    def close(self):
        os.killpg(self.process.pid, signal.SIGKILL)
        self.process.wait()


@contextlib.contextmanager
def serve_and_open():
    """Gives a tab and the site's address, or skips the script if there's no Chromium."""
    names = [os.environ.get("CHROME_PATH"), os.environ.get("CHROME"), "chromium", "google-chrome"]
    chromium = next(filter(None, (shutil.which(name) for name in names if name)), None)
    if not chromium:
        with open(os.environ["SKIP_FILE"], "w") as reason:
            reason.write("Chromium isn't installed")
        sys.exit()

    signal.signal(signal.SIGALRM, lambda *_: sys.exit("Chromium stopped answering"))
    signal.alarm(8 * PATIENCE_SECONDS)
    site = functools.partial(Site, directory=os.environ["SITE"])
    server = http.server.ThreadingHTTPServer(("127.0.0.1", 0), site)
    threading.Thread(target=server.serve_forever, daemon=True).start()
    address = f"http://127.0.0.1:{server.server_port}/"
    with tempfile.TemporaryDirectory(ignore_cleanup_errors=True) as profile:
        tab = Tab(chromium, profile)
        try:
            yield tab, address
        finally:
            tab.close()
