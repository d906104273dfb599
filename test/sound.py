#!/usr/bin/env python3
"""Plays the built page in Chromium, and listens to what reaches its speakers.

The page tests use fake speakers, so only this covers audio/web_audio.stet and the audio thread.
"""
import functools
import http.server
import json
import math
import os
import shutil
import signal
import subprocess
import sys
import tempfile
import threading
import time

PATIENCE_SECONDS = 30
A5_KEY = "document.querySelector('[aria-label=A5]')"

# Whatever the page connects to its speakers is also connected to an analyser.
EAVESDROP = """
let ear;
const connect = AudioNode.prototype.connect;
AudioNode.prototype.connect = function (target, ...rest) {
  if (target instanceof AudioDestinationNode) {
    ear ??= new AnalyserNode(this.context, { fftSize: 16384, smoothingTimeConstant: 0 });
    connect.call(this, ear);
  }
  return connect.call(this, target, ...rest);
};
window.isConnected = () => ear !== undefined;
window.isAwake = () => ear?.context.state === "running";
window.loudestPitch = () => {
  if (!isAwake()) return null;
  const bins = new Float32Array(ear.frequencyBinCount);
  ear.getFloatFrequencyData(bins);
  const loudest = Math.max(...bins);
  const hertz = bins.indexOf(loudest) * ear.context.sampleRate / ear.fftSize;
  return { hertz, decibels: Math.max(loudest, -200) };
};
"""


class Site(http.server.SimpleHTTPRequestHandler):
    is_reachable = True

    def do_GET(self):
        if self.is_reachable:
            super().do_GET()
        else:
            self.send_error(503)

    def log_message(self, *_):
        pass


class Tab:
    """One tab of Chromium, which takes DevTools commands on descriptor 3 and answers on 4."""

    def __init__(self, chromium, profile):
        self.process = subprocess.Popen(
            ["sh", "-c", 'exec "$@" 3<&0 4>&1 </dev/null >/dev/null 2>&1', "sh", chromium,
             "--headless", "--no-sandbox", "--mute-audio", "--disable-background-networking",
             "--remote-debugging-pipe", f"--user-data-dir={profile}"],
            stdin=subprocess.PIPE, stdout=subprocess.PIPE, start_new_session=True,
            env={**os.environ, "TMPDIR": profile})
        self.unread = b""
        self.last_id = 0
        self.target = None
        self.session = {}

    def call(self, method, **params):
        self.last_id += 1
        command = {"id": self.last_id, "method": method, "params": params, **self.session}
        self.process.stdin.write(json.dumps(command).encode() + b"\0")
        self.process.stdin.flush()
        while True:
            while b"\0" not in self.unread:
                self.unread += self.process.stdout.read1() or sys.exit("Chromium has quit")
            text, self.unread = self.unread.split(b"\0", 1)
            reply = json.loads(text)
            if reply.get("id") == self.last_id:
                return reply["result"] if "result" in reply else sys.exit(f"{method}: {reply}")

    def visit(self, address):
        """A browser remembers that a tab has been touched, so each visit gets a new one."""
        self.session = {}
        if self.target:
            self.call("Target.closeTarget", targetId=self.target)
        self.target = self.call("Target.createTarget", url="about:blank")["targetId"]
        attached = self.call("Target.attachToTarget", targetId=self.target, flatten=True)
        self.session = {"sessionId": attached["sessionId"]}
        self.call("Page.enable")
        self.call("Page.addScriptToEvaluateOnNewDocument", source=EAVESDROP)
        self.call("Page.navigate", url=address)

    def evaluate(self, code):
        return self.call("Runtime.evaluate", expression=code, returnByValue=True)["result"].get("value")

    def send_key(self, event, letter):
        self.call("Input.dispatchKeyEvent", type=event, key=letter, code=f"Key{letter.upper()}",
                  windowsVirtualKeyCode=ord(letter.upper()))

    def set_volume(self, percent):
        self.evaluate(f"""{{
          const slider = document.querySelector("[aria-label=Volume]");
          slider.value = {percent};
          slider.dispatchEvent(new Event("input", {{ bubbles: true }}));
        }}""")

    def expect(self, what, code, is_right):
        """Sound runs in real time, so this waits for the answer instead of timing it."""
        deadline = time.monotonic() + PATIENCE_SECONDS
        while not is_right(found := self.evaluate(code)):
            if time.monotonic() > deadline:
                sys.exit(f"expected {what}, but found {found}")
            time.sleep(0.1)

    def close(self):
        os.killpg(self.process.pid, signal.SIGKILL)
        self.process.wait()


def expect_note(tab, name, hertz):
    tab.expect(name, "loudestPitch()", lambda heard: heard and heard["decibels"] > -45
               and abs(1200 * math.log2(max(heard["hertz"], 1) / hertz)) <= 10)


def expect_silence(tab):
    tab.expect("silence", "loudestPitch()", lambda heard: heard and heard["decibels"] < -90)


def load(tab, address):
    Site.is_reachable = True
    tab.visit(address)
    tab.expect("the keyboard", "document.querySelectorAll('.key').length", lambda keys: keys == 32)

    # A tap is over in a tenth of a second, which is too soon to fetch and start a synthesizer.
    tab.expect("a synthesizer before the first key", "isConnected()", bool)

    # No sound from here on may have to wait for the network.
    Site.is_reachable = False


def play(tab):
    tab.send_key("keyDown", "y")
    expect_note(tab, "A5", 880.0)
    tab.send_key("keyUp", "y")
    expect_silence(tab)

    tab.send_key("keyDown", "p")
    expect_note(tab, "E6", 1318.5)
    tab.set_volume(0)
    expect_silence(tab)
    tab.set_volume(90)
    expect_note(tab, "E6 again", 1318.5)


def place_of_a5(tab):
    return tab.evaluate(f"""{{
      {A5_KEY}.scrollIntoView();
      const box = {A5_KEY}.getBoundingClientRect();
      ({{ x: box.x + box.width / 2, y: box.bottom - 10 }})
    }}""")


def press_key(tab):
    for event in ["keyDown", "keyUp"]:
        tab.send_key(event, "y")


def click_mouse(tab):
    place = place_of_a5(tab)
    for event in ["mousePressed", "mouseReleased"]:
        tab.call("Input.dispatchMouseEvent", type=event, button="left", clickCount=1, **place)


def tap_finger(tab):
    tab.call("Input.dispatchTouchEvent", type="touchStart", touchPoints=[place_of_a5(tab)])
    tab.call("Input.dispatchTouchEvent", type="touchEnd", touchPoints=[])


def click_without_pointer(tab):
    """This is how a screen reader or voice control may press a button."""
    tab.call("Runtime.evaluate", expression=f"{A5_KEY}.click()", userGesture=True)


def wake_in_every_way(tab, address):
    """Each way of playing has to start the sound by itself, on a page that nothing has touched."""
    for way in [press_key, click_mouse, tap_finger, click_without_pointer]:
        load(tab, address)
        tab.expect("sound that's held back", "isAwake()", lambda is_awake: is_awake is False)
        way(tab)
        tab.expect(f"sound after {way.__name__}", "isAwake()", bool)


def main():
    names = [os.environ.get("CHROME_PATH"), os.environ.get("CHROME"), "chromium", "google-chrome"]
    chromium = next(filter(None, (shutil.which(name) for name in names if name)), None)
    if not chromium:
        with open(os.environ["SKIP_FILE"], "w") as reason:
            reason.write("Chromium isn't installed")
        return

    signal.signal(signal.SIGALRM, lambda *_: sys.exit("Chromium stopped answering"))
    signal.alarm(8 * PATIENCE_SECONDS)
    site = functools.partial(Site, directory=os.environ["SITE"])
    server = http.server.ThreadingHTTPServer(("127.0.0.1", 0), site)
    threading.Thread(target=server.serve_forever, daemon=True).start()
    address = f"http://127.0.0.1:{server.server_port}/"
    with tempfile.TemporaryDirectory(ignore_cleanup_errors=True) as profile:
        tab = Tab(chromium, profile)
        try:
            load(tab, address)
            play(tab)
            wake_in_every_way(tab, address)
        finally:
            tab.close()


main()
