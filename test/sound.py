#!/usr/bin/env python3
"""Plays the built page in Chromium, and listens to what reaches its speakers.

The page tests use fake speakers, so only this covers audio/web_audio.stet and the audio thread.
"""
import math

from chromium import Site, serve_and_open

A5_KEY = "document.querySelector('[aria-label=A5]')"

# Whatever the page connects to its speakers is also connected to an analyser.
EAVESDROP = """
let ear;
const connect = AudioNode.prototype.connect;
AudioNode.prototype.connect = function (target, ...rest) {
  if (target instanceof AudioDestinationNode) {
    ear ??= new AnalyserNode(this.context, { fftSize: 16384, smoothingTimeConstant: 0 });
    connect.call(this, ear);
  }
  return connect.call(this, target, ...rest);
};
window.isConnected = () => ear !== undefined;
window.isAwake = () => ear?.context.state === "running";
window.loudestPitch = () => {
  if (!isAwake()) return null;
  const bins = new Float32Array(ear.frequencyBinCount);
  ear.getFloatFrequencyData(bins);
  const loudest = Math.max(...bins);
  const hertz = bins.indexOf(loudest) * ear.context.sampleRate / ear.fftSize;
  return { hertz, decibels: Math.max(loudest, -200) };
};
"""


def set_volume(tab, percent):
    tab.evaluate(f"""{{
      const slider = document.querySelector("[aria-label=Volume]");
      slider.value = {percent};
      slider.dispatchEvent(new Event("input", {{ bubbles: true }}));
    }}""")


def expect_note(tab, name, hertz):
    tab.expect(name, "loudestPitch()", lambda heard: heard and heard["decibels"] > -45
               and abs(1200 * math.log2(max(heard["hertz"], 1) / hertz)) <= 10)


def expect_silence(tab):
    tab.expect("silence", "loudestPitch()", lambda heard: heard and heard["decibels"] < -90)


def load(tab, address):
    Site.is_reachable = True
    tab.visit(address, EAVESDROP)

    # A tap is over in a tenth of a second, which is too soon to fetch and start a synthesizer.
    tab.expect("a synthesizer before the first key", "isConnected()", bool)

    # No sound from here on may have to wait for the network.
    Site.is_reachable = False


def play(tab):
    tab.send_key("keyDown", "y")
    expect_note(tab, "A5", 880.0)
    tab.send_key("keyUp", "y")
    expect_silence(tab)

    tab.send_key("keyDown", "p")
    expect_note(tab, "E6", 1318.5)
    set_volume(tab, 0)
    expect_silence(tab)
    set_volume(tab, 90)
    expect_note(tab, "E6 again", 1318.5)


def place_of_a5(tab):
    return tab.evaluate(f"""{{
      {A5_KEY}.scrollIntoView();
      const box = {A5_KEY}.getBoundingClientRect();
      ({{ x: box.x + box.width / 2, y: box.bottom - 10 }})
    }}""")


def press_key(tab):
    for event in ["keyDown", "keyUp"]:
        tab.send_key(event, "y")


def click_mouse(tab):
    place = place_of_a5(tab)
    for event in ["mousePressed", "mouseReleased"]:
        tab.call("Input.dispatchMouseEvent", type=event, button="left", clickCount=1, **place)


def tap_finger(tab):
    tab.call("Input.dispatchTouchEvent", type="touchStart", touchPoints=[place_of_a5(tab)])
    tab.call("Input.dispatchTouchEvent", type="touchEnd", touchPoints=[])


def click_without_pointer(tab):
    """This is how a screen reader or voice control may press a button."""
    tab.call("Runtime.evaluate", expression=f"{A5_KEY}.click()", userGesture=True)


def wake_in_every_way(tab, address):
    """Each way of playing has to start the sound by itself, on a page that nothing has touched."""
    for way in [press_key, click_mouse, tap_finger, click_without_pointer]:
        load(tab, address)
        tab.expect("sound that's held back", "isAwake()", lambda is_awake: is_awake is False)
        way(tab)
        tab.expect(f"sound after {way.__name__}", "isAwake()", bool)


with serve_and_open() as (tab, address):
    load(tab, address)
    play(tab)
    wake_in_every_way(tab, address)
