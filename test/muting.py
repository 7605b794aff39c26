#!/usr/bin/env -S python3 -B
"""Listens to what the page sends to the speakers, which Stet's page tests can't hear."""
from chromium import open_tab, wait_until

# Whatever is connected to the speakers is also connected to a meter, which holds 0.7 s of sound.
EAVESDROP = """
  let meter;
  const connect = AudioNode.prototype.connect;
  AudioNode.prototype.connect = function (to, ...rest) {
    if (to instanceof AudioDestinationNode) {
      meter ??= new AnalyserNode(to.context, { fftSize: 32768 });
      connect.call(this, meter);
    }
    return connect.call(this, to, ...rest);
  };
  window.loudness = () => {
    const samples = new Float32Array(meter.fftSize);
    meter.getFloatTimeDomainData(samples);
    return samples.reduce((loudest, sample) => Math.max(loudest, Math.abs(sample)), 0);
  };
"""
AUDIBLE, SILENT = 0.01, 0.0001

with open_tab() as tab:
    tab.call("Page.addScriptToEvaluateOnNewDocument", source=EAVESDROP)
    tab.start_driving()

    # A dab of the brake starts the clock and the engine, and leaves the van short of the soap.
    tab.key("keyDown", "ArrowDown", "ArrowDown")
    wait_until(lambda: tab.value("loudness()") > AUDIBLE, "the engine is heard")
    tab.key("keyUp", "ArrowDown", "ArrowDown")

    tab.press("KeyM", "m")
    wait_until(lambda: tab.value("loudness()") < SILENT, "M silences the engine")

    def is_out():
        assert tab.value("loudness()") < SILENT, "nothing sounds for the rest of the run"
        return tab.shows(".inspection")

    tab.key("keyDown", "ArrowUp", "ArrowUp")
    wait_until(is_out, "the van gets out")
    assert tab.text(".tally b") != "0/15", "there were notes to play"
