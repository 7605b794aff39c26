#!/usr/bin/env -S python3 -B
"""Opens a link to the busiest bay that the limits allow, and drives and tries it in real time."""
import time
from chromium import open_tab, wait_until

# Twelve nozzles line each side of the way out, at their widest and longest.
nozzles = [
    {"nozzle": [{"x": 20 + 6 * n, "y": y}, "soap", aim, 90, 280]}
    for n in range(12)
    for y, aim in [(14, 90), (34, 270)]
]


def drive_out(tab, kind):
    wait_until(lambda: tab.shows(".dashboard"), f"the {kind} begins")
    tab.value("frames = 0")
    began = time.monotonic()
    tab.key("keyDown", "ArrowUp", "ArrowUp")
    wait_until(lambda: tab.shows(".inspection"), "the van gets out")
    seconds, clock = time.monotonic() - began, tab.text(".verdict strong")
    assert tab.text(".verdict h2") == "You missed 15 spots"
    print(f"A {kind} of {clock} took {seconds:.2f} s, in {tab.value('frames')} frames.")
    tab.key("keyUp", "ArrowUp", "ArrowUp")
    return clock


with open_tab() as tab:
    tab.open_link("Monsoon", nozzles)
    assert tab.value("location.hash") == "", "the link is taken out of the address"
    tab.value("frames = 0; (function count() { frames++; requestAnimationFrame(count) })()")
    tab.click("Drive")
    clock = drive_out(tab, "run")

    for label in ["All bays", "Edit", "Try"]:
        tab.click(label)
    assert drive_out(tab, "trial") == clock, "a trial takes as long as a run in the saved bay"
    tab.click("Back to editor")
    wait_until(lambda: tab.text(".best-trial") == f"Best trial: 15 missed in {clock}", "the trial shows")
