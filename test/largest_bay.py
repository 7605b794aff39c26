#!/usr/bin/env -S python3 -B
"""Opens a link to the busiest bay that the limits allow, and drives and tries it in real time."""
import base64, json, time, zlib
from chromium import open_tab, wait_until


def link(pieces):
    design = {"start": {"x": 8, "y": 24}, "door": 24, "pieces": pieces}
    text = json.dumps({"name": "Monsoon", "design": design, "par": 7}).encode()
    sealed = zlib.crc32(text).to_bytes(4, "big") + text
    return "#bay=" + base64.urlsafe_b64encode(sealed).decode().rstrip("=")


# Twelve nozzles line each side of the way out, at their widest and longest.
nozzles = [
    {"nozzle": [{"x": 20 + 6 * n, "y": y}, "soap", aim, 90, 280]}
    for n in range(12)
    for y, aim in [(14, 90), (34, 270)]
]


def click(tab, label):
    button = f"[...document.querySelectorAll('button')].find(it => it.textContent == '{label}')"
    wait_until(lambda: tab.value(f"!!{button}"), f"{label} shows")
    tab.value(f"{button}.click()")


def drive_out(tab, kind):
    wait_until(lambda: tab.shows(".dashboard"), f"the {kind} begins")
    tab.value("frames = 0")
    began = time.monotonic()
    tab.key("keyDown", "ArrowUp", "ArrowUp")
    wait_until(lambda: tab.shows(".inspection"), "the van gets out")
    seconds, clock = time.monotonic() - began, tab.text(".verdict strong")
    assert tab.text(".verdict h2") == "You missed 15 spots"
    print(f"A {kind} of {clock} took {seconds:.2f} s, in {tab.value('frames')} frames.")
    tab.key("keyUp", "ArrowUp", "ArrowUp")
    return clock


with open_tab() as tab:
    tab.call("Page.navigate", url=tab.address + link(nozzles))
    wait_until(lambda: tab.text(".bay[aria-pressed=true] strong") == "Monsoon", "the bay is chosen")
    assert tab.value("location.hash") == "", "the link is taken out of the address"
    tab.value("frames = 0; (function count() { frames++; requestAnimationFrame(count) })()")
    click(tab, "Drive")
    clock = drive_out(tab, "run")

    for label in ["All bays", "Edit", "Try"]:
        click(tab, label)
    assert drive_out(tab, "trial") == clock, "a trial takes as long as a run in the saved bay"
    click(tab, "Back to editor")
    wait_until(lambda: tab.text(".best-trial") == f"Best trial: 15 missed in {clock}", "the trial shows")
