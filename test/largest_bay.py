#!/usr/bin/env -S python3 -B
"""Opens a link to the busiest bay that the limits allow, and drives it in real time."""
import base64, json, time, zlib
from chromium import open_tab, wait_until


def link(pieces):
    design = {"start": {"x": 8, "y": 24}, "door": 24, "pieces": pieces}
    text = json.dumps({"name": "Monsoon", "design": design, "par": 7}).encode()
    sealed = zlib.crc32(text).to_bytes(4, "big") + text
    return "#bay=" + base64.urlsafe_b64encode(sealed).decode().rstrip("=")


# Twelve nozzles line each side of the way out, at their widest and longest.
nozzles = [
    {"nozzle": [{"x": 20 + 6 * n, "y": y}, "soap", aim, 90, 280]}
    for n in range(12)
    for y, aim in [(14, 90), (34, 270)]
]

with open_tab() as tab:
    tab.call("Page.navigate", url=tab.address + link(nozzles))
    wait_until(lambda: tab.text(".bay[aria-pressed=true] strong") == "Monsoon", "the bay is chosen")
    assert tab.value("location.hash") == "", "the link is taken out of the address"
    tab.value("document.querySelector('.start').click()")
    wait_until(lambda: tab.shows(".dashboard"), "the run begins")

    tab.value("frames = 0; (function count() { frames++; requestAnimationFrame(count) })()")
    began = time.monotonic()
    tab.key("keyDown", "ArrowUp", "ArrowUp")
    wait_until(lambda: tab.shows(".inspection"), "the van gets out")
    seconds = time.monotonic() - began
    assert tab.text(".verdict h2") == "You missed 15 spots"
    print(f"A run of {tab.text('.verdict strong')} took {seconds:.2f} s, in {tab.value('frames')} frames.")
