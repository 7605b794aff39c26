#!/usr/bin/env -S python3 -B
"""R, P and M on other layouts, and which keys a run cancels. Stet's page tests can press only the
keys of a US keyboard, and can't tell whether one was cancelled."""
import string
from chromium import open_tab, wait_until


def has_started(tab):
    return tab.text("[role=timer]") != "0.00 s"


def nudge(tab):
    tab.key("keyDown", "ArrowUp", "ArrowUp")
    wait_until(lambda: has_started(tab), "the clock starts")
    tab.key("keyUp", "ArrowUp", "ArrowUp")


KEYS = (
    [(f"Key{letter.upper()}", letter) for letter in string.ascii_lowercase]
    + [(f"Digit{digit}", digit) for digit in string.digits]
    + [(name, name) for name in [f"F{number}" for number in range(1, 13)]]
    + [(f"Arrow{way}", f"Arrow{way}") for way in ["Up", "Down", "Left", "Right"]]
    + [(name, name) for name in "Home End PageUp PageDown Insert Delete Backspace Escape".split()]
    + [("Space", " "), ("Slash", "/"), ("ShiftLeft", "Shift"), ("ContextMenu", "ContextMenu")]
)
USED = set("KeyW KeyA KeyS KeyD ArrowUp ArrowDown ArrowLeft ArrowRight Space KeyR KeyP KeyM Escape".split())


def is_cancelled(tab, code, key, repeats):
    tab.call("Input.dispatchKeyEvent", type="keyDown", code=code, key=key, autoRepeat=repeats)
    answer = tab.value("last_key.defaultPrevented")
    tab.call("Input.dispatchKeyEvent", type="keyUp", code=code, key=key)
    if tab.shows(".pause"):
        tab.press("KeyP", "p")
    return answer


with open_tab() as tab:
    tab.start_driving()
    tab.value("addEventListener('keydown', event => last_key = event, true)")
    for repeats in [False, True]:
        cancelled = {code for code, key in KEYS if is_cancelled(tab, code, key, repeats)}
        assert cancelled == USED, f"a run cancels just the keys that it uses: {sorted(cancelled ^ USED)}"


with open_tab() as tab:
    tab.start_driving()

    # Russian, on the road and in a pause.
    nudge(tab)
    tab.press("KeyR", "к")
    assert not has_started(tab), "к restarts"
    nudge(tab)
    tab.press("KeyP", "з")
    assert tab.shows(".pause"), "з pauses"
    tab.press("KeyM", "ь")
    assert tab.shows("[aria-label=Unmute]"), "ь mutes in a pause"
    tab.press("KeyP", "з")
    assert not tab.shows(".pause") and has_started(tab), "з resumes"

    # Colemak, where S's place types r and R's types p.
    tab.key("keyDown", "KeyS", "r")
    assert tab.shows(".pad-brake.held") and has_started(tab), "r in S's place brakes"
    tab.key("keyUp", "KeyS", "r")
    tab.press("KeyR", "p")
    assert tab.shows(".pause") and has_started(tab), "p in R's place pauses, and doesn't restart"
    tab.press("KeyS", "r")
    assert tab.shows(".pause") and has_started(tab), "r in S's place does nothing in a pause"
    tab.press("KeyR", "к")
    assert not tab.shows(".pause") and not has_started(tab), "к restarts from a pause"

    # Both, on the report.
    tab.key("keyDown", "ArrowUp", "ArrowUp")
    wait_until(lambda: tab.shows(".inspection"), "the van gets out")
    tab.key("keyUp", "ArrowUp", "ArrowUp")
    tab.press("KeyS", "r")
    tab.press("KeyR", "p")
    assert tab.shows(".inspection"), "neither r in S's place nor p in R's leaves the report"
    tab.press("KeyR", "к")
    assert not tab.shows(".inspection") and not has_started(tab), "к restarts from the report"
