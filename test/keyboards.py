#!/usr/bin/env -S python3 -B
"""R, P and M on other layouts, and which keys each screen cancels. Stet's page tests can press only
the keys of a US keyboard, and can't tell whether one was cancelled."""
import string
from chromium import open_tab, wait_until


def has_started(tab):
    return tab.text("[role=timer]") != "0.00 s"


def nudge(tab):
    tab.key("keyDown", "ArrowUp", "ArrowUp")
    wait_until(lambda: has_started(tab), "the clock starts")
    tab.key("keyUp", "ArrowUp", "ArrowUp")


KEYS = (
    [(f"Key{letter.upper()}", letter) for letter in string.ascii_lowercase]
    + [(f"Digit{digit}", digit) for digit in string.digits]
    + [(name, name) for name in [f"F{number}" for number in range(1, 13)]]
    + [(f"Arrow{way}", f"Arrow{way}") for way in ["Up", "Down", "Left", "Right"]]
    + [(name, name) for name in "Home End PageUp PageDown Insert Delete Backspace Escape Enter".split()]
    + [("Space", " "), ("Slash", "/"), ("ShiftLeft", "Shift"), ("ContextMenu", "ContextMenu")]
)
ARROWS = {"ArrowUp", "ArrowDown", "ArrowLeft", "ArrowRight"}
USED_IN_A_RUN = ARROWS | set("KeyW KeyA KeyS KeyD Space KeyR KeyP KeyM Escape".split())
USED_IN_THE_EDITOR = ARROWS | {"Delete", "Backspace"}

# Held down, these would press a button again or close a dialog.
PRESSING = {"Enter", "Space", "Escape"}


def expect_cancelled(tab, screen, repeats, expected):
    """`screen` selects what has to show before each key. P leads between a run and its pause."""
    cancelled = set()
    for code, key in KEYS:
        if not tab.shows(screen):
            tab.press("KeyP", "p")
        assert tab.shows(screen), f"{screen} shows before {code}"
        tab.call("Input.dispatchKeyEvent", type="keyDown", code=code, key=key, autoRepeat=repeats)
        if tab.value("last_key.defaultPrevented"):
            cancelled.add(code)
        tab.call("Input.dispatchKeyEvent", type="keyUp", code=code, key=key)
    assert cancelled == expected, f"{screen}, repeats={repeats}: {sorted(cancelled ^ expected)}"


with open_tab() as tab:
    tab.start_driving()
    tab.value("addEventListener('keydown', event => last_key = event, true)")
    expect_cancelled(tab, ".touch-pad", False, USED_IN_A_RUN)
    expect_cancelled(tab, ".touch-pad", True, USED_IN_A_RUN | PRESSING)
    expect_cancelled(tab, ".pause", False, set())
    expect_cancelled(tab, ".pause", True, PRESSING)

    # Space would press Drive if that kept the focus.
    tab.click("All bays")
    tab.value("document.activeElement.blur()")
    expect_cancelled(tab, ".menu", False, set())
    expect_cancelled(tab, ".menu", True, PRESSING)

    # At first, every key that repeats in the editor is held from before.
    tab.click("New")
    expect_cancelled(tab, ".board:focus", True, {code for code, _ in KEYS})
    expect_cancelled(tab, ".board:focus", False, USED_IN_THE_EDITOR)
    expect_cancelled(tab, ".board:focus", True, USED_IN_THE_EDITOR | PRESSING)
    for field in ["#bay-name", "[type=range]"]:
        tab.value(f"document.querySelector('{field}').focus()")
        for repeats in [False, True]:
            expect_cancelled(tab, f"{field}:focus", repeats, set())


with open_tab() as tab:
    tab.start_driving()

    # Russian, on the road and in a pause.
    nudge(tab)
    tab.press("KeyR", "к")
    assert not has_started(tab), "к restarts"
    nudge(tab)
    tab.press("KeyP", "з")
    assert tab.shows(".pause"), "з pauses"
    tab.press("KeyM", "ь")
    assert tab.shows("[aria-label=Unmute]"), "ь mutes in a pause"
    tab.press("KeyP", "з")
    assert not tab.shows(".pause") and has_started(tab), "з resumes"

    # Colemak, where S's place types r and R's types p.
    tab.key("keyDown", "KeyS", "r")
    assert tab.shows(".pad-brake.held") and has_started(tab), "r in S's place brakes"
    tab.key("keyUp", "KeyS", "r")
    tab.press("KeyR", "p")
    assert tab.shows(".pause") and has_started(tab), "p in R's place pauses, and doesn't restart"
    tab.press("KeyS", "r")
    assert tab.shows(".pause") and has_started(tab), "r in S's place does nothing in a pause"
    tab.press("KeyR", "к")
    assert not tab.shows(".pause") and not has_started(tab), "к restarts from a pause"

    # Both, on the report.
    tab.key("keyDown", "ArrowUp", "ArrowUp")
    wait_until(lambda: tab.shows(".inspection"), "the van gets out")
    tab.key("keyUp", "ArrowUp", "ArrowUp")
    tab.press("KeyS", "r")
    tab.press("KeyR", "p")
    assert tab.shows(".inspection"), "neither r in S's place nor p in R's leaves the report"
    tab.press("KeyR", "к")
    assert not tab.shows(".inspection") and not has_started(tab), "к restarts from the report"
