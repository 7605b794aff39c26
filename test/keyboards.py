#!/usr/bin/env -S python3 -B
"""R, P and M on other layouts. Stet's page tests can press only the keys of a US keyboard."""
from chromium import open_tab, wait_until


def has_started(tab):
    return tab.text("[role=timer]") != "0.00 s"


def nudge(tab):
    tab.key("keyDown", "ArrowUp", "ArrowUp")
    wait_until(lambda: has_started(tab), "the clock starts")
    tab.key("keyUp", "ArrowUp", "ArrowUp")


with open_tab() as tab:
    tab.start_driving()

    # Russian, on the road and in a pause.
    nudge(tab)
    tab.press("KeyR", "к")
    assert not has_started(tab), "к restarts"
    nudge(tab)
    tab.press("KeyP", "з")
    assert tab.shows(".pause"), "з pauses"
    tab.press("KeyM", "ь")
    assert tab.shows("[aria-label=Unmute]"), "ь mutes in a pause"
    tab.press("KeyP", "з")
    assert not tab.shows(".pause") and has_started(tab), "з resumes"

    # Colemak, where S's place types r and R's types p.
    tab.key("keyDown", "KeyS", "r")
    assert tab.shows(".pad-brake.held") and has_started(tab), "r in S's place brakes"
    tab.key("keyUp", "KeyS", "r")
    tab.press("KeyR", "p")
    assert tab.shows(".pause") and has_started(tab), "p in R's place pauses, and doesn't restart"
    tab.press("KeyS", "r")
    assert tab.shows(".pause") and has_started(tab), "r in S's place does nothing in a pause"
    tab.press("KeyR", "к")
    assert not tab.shows(".pause") and not has_started(tab), "к restarts from a pause"

    # Both, on the report.
    tab.key("keyDown", "ArrowUp", "ArrowUp")
    wait_until(lambda: tab.shows(".inspection"), "the van gets out")
    tab.key("keyUp", "ArrowUp", "ArrowUp")
    tab.press("KeyS", "r")
    tab.press("KeyR", "p")
    assert tab.shows(".inspection"), "neither r in S's place nor p in R's leaves the report"
    tab.press("KeyR", "к")
    assert not tab.shows(".inspection") and not has_started(tab), "к restarts from the report"
