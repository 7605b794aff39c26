#!/usr/bin/env -S python3 -B
"""Shares a bay in a browser that refuses to copy. In Stet's page tests, copying always works."""
from chromium import open_tab, wait_until

REFUSE = """
  navigator.clipboard.writeText = () => Promise.reject(new DOMException("", "NotAllowedError"));
  document.execCommand = () => false;
"""

with open_tab() as tab:
    tab.open_link("Empty", [])
    tab.value(REFUSE)
    tab.click("Share")
    tab.click("Copy link")
    wait_until(lambda: tab.text(".share [role=status]"), "the dialog answers")
    answer = tab.text(".share [role=status]")
    assert answer == "This browser wouldn’t copy it, so select it and copy it yourself.", answer
