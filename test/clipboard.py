#!/usr/bin/env -S python3 -B
"""Copies the transcript in a browser that refuses the clipboard."""
from chromium import Tab

with Tab() as tab:
    tab.begin("The Goat in the Cabbages")
    while not tab.is_over_after_heron():
        tab.cut_short()

    tab.run("""navigator.clipboard.writeText = () =>
      Promise.reject(new DOMException("Write permission denied.", "NotAllowedError"))""")
    tab.click("Copy")
    tab.wait_for(".minutes [role=status]:not(:empty)")
    notice = tab.text(".minutes [role=status]")
    assert notice == "This browser wouldn't copy it.", notice
