#!/usr/bin/env -S python3 -B
"""Drops a chart on the built page, since a page test can't drag text in from another window."""
import json

from chromium import give_up_after, open_tab, wait_for

give_up_after(seconds=120)
with open_tab(rate=48_000) as tab:
    tab.type("Chords", "")
    box = json.loads(tab.evaluate("JSON.stringify(chords.getBoundingClientRect())"))
    data = {"items": [{"mimeType": "text/plain", "data": "Am | F\nC | G"}], "dragOperationsMask": 1}
    for step in ["dragEnter", "dragOver", "drop"]:
        tab.call("Input.dispatchDragEvent", type=step, x=box["x"] + 20, y=box["y"] + 20, data=data)

    wait_for("the drop", lambda: tab.evaluate("chords.value"))
    assert (chords := tab.evaluate("chords.value")) == "Am | F | C | G", chords
