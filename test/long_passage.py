#!/usr/bin/env python3
"""Corrects a long passage again and again through the built server.

The arguments are the numbers of entries and of drafts, and "withhold" to withhold each doubt as it comes.
slow/long_passages.sh gives larger ones.
"""
import re
import sys

from service import add_document, call, invite, run, timed

ENTRIES, DRAFTS = map(int, sys.argv[1:3]) if len(sys.argv) > 1 else (9_000, 12)
WITHHOLDS = sys.argv[3:] == ["withhold"]
ENTRY = "The paticnt was seen on the ward and slept well, and no change was made to the plan."


def fix(link, wrong, right, label):
    draft = call("GET", f"{link}/draft")
    draft["text"] = draft["text"].replace(wrong, right, 1)
    timed(label, "PUT", f"{link}/draft", draft)


def many_corrections():
    entries = [f"Entry {number}. {ENTRY}" for number in range(1, ENTRIES + 1)]
    text = "\n\n".join(["It raincd.", "BEGIN", *entries, "END"])
    path = add_document("Notes", text)
    sam, kit = invite(path), invite(path, "Kit")
    at = {"quote": "BEGIN", "through": "END"}
    call("POST", f"{path}/passages", {"name": "Notes", "kind": "medical", "at": at, "withheld_from": ["Sam"]})

    for number in range(1, DRAFTS + 1):
        fix(kit, "paticnt", "patient", f"draft {number}")
        doubts = WITHHOLDS and re.findall(r"^Doubt (\d+)", call("GET", f"{path}/doubts"), re.MULTILINE)
        if doubts:
            review = {"version": number + 1, "doubts": list(map(int, doubts)), "decision": "withhold"}
            timed("its review", "POST", f"{path}/reviews", review)

    fix(sam, "raincd", "rained", "a draft outside the passage")
    assert call("GET", path)["text"] == text.replace("paticnt", "patient", DRAFTS).replace("raincd", "rained")
    assert call("GET", f"{sam}/search?q=ward")["count"] == 0

    call("PUT", f"{path}/passages/1/label", {"label": "no change was made to the plan"})
    assert "no change" not in timed("read with a label", "GET", sam)

    timed("go back", "POST", f"{path}/versions/1/restore", {"based_on": DRAFTS + 2})
    fix(kit, "Entry 2. The paticnt", "Entry 2. The patient", "a draft after that")
    assert call("GET", f"{sam}/search?q=ward")["count"] == 0


run(many_corrections)
