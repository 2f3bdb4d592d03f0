#!/usr/bin/env python3
"""Runs the example in README.md, and checks that it prints just what is shown there."""
import os
import pathlib
import re
import subprocess

from service import start, stop

README = (pathlib.Path(__file__).parent.parent / "README.md").read_text(encoding="utf-8")


def blocks(language):
    return "".join(re.findall(rf"^```{language}\n(.*?)^```", README, re.MULTILINE | re.DOTALL))


start()
try:
    commands = blocks("sh").replace("http://127.0.0.1:8080", os.environ["URL"])
    printed = subprocess.run(["sh", "-e", "-c", commands], stdout=subprocess.PIPE, text=True, check=True).stdout
    assert printed and printed == blocks("text"), printed
finally:
    stop()
