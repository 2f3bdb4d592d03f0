#!/bin/sh
# The largest document with all 200 passages, and changes to the most words, which can take over a minute.
# Like the scripts in test/, it needs PROGRAM, PORT and URL, and an empty folder to start in.
set -e
"$(dirname "$0")/../test/largest.py" 200 500000
