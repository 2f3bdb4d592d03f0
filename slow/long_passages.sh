#!/bin/sh
# Many corrections to a long passage, which take some minutes.
# Like the scripts in test/, it needs PROGRAM, PORT and URL, and an empty folder to start in.
set -e
for arguments in "9000 30" "2000 80 withhold" "9000 50 withhold"; do
  "$(dirname "$0")/../test/long_passage.py" $arguments
  rm -r data
done
