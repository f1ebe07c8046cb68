#!/bin/sh
# Asks the built program, $PROGRAM, for its help. That ends the program, so main.tests can't.
set -e
"$PROGRAM" --help > help.txt
grep -q "Plans the exposures for a faint target" help.txt
