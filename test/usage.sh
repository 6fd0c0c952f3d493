#!/bin/sh
# --help lists the options and exits with 0, with no terminal. It ends the program without returning
# from main, so it's tested here and not in src/main.tests.
set -e
"$PROGRAM" --help </dev/null >usage.txt 2>errors.txt
grep -q -e --level usage.txt
grep -q -e --seed usage.txt
