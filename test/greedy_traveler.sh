#!/bin/sh
# Runs the built server with a traveler who saves all that they can.
cd "$(dirname "$0")" || exit
exec python3 -B greedy_traveler.py "$PROGRAM"
