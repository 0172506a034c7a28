#!/bin/sh
# Runs the built server with a traveler who has many trays waiting.
cd "$(dirname "$0")" || exit
exec python3 -B many_waiting.py "$PROGRAM"
