#!/bin/sh
# Runs the built server with three months of a busy airport's trays and claims.
cd "$(dirname "$0")" || exit
exec python3 -B busy_airport.py "$PROGRAM"
