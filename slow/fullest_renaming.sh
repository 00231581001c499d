#!/bin/sh
# Runs test/renaming.py with the most outfits. It needs PROGRAM, PORT and an empty DATABASE_URL.
set -e
exec python3 "$(dirname "$0")/../test/renaming.py" --full
