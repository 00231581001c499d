#!/bin/sh
# Runs test/chorus.py with the most outfits. It needs PROGRAM, PORT and an empty DATABASE_URL.
set -e
exec python3 "$(dirname "$0")/../test/chorus.py" --full
