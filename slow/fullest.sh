#!/bin/sh
# Runs test/widest.py with every outfit full. It needs PROGRAM, PORT and an empty DATABASE_URL.
set -e
exec python3 "$(dirname "$0")/../test/widest.py" --full
