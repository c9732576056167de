#!/bin/sh
# The part of overlaps.py that tries every pair of writes, which takes as long as the rest of it.
exec python3 "$(dirname "$0")/overlaps.py" unrelated
