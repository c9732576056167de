#!/bin/sh
# The part of loads_and_reports.py in which a load or a report stalls, which is mostly waiting.
exec python3 "$(dirname "$0")/loads_and_reports.py" stalls
