#!/bin/sh
# Reads the reports that have the most links, bytes and rules. It takes about six minutes, and
# 10 GB, mostly for Python to check them. Run it from the project's top, after a build.
set -e
export PROGRAM="${PROGRAM:-$PWD/tmp/main}" PORT="${PORT:-8123}"
unset DATABASE_URL
folder=$(mktemp -d)
trap 'rm -rf "$folder"' EXIT

DATA="$folder" kit/bin/with-database python3 test/large_reports.py largest
