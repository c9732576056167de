#!/bin/sh
# Runs test/release_day.py with its real waits, so that Postgres gathers statistics when it chooses.
# It takes about nine minutes. Run it from the project's top, after a build.
set -e
export PROGRAM="${PROGRAM:-$PWD/tmp/main}" PORT="${PORT:-8124}"
unset DATABASE_URL
folder=$(mktemp -d)
trap 'rm -rf "$folder"' EXIT

DATA="$folder" kit/bin/with-database python3 test/release_day.py --idle
