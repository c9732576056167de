#!/bin/sh
# Runs test/large_release.py on the most terms that a release may have, and on two shapes that make
# condensing hard. Then it tries the longest definitions with branches preferred. It takes about six
# minutes. Run it from the project's top, after a build.
set -e
export PROGRAM="${PROGRAM:-$PWD/tmp/main}" PORT="${PORT:-8123}"
unset DATABASE_URL
folder=$(mktemp -d)
trap 'rm -rf "$folder"' EXIT

run() { DATA="$folder/$2" kit/bin/with-database python3 test/large_release.py "$1" "$2"; }

run 1000000 clinical
run 200000 chain
run 200000 tangle
DATA="$folder/longest" kit/bin/with-database python3 test/longest_definition.py branches
