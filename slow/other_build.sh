#!/bin/sh
# Builds the server twice, with two default daily limits, and runs the scripts that upgrade it from
# one build to the other. The gate runs those in test/ too, but has only one build.
set -e
project=$(cd "$(dirname "$0")/.." && pwd)
work=$(mktemp -d)
trap 'rm -rf "$work"' EXIT

for build in this other; do
  mkdir "$work/$build"
  cp -R "$project/package.stet" "$project/src" "$project/saved" "$work/$build"
done
sed -i 's/DailyLimit = 1_000,/DailyLimit = 1_001,/' "$work/other/src/main.stet"
for build in this other; do (cd "$work/$build" && stet build); done

export PROGRAM="$work/this/tmp/main" OTHER_PROGRAM="$work/other/tmp/main"
if cmp -s "$PROGRAM" "$OTHER_PROGRAM"; then echo "the builds don't differ"; exit 1; fi
for script in test/upgrade.py test/full_market.py slow/largest_market.py; do
  (cd "$(mktemp -d -p "$work")" && "$project/$script")
  echo "$script passed"
done
